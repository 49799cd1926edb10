// Says how much smaller a map became, and how much of each class's area changed, or what was cut
// from it.
import unicode { Align }
import ./audit { Tally }
import ./grid { Zone, no_zone }
import ./piece { Piece }
import ./rules { ClassRule, Rules, Scope }
import ./shrinker { Shrunk }

const headings: List<Text> = ["class", "before", "lost", "gained", "after", "drift", "allowed"]

pub fn format(rules: Rules, shrunk: Shrunk) -> Text {
  swept: Text = if rules.sweep is none {
    ""
  } else {
    " ({shrunk.swept_count.with_commas()} by the sweep)"
  }

  var text = """
    bytes: {shrunk.file.size.with_commas()} ({shrunk.unmerged_size.with_commas()} with no merges)
    merges: {shrunk.merge_count.with_commas()}{swept}
    cells changed: {changed_share(shrunk.tallies)}

    {class_table(rules, :whole_map, shrunk.tallies)}
    """
  for zone, tallies in shrunk.zone_tallies {
    if zone == no_zone or tallies.all(tally => tally.before == 0) { continue }
    text.add("\nzone {zone}: {changed_share(tallies)} cells changed\n")
    text.add(class_table(rules, :zone, tallies))
  }

  text
}

fn changed_share(tallies: [Tally]) -> Text {
  changed = tallies.sum(tally => tally.lost)
  cell_count = tallies.sum(tally => tally.before)
  "{changed.with_commas()} of {cell_count.with_commas()}"
}

fn class_table(rules: Rules, scope: Scope, tallies: [Tally]) -> Text {
  var rows: List<List<Text>> = [headings]
  for class, listed in rules.classes {
    if listed is some(rule) { rows.push(row(rule, scope, tallies[class])) }
  }

  alignments =
    List.filled_by(headings.size, column => if column == 0 { Align.left } else { Align.right })
  unicode.format_table(rows, alignments)
}

fn row(rule: ClassRule, scope: Scope, tally: Tally) -> List<Text> {
  drift = tally.after - tally.before
  allowed: Text = match rule.kind {
    :crop(whole_map, zone) => scope.choose(whole_map, zone).allowance(tally.before).with_commas()
    :warning => "locked"
    :other => "any"
  }

  [
    rule.name,
    tally.before.with_commas(),
    tally.lost.with_commas(),
    tally.gained.with_commas(),
    tally.after.with_commas(),
    if drift > 0 { "+{drift.with_commas()}" } else { drift.with_commas() },
    allowed,
  ]
}

pub fn format_piece(zone: Zone, part: Piece) -> Text {
  frame = part.frame
  shape = "{frame.width().with_commas()} by {frame.height().with_commas()} cells"
  corner = "column {frame.left.with_commas()} and row {frame.top.with_commas()}"
  "zone {zone}: {shape} at {corner} in {part.file.size.with_commas()} bytes\n"
}
