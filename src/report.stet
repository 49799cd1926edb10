// Says how much smaller a map became, and how much of each class's area changed, or what was cut
// from it.
import unicode { Align }
import ./audit { Tally }
import ./grid { Zone }
import ./piece { Piece }
import ./rules { ClassRule, Rules }
import ./shrinker { Shrunk }

const headings: List<Text> = ["class", "before", "lost", "gained", "after", "drift", "allowed"]

pub fn format(rules: Rules, shrunk: Shrunk) -> Text {
  tallies = shrunk.tallies
  var rows: List<List<Text>> = [headings]
  for class, listed in rules.classes {
    if listed is some(rule) { rows.push(row(rule, tallies[class])) }
  }

  alignments =
    List.filled_by(headings.size, column => if column == 0 { Align.left } else { Align.right })
  changed = tallies.sum(tally => tally.lost)
  cell_count = tallies.sum(tally => tally.before)
  """
    bytes: {shrunk.file.size.with_commas()} ({shrunk.unmerged_size.with_commas()} with no merges)
    merges: {shrunk.merge_count.with_commas()}
    cells changed: {changed.with_commas()} of {cell_count.with_commas()}

    {unicode.format_table(rows, alignments)}
    """
}

fn row(rule: ClassRule, tally: Tally) -> List<Text> {
  drift = tally.after - tally.before
  allowed: Text = match rule.kind {
    :crop(limit, _) => limit.allowance(tally.before).with_commas()
    :warning => "locked"
    :other => "any"
  }

  [
    rule.name,
    tally.before.with_commas(),
    tally.lost.with_commas(),
    tally.gained.with_commas(),
    tally.after.with_commas(),
    if drift > 0 { "+{drift.with_commas()}" } else { drift.with_commas() },
    allowed,
  ]
}

pub fn format_piece(zone: Zone, part: Piece) -> Text {
  frame = part.frame
  shape = "{frame.width().with_commas()} by {frame.height().with_commas()} cells"
  corner = "column {frame.left.with_commas()} and row {frame.top.with_commas()}"
  "zone {zone}: {shape} at {corner} in {part.file.size.with_commas()} bytes\n"
}
