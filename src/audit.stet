// Compares a finished map with its original. It knows nothing of patches or merges, so a mistake in
// those can't get past it.
import ./grid { Class, class_count }
import ./rules { Drift, Rules }

// What happened to one class, in cells.
pub data Tally { before: Int = 0, after: Int = 0, lost: Int = 0, gained: Int = 0 }

// Returns a tally for each class.
pub fn tally(original: [Class], shipped: [Class]) -> List<Tally> {
  require original.size == shipped.size
  claim result.size == class_count
  claim every class: Class {
    is_tally_of(result[class], class, original, shipped, original.size)
  }

  var tallies = List.filled(class_count, Tally {})
  for at, from in original {
    invariant every class: Class { is_tally_of(tallies[class], class, original, shipped, at) }

    to = shipped[at]
    tallies[from].before += 1
    tallies[to].after += 1
    if from != to {
      tallies[from].lost += 1
      tallies[to].gained += 1
    }
  }

  tallies
}

// Whether the counts are right for the cells before `end`.
pub spec fn is_tally_of(
  counts: Tally,
  class: Class,
  original: [Class],
  shipped: [Class],
  end: Int,
) -> Bool {
  0 <= end <= original.size
    and end <= shipped.size
    and counts.before == area(original[..end], class)
    and counts.after == area(shipped[..end], class)
    and counts.lost
      == range_list(0, end).count(at => original[at] == class and shipped[at] != class)
    and counts.gained == counts.after - counts.before + counts.lost
}

pub spec fn area(cells: [Class], class: Class) -> Int { cells.count(cell => cell == class) }

pub fn is_acceptable(rules: Rules, original: [Class], shipped: [Class]) -> Bool {
  claim result == obeys(rules, original, shipped)

  if shipped.size != original.size { return false }
  for at, from in original {
    if not rules.permits(from, shipped[at]) { return false }
  }

  tallies = tally(original, shipped)
  for class, counts in tallies {
    drift = rules.drift(u8(class)) else continue
    if (counts.after - counts.before).abs() > drift.allowance(counts.before) { return false }
  }

  true
}

// The three rules of SPEC.md. They read the table directly, and share no code with the check.
pub spec fn obeys(rules: Rules, original: [Class], shipped: [Class]) -> Bool {
  shipped.size == original.size
    and (every at in 0..original.size { keeps_warning(rules, original[at], shipped[at]) })
    and (every at in 0..original.size { is_permitted(rules, original[at], shipped[at]) })
    and (every class: Class { keeps_area(rules, class, original, shipped) })
}

pub spec fn keeps_warning(rules: Rules, from: Class, to: Class) -> Bool {
  from == to
    or (rules.classes[from]?.kind != some(:warning) and rules.classes[to]?.kind != some(:warning))
}

pub spec fn is_permitted(rules: Rules, from: Class, to: Class) -> Bool {
  from == to or (rules.classes[from] is some(rule) and rule.may_become.has(to))
}

pub spec fn keeps_area(rules: Rules, class: Class, original: [Class], shipped: [Class]) -> Bool {
  rule = rules.classes[class] else return true
  before = area(original, class)
  moved = max(area(shipped, class) - before, before - area(shipped, class))
  match rule.kind {
    :crop(:cells(cells)) => moved <= cells
    :crop(:share(points)) => moved * 10_000 <= before * points
    :warning | :other => true
  }
}
