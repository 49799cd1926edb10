// Compares a finished map with its original. It knows nothing of patches or merges, so a mistake in
// those can't get past it.
import masks
import ./grid { Class, class_count }
import ./rules { Drift, Rules }

// What happened to one class, in cells.
pub data Tally { before: Int = 0, after: Int = 0, lost: Int = 0, gained: Int = 0 }

// What has changed in the cells that have been compared so far.
pub type Audit {
  lost: [Int; class_count] = [0; class_count],
  gained: [Int; class_count] = [0; class_count],
  // For each class, a bit for each other class that one of its cells became.
  became: [[u64; 4]; class_count] = [[0; 4]; class_count],
}

pub fn Audit.new() -> Audit { Audit {} }

pub simd fn Audit.compare(edit self, original: [Class], shipped: [Class]) {
  require original.size == shipped.size

  whole_blocks = original.size - original.size % 64
  for at in 0..whole_blocks by 64 {
    var changed = masks.bitmask_x64(k => original[at + k] != shipped[at + k])
    while changed != 0 {
      k = masks.first_set_bit(changed)
      changed = masks.clear_first_set_bit(changed)
      @count_change(original[at + k], shipped[at + k])
    }
  }

  for at in whole_blocks..original.size {
    if original[at] != shipped[at] { @count_change(original[at], shipped[at]) }
  }
}

inline fn Audit.count_change(edit self, from: Class, to: Class) {
  @lost[from] += 1
  @gained[to] += 1
  @became[from][to / 64] |= u64(1) << (to % 64)
}

// Adds the audit of another part of the map.
pub fn Audit.join(edit self, other: Audit) {
  for class in 0..class_count {
    @lost[class] += other.lost[class]
    @gained[class] += other.gained[class]
    for word in 0..4 { @became[class][word] |= other.became[class][word] }
  }
}

// Returns a tally for each class, given the original's areas.
pub fn Audit.tallies(self, areas: [Size; class_count]) -> List<Tally> {
  claim result.size == class_count

  List.filled_by(class_count, class => {
    (before, lost, gained) = (areas[class], @lost[class], @gained[class])
    Tally { before, after: before - lost + gained, lost, gained }
  })
}

pub fn Audit.is_acceptable(self, rules: Rules, areas: [Size; class_count]) -> Bool {
  for from, counts in @tallies(areas) {
    if rules.drift(u8(from)) is some(drift) {
      if (counts.after - counts.before).abs() > drift.allowance(areas[from]) { return false }
    }

    if counts.lost == 0 { continue }
    for to in 0..class_count {
      happened = (@became[from][to / 64] >> (to % 64)) & 1 == 1
      if happened and not rules.permits(u8(from), u8(to)) { return false }
    }
  }

  true
}

// Whether the counts are right for the cells before `end`.
pub spec fn is_tally_of(
  counts: Tally,
  class: Class,
  original: [Class],
  shipped: [Class],
  end: Int,
) -> Bool {
  0 <= end <= original.size
    and end <= shipped.size
    and counts.before == area(original[..end], class)
    and counts.after == area(shipped[..end], class)
    and counts.lost
      == range_list(0, end).count(at => original[at] == class and shipped[at] != class)
    and counts.gained == counts.after - counts.before + counts.lost
}

pub spec fn area(cells: [Class], class: Class) -> Int { cells.count(cell => cell == class) }

// The three rules of SPEC.md. They read the table directly, and share no code with the check.
pub spec fn obeys(rules: Rules, original: [Class], shipped: [Class]) -> Bool {
  shipped.size == original.size
    and (every at in 0..original.size { keeps_warning(rules, original[at], shipped[at]) })
    and (every at in 0..original.size { is_permitted(rules, original[at], shipped[at]) })
    and (every class: Class { keeps_area(rules, class, original, shipped) })
}

pub spec fn keeps_warning(rules: Rules, from: Class, to: Class) -> Bool {
  from == to
    or (rules.classes[from]?.kind != some(:warning) and rules.classes[to]?.kind != some(:warning))
}

pub spec fn is_permitted(rules: Rules, from: Class, to: Class) -> Bool {
  from == to or (rules.classes[from] is some(rule) and rule.may_become.has(to))
}

pub spec fn keeps_area(rules: Rules, class: Class, original: [Class], shipped: [Class]) -> Bool {
  rule = rules.classes[class] else return true
  before = area(original, class)
  moved = max(area(shipped, class) - before, before - area(shipped, class))
  match rule.kind {
    :crop(:cells(cells)) => moved <= cells
    :crop(:share(points)) => moved * 10_000 <= before * points
    :warning | :other => true
  }
}
