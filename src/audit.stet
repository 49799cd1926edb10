// Compares a finished map with its original. It knows nothing of patches or merges, so a mistake in
// those can't get past it.
part proofs/audit

import masks
import ./grid { Areas, Class, are_areas_of, area, class_count }
import ./rules { Drift, Rules, Scope }

// What happened to one class, in cells.
pub data Tally { before: Int = 0, after: Int = 0, lost: Int = 0, gained: Int = 0 }

// What has changed in the cells that have been compared so far.
pub type Audit {
  changes: Changes = Changes {},
  pub readonly original: ProofOnly<List<Class>> = proof_only([]),
  pub readonly shipped: ProofOnly<List<Class>> = proof_only([]),
}
  claim @shipped.size == @original.size
  claim @changes.are_of(paired(@original, @shipped, @original.size))

data Changes {
  lost: [Int; class_count] = [0; class_count],
  gained: [Int; class_count] = [0; class_count],
  // For each class, a bit for each other class that one of its cells became.
  became: [[u64; 4]; class_count] = [[0; 4]; class_count],
}

pub fn Audit.new() -> Audit {
  claim result.original == [] and result.shipped == []

  Audit {}
}

pub fn Audit.compare(edit self, original: [Class], shipped: [Class]) {
  require original.size == shipped.size
  claim @original == old @original + original and @shipped == old @shipped + shipped

  @changes.count_all(original, shipped, proof_only(paired(@original, @shipped, @original.size)))
  (@original, @shipped) = (proof_only(@original + original), proof_only(@shipped + shipped))
}

simd fn Changes.count_all(edit self, original: [Class], shipped: [Class], seen: ProofOnly<Pairs>) {
  require original.size == shipped.size
  proved require @are_of(seen)
  claim @are_of(seen + paired(original, shipped, original.size))

  block_count = original.size / 64
  for block in 0..block_count {
    invariant @are_of(seen + paired(original, shipped, 64 * block))

    at = 64 * block
    var changed = masks.bitmask_x64(k => original[at + k] != shipped[at + k])
    spec var done = 0
    while changed != 0 {
      invariant 0 <= done <= 64
      invariant every k in 0..64 {
        has_bit(changed, k) == (k >= done and original[at + k] != shipped[at + k])
      }

      // The counts are right up to `done`, since the cells that were skipped hadn't changed.
      invariant @are_of(seen + paired(original, shipped, at + done))

      k = masks.first_set_bit(changed)

      proof skip_unchanged(self, seen, original, shipped, at + done, at + k)
      changed = masks.clear_first_set_bit(changed)
      @count(
        original[at + k],
        shipped[at + k],
        proof_only(seen + paired(original, shipped, at + k)),
      )
      spec done = k + 1
    }

    proof skip_unchanged(self, seen, original, shipped, at + done, at + 64)
  }

  for at in 64 * block_count..original.size {
    invariant @are_of(seen + paired(original, shipped, at))

    proof if original[at] == shipped[at] {
      skip_unchanged(self, seen, original, shipped, at, at + 1)
    }

    if original[at] != shipped[at] {
      @count(original[at], shipped[at], proof_only(seen + paired(original, shipped, at)))
    }
  }
}

inline fn Changes.count(edit self, from: Class, to: Class, seen: ProofOnly<Pairs>) {
  proved require from != to, @are_of(seen)
  claim @are_of(seen + [(from, to)])

  spec before = self
  @lost[from] += 1
  @gained[to] += 1
  @became[from][to / 64] |= u64(1) << (to % 64)
  prove every a: Class {
    every b: Class { @has(a, b) == (before.has(a, b) or (a == from and b == to)) }
  }
}

fn Changes.has(self, from: Class, to: Class) -> Bool {
  (@became[from][to / 64] >> (to % 64)) & 1 == 1
}

fn Changes.add(edit self, other: Changes) {
  claim every class: Class {
    @lost[class] == (old @lost)[class] + other.lost[class]
      and @gained[class] == (old @gained)[class] + other.gained[class]
  }

  claim every from: Class {
    every to: Class {
      @has(from, to) == ((old self).has(from, to) or other.has(from, to))
    }
  }

  for class in 0..class_count {
    @lost[class] += other.lost[class]
    @gained[class] += other.gained[class]
    for word in 0..4 { @became[class][word] |= other.became[class][word] }
  }
}

// Adds the audit of the next part of the map.
pub fn Audit.join(edit self, other: Audit) {
  claim @original == old @original + other.original and @shipped == old @shipped + other.shipped

  proof pairs_join(@original, @shipped, other.original, other.shipped)
  @changes.add(other.changes)
  @original = proof_only(@original + other.original)
  @shipped = proof_only(@shipped + other.shipped)
}

// Returns a tally for each class, given the original's areas.
pub fn Audit.tallies(self, areas: Areas) -> List<Tally> {
  claim result.size == class_count
  claim if are_areas_of(areas, @original) { are_tallies_of(result, @original, @shipped) }

  List.filled_by(class_count, class => {
    (before, lost, gained) = (areas[class], @changes.lost[class], @changes.gained[class])
    Tally { before, after: before - lost + gained, lost, gained }
  })
}

pub fn Audit.is_acceptable(self, rules: Rules, areas: Areas) -> Bool {
  // It accepts all the maps that obey the three rules, and no others.
  claim if are_areas_of(areas, @original) { result == obeys(rules, @original, @shipped) }

  @keeps_areas(rules, areas) and @has_only_permitted(rules)
}

fn Audit.keeps_areas(self, rules: Rules, areas: Areas) -> Bool {
  claim if are_areas_of(areas, @original) {
    result == every class: Class { keeps_area(rules, class, @original, @shipped) }
  }

  for at, counts in @tallies(areas) {
    drift = rules.drift(:whole_map, u8(at)) else continue
    if (counts.after - counts.before).abs() > drift.allowance(areas[at]) { return false }
  }

  true
}

fn Audit.has_only_permitted(self, rules: Rules) -> Bool {
  claim result == every at in 0..@original.size { may_change(rules, @original[at], @shipped[at]) }

  spec pairs = paired(@original, @shipped, @original.size)
  for from in 0..class_count {
    invariant every pair in pairs { pair.0 >= from or may_change(rules, pair.0, pair.1) }

    prove @changes.lost[from] == losses(pairs, u8(from))
    if @changes.lost[from] == 0 { continue }
    for to in 0..class_count {
      invariant every pair in pairs {
        pair.0 != from or pair.1 >= to or may_change(rules, pair.0, pair.1)
      }

      if @changes.has(u8(from), u8(to)) and not rules.permits(u8(from), u8(to)) { return false }
    }
  }

  true
}

pub spec fn are_tallies_of(tallies: [Tally], original: [Class], shipped: [Class]) -> Bool {
  tallies.size == class_count and every class: Class {
    is_tally_of(tallies[class], class, original, shipped, original.size)
  }
}

// Whether the counts are right for the cells before `end`.
pub spec fn is_tally_of(
  counts: Tally,
  class: Class,
  original: [Class],
  shipped: [Class],
  end: Int,
) -> Bool {
  0 <= end <= original.size
    and end <= shipped.size
    and counts.before == area(original[..end], class)
    and counts.after == area(shipped[..end], class)
    and counts.lost
      == range_list(0, end).count(at => original[at] == class and shipped[at] != class)
    and counts.gained == counts.after - counts.before + counts.lost
}

// The three rules of SPEC.md. They read the table directly, and share no code with the check.
pub spec fn obeys(rules: Rules, original: [Class], shipped: [Class]) -> Bool {
  shipped.size == original.size
    and (every at in 0..original.size { keeps_warning(rules, original[at], shipped[at]) })
    and (every at in 0..original.size { is_permitted(rules, original[at], shipped[at]) })
    and (every class: Class { keeps_area(rules, class, original, shipped) })
}

pub spec fn may_change(rules: Rules, from: Class, to: Class) -> Bool {
  keeps_warning(rules, from, to) and is_permitted(rules, from, to)
}

pub spec fn keeps_warning(rules: Rules, from: Class, to: Class) -> Bool {
  from == to
    or (rules.classes[from]?.kind != some(:warning) and rules.classes[to]?.kind != some(:warning))
}

pub spec fn is_permitted(rules: Rules, from: Class, to: Class) -> Bool {
  from == to or (rules.classes[from] is some(rule) and rule.may_become.has(to))
}

pub spec fn keeps_area(rules: Rules, class: Class, original: [Class], shipped: [Class]) -> Bool {
  is_within_drift(rules, :whole_map, class, area(original, class), area(shipped, class))
}

pub spec fn is_within_drift(
  rules: Rules,
  scope: Scope,
  class: Class,
  before: Int,
  after: Int,
) -> Bool {
  some(:crop(whole_map, zone)) = rules.classes[class]?.kind else return true
  drift = if scope is :zone { zone } else { whole_map }
  moved = max(after - before, before - after)
  match drift {
    :cells(cells) => moved <= cells
    :share(points) => moved * 10_000 <= before * points
  }
}
