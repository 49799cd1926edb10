// What the audit's counts stand for.
part of audit

// Each cell's original class, and the one that's shipped.
type Pairs = List<(Class, Class)>

spec fn paired(original: [Class], shipped: [Class], end: Int) -> Pairs {
  opaque

  require 0 <= end <= original.size, end <= shipped.size
  claim result.size == end
  claim every at in 0..end { result[at] == (original[at], shipped[at]) }

  if end == 0 { return [] }
  paired(original, shipped, end - 1) + [(original[end - 1], shipped[end - 1])]
}

spec fn losses(pairs: Pairs, class: Class) -> Int {
  pairs.count(pair => pair.0 == class and pair.1 != class)
}

spec fn gains(pairs: Pairs, class: Class) -> Int {
  pairs.count(pair => pair.0 != class and pair.1 == class)
}

spec fn Changes.are_of(self, pairs: Pairs) -> Bool {
  opaque
  (every class: Class { @lost[class] == losses(pairs, class) })
    and (every class: Class { @gained[class] == gains(pairs, class) })
    and (every from: Class {
      every to: Class { @has(from, to) == (from != to and pairs.has((from, to))) }
    })
}

proof fn skip_unchanged(
  changes: Changes,
  seen: Pairs,
  original: [Class],
  shipped: [Class],
  start: Int,
  end: Int,
) {
  require 0 <= start <= end <= original.size, original.size == shipped.size
  require every at in start..end { original[at] == shipped[at] }
  require changes.are_of(seen + paired(original, shipped, start))
  decreases end
  claim changes.are_of(seen + paired(original, shipped, end))

  if start < end {
    skip_unchanged(changes, seen, original, shipped, start, end - 1)
    skip_one(changes, seen + paired(original, shipped, end - 1), original[end - 1])
  }
}

proof fn skip_one(changes: Changes, seen: Pairs, class: Class) {
  require changes.are_of(seen)
  claim changes.are_of(seen + [(class, class)])
}

proof fn pairs_join(a: [Class], b: [Class], more_a: [Class], more_b: [Class]) {
  require a.size == b.size, more_a.size == more_b.size
  claim paired(a + more_a, b + more_b, a.size + more_a.size)
    == paired(a, b, a.size) + paired(more_a, more_b, more_a.size)
}
