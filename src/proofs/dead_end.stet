// Why the search can't miss a merge: it traces each speck from its first cell.
part of dead_end

spec fn is_first_of(speck: [Size], first: Int) -> Bool {
  includes(speck, first) and every at in speck { first <= at }
}

// Whether no speck that has its first cell here may merge.
spec fn is_stuck_at(draft: Draft, first: Int) -> Bool {
  opaque

  every speck: List<Size> {
    every neighbor: Size {
      not (is_first_of(speck, first) and draft.may_merge(speck, neighbor))
    }
  }
}

spec fn is_room_for(
  rules: Rules,
  scope: Scope,
  class: Class,
  before: Int,
  now: Int,
  room: Room,
) -> Bool {
  opaque

  if audit.is_within_drift(rules, scope, class, before, now) {
    every size in 1..rules.max_speck + 1 {
      (size <= room.to_lose) == audit.is_within_drift(rules, scope, class, before, now - size)
        and (size <= room.to_gain) == audit.is_within_drift(rules, scope, class, before, now + size)
    }
  }
}

spec fn has_room(draft: Draft, class: Class, room: Room) -> Bool {
  is_room_for(
    draft.rules,
    :whole_map,
    class,
    area(draft.original, class),
    area(draft.cells, class),
    room,
  )
}

spec fn has_rooms(draft: Draft, rooms: [Room]) -> Bool {
  draft.keeps_rules()
    and rooms.size == class_count
    and every class: Class { has_room(draft, class, rooms[class]) }
}

// What `may_become` asks of a class that's beside a speck.
spec fn passes(draft: Draft, rooms: [Room], speck: [Size], to: Class) -> Bool {
  rooms.size == class_count
    and speck.size > 0
    and draft.cells.get(speck[0]) is some(from)
    and to != from
    and speck.size <= min(rooms[from].to_lose, rooms[to].to_gain)
    and (every at in speck {
      at < draft.original.size and audit.may_change(draft.rules, draft.original[at], to)
    })
    and draft.suits_zones(painted(draft.cells, speck, to))
}

spec fn is_refused(draft: Draft, rooms: [Room], speck: [Size], at: Size) -> Bool {
  every other in 0..draft.cells.size {
    not (is_beside(draft.width, at, other) and passes(draft, rooms, speck, draft.cells[other]))
  }
}

// Whether the traced cells have all those of its class that are beside this one.
spec fn is_enclosed(draft: Draft, traced: [Size], at: Size) -> Bool {
  every other in 0..draft.cells.size {
    if is_beside(draft.width, at, other) and draft.cells.get(at) == draft.cells[other] {
      includes(traced, other)
    }
  }
}

// A patch that's too large, or has an earlier cell, isn't a speck that starts at the first of
// these.
spec fn rules_out_speck(draft: Draft, traced: [Size]) -> Bool {
  traced.size > draft.rules.max_speck or (traced.last() is some(last) and last < traced[0])
}

// Joined cells are all inside a whole patch, or all outside it.
proof fn on_one_side(width: Int, cells: [Class], joined: [Size], whole: [Size], k: Int) {
  require is_joined(width, cells, joined), is_whole(width, cells, whole), 0 <= k < joined.size
  decreases k
  claim whole.has(joined[k]) == whole.has(joined[0])

  if k > 0 {
    if joined[..k].find_where(at => is_beside(width, at, joined[k])) is some(earlier) {
      on_one_side(width, cells, joined, whole, earlier)
    }
  }
}

proof fn is_inside(width: Int, cells: [Class], joined: [Size], whole: [Size], both: Size) {
  require is_joined(width, cells, joined), is_whole(width, cells, whole)
  require joined.has(both), whole.has(both)
  claim every at in joined { whole.has(at) }
  claim joined.size <= whole.size

  prove every k in 0..joined.size { whole.has(joined[k]) == whole.has(joined[0]) } by {
    on_one_side(width, cells, joined, whole, k)
  }

  pigeonhole(joined, at => at, whole)
}

proof fn joins_one_more(width: Int, cells: [Class], patch: [Size], at: Size, other: Size) {
  require is_joined(width, cells, patch), patch.has(at), not patch.has(other)
  require other < cells.size, is_beside(width, at, other), cells[other] == cells[patch[0]]
  claim is_joined(width, cells, patch + [other])
}

proof fn stuck_if_no_speck(draft: Draft, traced: [Size], first: Size) {
  require is_joined(draft.width, draft.cells, traced), traced[0] == first
  require rules_out_speck(draft, traced)
  claim is_stuck_at(draft, first)

  prove every speck: List<Size> {
    if is_first_of(speck, first) and is_whole(draft.width, draft.cells, speck) {
      speck.size > draft.rules.max_speck
    }
  } by {
    is_inside(draft.width, draft.cells, traced, speck, first)
  }
}

proof fn stuck_if_like_earlier(draft: Draft, at: Int, earlier: Int) {
  require 0 <= earlier < at < draft.cells.size, is_beside(draft.width, at, earlier)
  claim if draft.cells[at] == draft.cells[earlier] { is_stuck_at(draft, at) }
}

proof fn painted_area(cells: [Class], patch: [Size], from: Class, to: Class, class: Class) {
  require from != to, patch.all_distinct(at => at), every at in patch { cells.get(at) == from }
  decreases patch.size
  claim area(painted(cells, patch, to), class)
    == area(cells, class)
      + if class == to { patch.size } else if class == from { -patch.size } else { 0 }

  if patch.last() is some(last) {
    others = patch[..patch.size - 1]
    painted_area(cells, others, from, to, class)
  }
}

proof fn permitted_merge_passes(
  draft: Draft,
  rooms: [Room],
  traced: [Size],
  speck: [Size],
  neighbor: Size,
) {
  require has_rooms(draft, rooms), draft.may_merge(speck, neighbor)
  require is_joined(draft.width, draft.cells, traced), is_whole(draft.width, draft.cells, traced)
  require speck.has(traced[0])
  claim touches(draft.width, traced, neighbor)
    and passes(draft, rooms, traced, draft.cells[neighbor])

  (from, to) = (draft.cells[traced[0]], draft.cells[neighbor])
  is_inside(draft.width, draft.cells, traced, speck, traced[0])
  is_inside(draft.width, draft.cells, speck, traced, traced[0])
  prove from != to
  painted_area(draft.cells, speck, from, to, from)
  painted_area(draft.cells, speck, from, to, to)
  merged = painted(draft.cells, speck, to)
  prove merged == painted(draft.cells, traced, to)
  prove audit.keeps_area(draft.rules, from, draft.original, merged)
  prove audit.keeps_area(draft.rules, to, draft.original, merged)
  prove has_room(draft, from, rooms[from]) and has_room(draft, to, rooms[to])
  prove speck.size <= rooms[from].to_lose
  prove speck.size <= rooms[to].to_gain
  prove every at in traced {
    merged[at] == to and audit.may_change(draft.rules, draft.original[at], to)
  }
}

proof fn passing_merge_is_permitted(draft: Draft, rooms: [Room], speck: [Size], neighbor: Size) {
  require has_rooms(draft, rooms), draft.is_speck(speck), touches(draft.width, speck, neighbor)
  require neighbor < draft.cells.size, passes(draft, rooms, speck, draft.cells[neighbor])
  claim not draft.is_dead_end()

  (from, to) = (draft.cells[speck[0]], draft.cells[neighbor])
  merged = painted(draft.cells, speck, to)
  prove every class: Class { audit.keeps_area(draft.rules, class, draft.original, merged) } by {
    painted_area(draft.cells, speck, from, to, class)
    prove has_room(draft, class, rooms[class])
  }

  prove every at, class in merged { audit.may_change(draft.rules, draft.original[at], class) }
  prove draft.may_merge(speck, neighbor)
}

proof fn stuck_if_refused(draft: Draft, rooms: [Room], traced: [Size]) {
  require has_rooms(draft, rooms)
  require is_joined(draft.width, draft.cells, traced), is_whole(draft.width, draft.cells, traced)
  require every at in traced { is_refused(draft, rooms, traced, at) }
  claim is_stuck_at(draft, traced[0])

  prove every speck: List<Size> {
    every neighbor: Size {
      not (speck.has(traced[0]) and draft.may_merge(speck, neighbor))
    }
  } by {
    permitted_merge_passes(draft, rooms, traced, speck, neighbor)
  }
}

proof fn stuck_everywhere(draft: Draft) {
  require every at in 0..draft.cells.size { is_stuck_at(draft, at) }
  claim draft.is_dead_end()

  prove every speck: List<Size> {
    every neighbor: Size { not draft.may_merge(speck, neighbor) }
  } by {
    if speck.min() is some(first) and first < draft.cells.size {
      prove is_first_of(speck, first) and is_stuck_at(draft, first)
    }
  }
}
