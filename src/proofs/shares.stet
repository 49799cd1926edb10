// Why a merge suits every zone just when each has room for the speck's cells there.
part of dead_end

spec fn Zoning.is_of(self, draft: Draft) -> Bool {
  opaque

  @zones == draft.zones and draft.survey(draft.cells).has_tallies(@tallies)
}

spec fn could_paint(draft: Draft, speck: [Size], from: Class, to: Class) -> Bool {
  draft.cells.size == draft.original.size
    and draft.suits_zones(draft.cells)
    and from != to
    and speck.size <= draft.rules.max_speck
    and speck.all_distinct(at => at)
    and every at in speck { draft.cells.get(at) == from }
}

spec fn share_in(zones: [u8], zone: Int, speck: [Size]) -> Int {
  speck.count(at => is_in(zones, zone, at))
}

spec fn may_gain(draft: Draft, zone: Int, class: Class, gain: Int) -> Bool {
  before = area_in(draft.zones, zone, draft.original, class, draft.original.size)
  now = area_in(draft.zones, zone, draft.cells, class, draft.original.size)
  audit.is_within_drift(draft.rules, :zone, class, before, now + gain)
}

spec fn share_fits(draft: Draft, zone: Int, speck: [Size], from: Class, to: Class) -> Bool {
  size = share_in(draft.zones, zone, speck)
  size == 0 or (may_gain(draft, zone, from, -size) and may_gain(draft, zone, to, size))
}

proof fn changed_area_in(
  zones: [u8],
  zone: Int,
  cells: List<Class>,
  at: Size,
  to: Class,
  class: Class,
  end: Int,
) {
  require at < cells.size, 0 <= end <= cells.size
  decreases end
  claim area_in(zones, zone, cells.with_item_at(at, to), class, end)
    == area_in(zones, zone, cells, class, end)
      + if at < end and is_in(zones, zone, at) {
        Int(to == class) - Int(cells[at] == class)
      } else {
        0
      }

  if end > 0 { changed_area_in(zones, zone, cells, at, to, class, end - 1) }
}

proof fn painted_area_in(
  zones: [u8],
  zone: Int,
  cells: [Class],
  patch: [Size],
  from: Class,
  to: Class,
  class: Class,
) {
  require from != to, patch.all_distinct(at => at), every at in patch { cells.get(at) == from }
  decreases patch.size

  spec size = share_in(zones, zone, patch)
  claim area_in(zones, zone, painted(cells, patch, to), class, cells.size)
    == area_in(zones, zone, cells, class, cells.size)
      + if class == to { size } else if class == from { -size } else { 0 }

  if patch.last() is some(last) {
    others = patch[..patch.size - 1]
    painted_area_in(zones, zone, cells, others, from, to, class)
    changed_area_in(zones, zone, painted(cells, others, to), last, to, class, cells.size)
  }
}

proof fn painted_keeps_area(
  draft: Draft,
  zone: Zone,
  speck: [Size],
  from: Class,
  to: Class,
  class: Class,
) {
  require could_paint(draft, speck, from, to)

  spec size = share_in(draft.zones, zone, speck)
  claim draft.survey(painted(draft.cells, speck, to)).keeps_area(draft.rules, zone, class)
    == may_gain(
      draft,
      zone,
      class,
      if class == to { size } else if class == from { -size } else { 0 },
    )
  claim may_gain(draft, zone, class, 0)

  painted_area_in(draft.zones, zone, draft.cells, speck, from, to, class)
}

proof fn suits_zones_if_shares_fit(draft: Draft, speck: [Size], from: Class, to: Class) {
  require could_paint(draft, speck, from, to)
  claim draft.suits_zones(painted(draft.cells, speck, to))
    == every zone: Zone { share_fits(draft, zone, speck, from, to) }

  merged = draft.survey(painted(draft.cells, speck, to))
  prove every zone: Zone {
    every class: Class {
      if share_fits(draft, zone, speck, from, to) { merged.keeps_area(draft.rules, zone, class) }
    }
  } by {
    painted_keeps_area(draft, zone, speck, from, to, class)
  }

  prove every zone: Zone {
    if merged.keeps_zones(draft.rules) { share_fits(draft, zone, speck, from, to) }
  } by {
    painted_keeps_area(draft, zone, speck, from, to, from)
    painted_keeps_area(draft, zone, speck, from, to, to)
  }
}
