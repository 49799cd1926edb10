// Confirms that no permitted merge remains, by searching the whole map again. It knows nothing of
// the merger's ranking, so a speck that was overlooked there can't get past it.
part proofs/dead_end, proofs/shares

import masks
import parallel
import ./audit { Audit, Tally }
import ./bands
import ./grid { Class, Zone, area, class_count, no_zone }
import ./history { Version }
import ./patches { Draft, includes, is_beside, is_joined, is_whole, painted, touches }
import ./rules { Rules, Scope }
import ./zone_audit { ZoneTallies, area_in, is_in }
import ./zones { Zones }

const least_bands_per_window = 8

pub spec fn draft_of(rules: Rules, zones: [u8], version: Version) -> Draft {
  map = version.original
  Draft { rules, width: map.width, zones, original: map.cells, cells: version.all_cells() }
}

// Whether this version keeps the rules, and would break them with any further merge.
pub fn is_reached(rules: Rules, zones: Zones, version: Version) -> Bool {
  spec draft = draft_of(rules, zones.cells, version)
  claim result == (draft.keeps_rules() and draft.is_dead_end())

  map = version.original
  cuts = window_cuts(map.band_count(), max(least_bands_per_window, bands_below(rules, version)))
  whole = audit_all(version, cuts)
  if not whole.is_acceptable(rules, map.areas) { return false }

  zoning = Zoning { zones: zones.cells, tallies: zone_audit.tally(zones, version) }
  if not zone_audit.is_acceptable(rules, zoning.tallies) { return false }

  tallies = whole.tallies(map.areas)
  rooms = rooms_left(rules, tallies)
  prove every class: Class { has_room(draft, class, rooms[class]) } by {
    prove audit.is_tally_of(tallies[class], class, draft.original, draft.cells, draft.original.size)
    prove tallies[class].before == area(draft.original, class)
    prove tallies[class].after == area(draft.cells, class)
  }

  found = parallel.filled_by(
    cuts.size - 1,
    k => has_merge(rules, rooms, zoning, version, cuts[k], cuts[k + 1]),
  )
  for k, is_found in found {
    invariant every at in 0..map.start_of(cuts[k]) { is_stuck_at(draft, at) }

    if is_found { return false }
  }

  proof stuck_everywhere(draft)
  true
}

// How far down a speck and the cells beside it can reach.
fn bands_below(rules: Rules, version: Version) -> Size {
  Int(rules.max_speck).ceil_div(version.original.band_height)
}

// Returns each window's first band, and then the number of bands.
fn window_cuts(band_count: Size, step: Size) -> List<Size> {
  require step > 0
  claim are_cuts_of(result, band_count)

  List.filled_by(band_count.ceil_div(step) + 1, k => min(k * step, band_count))
}

spec fn are_cuts_of(cuts: [Size], band_count: Size) -> Bool {
  cuts.size > 0
    and cuts[0] == 0
    and cuts[cuts.size - 1] == band_count
    and every k in 1..cuts.size { cuts[k - 1] <= cuts[k] <= band_count }
}

fn audit_all(version: Version, cuts: [Size]) -> Audit {
  proved require are_cuts_of(cuts, version.original.band_count())
  claim result.original == version.original.cells and result.shipped == version.all_cells()

  parts = parallel.filled_by(cuts.size - 1, k => audit_merged_bands(version, cuts[k], cuts[k + 1]))
  var whole = Audit()
  for k, part in parts {
    invariant whole.original == version.original.cells_in(0, cuts[k])
    invariant whole.shipped == version.cells_in(0, cuts[k])

    proof bands.cells_join(version.original, 0, cuts[k], cuts[k + 1])
    proof history.cells_join(version, 0, cuts[k], cuts[k + 1])
    whole.join(part)
  }

  whole
}

fn audit_merged_bands(version: Version, first: Size, end: Size) -> Audit {
  require first <= end
  claim result.original == version.original.cells_in(first, end)
  claim result.shipped == version.cells_in(first, end)

  var part = Audit(), original = List<Class>()
  for band in first..end {
    invariant part.original == version.original.cells_in(first, band)

    version.original.read_band(band, edit original)
    part.compare(original, version.band(band) else panic("the original has this band"))
  }

  part
}

// How many more cells a class may lose, and how many it may gain.
data Room { to_lose: Int, to_gain: Int }

fn rooms_left(rules: Rules, tallies: [Tally]) -> List<Room> {
  require tallies.size == class_count
  claim result.size == class_count
  claim every class: Class {
    is_room_for(
      rules,
      :whole_map,
      class,
      tallies[class].before,
      tallies[class].after,
      result[class],
    )
  }

  List.filled_by(class_count, class => room_left(rules, :whole_map, u8(class), tallies[class]))
}

fn room_left(rules: Rules, scope: Scope, class: Class, tally: Tally) -> Room {
  claim is_room_for(rules, scope, class, tally.before, tally.after, result)

  drift = rules.drift(scope, class)
    else return Room { to_lose: rules.max_speck, to_gain: rules.max_speck }
  (allowance, gain) = (drift.allowance(tally.before), tally.after - tally.before)
  Room { to_lose: allowance + gain, to_gain: allowance - gain }
}

// Each cell's zone, and what has become of each zone's classes.
data Zoning { zones: [u8], tallies: ZoneTallies }

// Whether each zone has room for the cells that a speck has there.
fn Zoning.has_room(
  self,
  rules: Rules,
  speck: [Size],
  from: Class,
  to: Class,
  draft: ProofOnly<Draft>,
) -> Bool {
  proved require @is_of(draft), identical(draft.rules, rules), could_paint(draft, speck, from, to)
  claim result == draft.suits_zones(painted(draft.cells, speck, to))

  proof suits_zones_if_shares_fit(draft, speck, from, to)
  if @tallies.is_empty() { return true }

  var sizes = [u8(0); 256]
  for done, at in speck {
    invariant every zone: u8 { sizes[zone] == share_in(draft.zones, zone, speck[..done]) }

    sizes[@zones[at]] += 1
  }

  for done, at in speck {
    invariant every zone: Zone {
      share_in(draft.zones, zone, speck[..done]) == 0 or share_fits(draft, zone, speck, from, to)
    }

    zone = @zones[at]
    if zone == no_zone { continue }
    to_lose = room_left(rules, :zone, from, @tallies[zone][from]).to_lose
    to_gain = room_left(rules, :zone, to, @tallies[zone][to]).to_gain
    if sizes[zone] > min(to_lose, to_gain) { return false }
  }

  true
}

// Whether a speck whose first cell is in these bands may be absorbed.
fn has_merge(
  rules: Rules,
  rooms: [Room],
  zoning: Zoning,
  version: Version,
  first: Size,
  end: Size,
) -> Bool {
  spec draft = draft_of(rules, zoning.zones, version)
  proved require first <= end <= version.original.band_count(), has_rooms(draft, rooms)
  proved require zoning.is_of(draft)
  claim if result { not draft.is_dead_end() }
  claim if not result {
    every at in version.original.start_of(first)..version.original.start_of(end) {
      is_stuck_at(draft, at)
    }
  }

  map = version.original
  bottom = min(end + bands_below(rules, version), map.band_count())
  window = Window(rules, rooms, zoning, version, max(first - 1, 0), bottom)
  window.has_merge(map.first_cell(first), map.first_cell(end))
}

// Some of a version's bands, from the cell at index `start`. All indexes are into the whole map.
type Window {
  rules: read Rules,
  rooms: [Room],
  zoning: read Zoning,
  width: Size,
  cell_count: Size,
  start: Size,
  original: List<Class>,
  merged: List<Class>,
  draft: ProofOnly<Draft>,
} where width > 0
  claim identical(@draft.rules, @rules) and @draft.width == @width and has_rooms(@draft, @rooms)
  claim @draft.cells.size == @cell_count and @zoning.is_of(@draft)
  claim is_part_of(@draft.original, @start, @original) and is_part_of(@draft.cells, @start, @merged)

spec fn is_part_of(cells: [Class], start: Size, part: [Class]) -> Bool {
  start + part.size <= cells.size and part == cells[start..start + part.size]
}

fn Window.new(
  rules: Rules,
  rooms: [Room],
  zoning: Zoning,
  version: Version,
  first: Size,
  end: Size,
) -> Window {
  proved require first <= end <= version.original.band_count()
  proved require has_rooms(draft_of(rules, zoning.zones, version), rooms)
  proved require zoning.is_of(draft_of(rules, zoning.zones, version))
  claim result.draft == draft_of(rules, zoning.zones, version)

  map = version.original
  start = map.first_cell(first)
  var original = List<Class>(), merged = List<Class>(), cells = List<Class>()
  original.reserve(map.first_cell(end) - start)
  merged.reserve(map.first_cell(end) - start)
  for band in first..end {
    invariant original == map.cells_in(first, band) and merged == version.cells_in(first, band)

    map.read_band(band, edit cells)
    original.extend(cells)
    merged.extend(version.band(band) else panic("the original has this band"))
  }

  proof history.cells_join(version, 0, first, end)
  proof history.cells_join(version, 0, end, map.band_count())
  cell_count = map.first_cell(map.band_count())
  Window {
    rules,
    rooms,
    zoning,
    width: map.width,
    cell_count,
    start,
    original,
    merged,
    draft: proof_only(draft_of(rules, zoning.zones, version)),
  }
}

inline fn Window.class_at(self, at: Size) -> Class {
  claim at < @cell_count and result == @draft.cells[at]

  @merged[at - @start]
}

// At the edge of the map, the cell itself stands in for the missing one.
inline fn Window.beside(self, at: Size) -> [Size; 4] {
  claim every other in result { other == at or is_beside(@width, at, other) }
  claim every other in 0..@cell_count {
    if is_beside(@width, at, other) { result.has(other) }
  }

  x = at % @width
  [
    if at >= @width { at - @width } else { at },
    if x > 0 { at - 1 } else { at },
    if x + 1 < @width { at + 1 } else { at },
    if at + @width < @cell_count { at + @width } else { at },
  ]
}

// A speck's first cell differs from those to its left and above, which rules out most cells.
simd fn Window.has_merge(self, first: Size, end: Size) -> Bool {
  claim if result { not @draft.is_dead_end() }
  claim if not result {
    every at in first..end { is_stuck_at(@draft, at) }
  }

  var traced = Traced { start: @start, marks: List.filled(@merged.size, false) }, at = first
  while at < end {
    x = at % @width
    count = if at >= @width and x > 0 and x + 64 <= @width { 64 } else { 1 }
    var firsts = if count == 64 { @unlike_left_and_above(at) } else { 1 }
    while firsts != 0 {
      invariant every each in at..at + count {
        has_bit(firsts, each - at) or is_stuck_at(@draft, each)
      }

      if @has_merge_at(at + masks.first_set_bit(firsts), edit traced) { return true }
      firsts = masks.clear_first_set_bit(firsts)
    }

    at += count
  }

  false
}

inline fn Window.unlike_left_and_above(self, at: Size) -> u64 {
  proved require at % @width > 0, at % @width + 64 <= @width
  claim every each in at..at + 64 { has_bit(result, each - at) or is_stuck_at(@draft, each) }

  row = @merged[at - @start - 1..][..65]
  above = @merged[at - @start - @width..][..64]
  unlike = masks.bitmask_x64(k => (row[k + 1] != row[k]) & (row[k + 1] != above[k]))
  prove every each in at..at + 64 { has_bit(unlike, each - at) or is_stuck_at(@draft, each) } by {
    stuck_if_like_earlier(@draft, each, each - 1)
    stuck_if_like_earlier(@draft, each, each - @width)
  }

  unlike
}

inline fn Window.has_merge_at(self, first: Size, edit traced: Traced) -> Bool {
  claim if result { not @draft.is_dead_end() } else { is_stuck_at(@draft, first) }

  if not @trace(first, edit traced) {
    proof stuck_if_no_speck(@draft, traced.cells, first)
    return false
  }

  if @may_absorb(traced.cells) { return true }
  proof stuck_if_refused(@draft, @rooms, traced.cells)
  false
}

// A set of cells in a window.
type Traced { start: Size, marks: List<Bool>, cells: List<Size> = [] }
  claim every k, is_marked in @marks { is_marked == includes(@cells, @start + k) }

inline fn Traced.has(self, at: Size) -> Bool {
  claim result == @cells.has(at)

  @marks[at - @start]
}

inline fn Traced.add(edit self, at: Size) {
  claim @cells == old @cells + [at]

  @marks[at - @start] = true
  @cells.push(at)
}

inline fn Traced.clear(edit self) {
  claim @cells == []

  for done, at in @cells {
    invariant every k, is_marked in @marks {
      if is_marked { includes(@cells[done..], @start + k) }
    }

    @marks[at - @start] = false
  }

  @cells.clear()
}

// Finds the speck that has its first cell here. Returns false if there's none.
inline fn Window.trace(self, first: Size, edit traced: Traced) -> Bool {
  claim is_joined(@width, @draft.cells, traced.cells) and traced.cells[0] == first
  claim if result { @draft.is_speck(traced.cells) } else { rules_out_speck(@draft, traced.cells) }

  class = @class_at(first)
  traced.clear()
  traced.add(first)
  var next: Size = 0
  while next < traced.cells.size {
    // All the traced cells are in one patch, and those before `next` have no neighbor left to add.
    invariant is_joined(@width, @draft.cells, traced.cells) and traced.cells[0] == first
    invariant every k in 0..next { is_enclosed(@draft, traced.cells, traced.cells[k]) }

    if not @spread(traced.cells[next], class, edit traced) { return false }
    next += 1
  }

  true
}

// Adds the cells of its class that are beside this one. Returns false once they rule out a speck.
inline fn Window.spread(self, at: Size, class: Class, edit traced: Traced) -> Bool {
  proved require is_joined(@width, @draft.cells, traced.cells), traced.cells.has(at)
  proved require @draft.cells[traced.cells[0]] == class, traced.cells.size <= @rules.max_speck
  claim is_joined(@width, @draft.cells, traced.cells)
    and (old traced.cells).is_prefix_of(traced.cells)
  claim if result {
    is_enclosed(@draft, traced.cells, at) and traced.cells.size <= @rules.max_speck
  } else {
    rules_out_speck(@draft, traced.cells)
  }

  others = @beside(at)
  for other in others {
    if @class_at(other) != class or traced.has(other) { continue }
    proof joins_one_more(@width, @draft.cells, traced.cells, at, other)
    traced.add(other)
    if other < traced.cells[0] or traced.cells.size > @rules.max_speck { return false }
  }

  true
}

fn Window.may_absorb(self, speck: [Size]) -> Bool {
  proved require @draft.is_speck(speck)
  claim if result { not @draft.is_dead_end() }
  claim if not result {
    every at in speck { is_refused(@draft, @rooms, speck, at) }
  }

  for at in speck {
    others = @beside(at)
    for tried, other in others {
      invariant every k in 0..tried {
        others[k] < @cell_count and not passes(@draft, @rooms, speck, @draft.cells[others[k]])
      }

      if @may_become(speck, @class_at(other)) {
        proof passing_merge_is_permitted(@draft, @rooms, speck, other)
        return true
      }
    }
  }

  false
}

inline fn Window.may_become(self, speck: [Size], to: Class) -> Bool {
  proved require @draft.is_speck(speck)
  claim result == passes(@draft, @rooms, speck, to)

  from = @class_at(speck[0])
  if to == from or speck.size > min(@rooms[from].to_lose, @rooms[to].to_gain) { return false }
  for at in speck {
    if not @rules.permits(@original[at - @start], to) { return false }
  }

  @zoning.has_room(@rules, speck, from, to, @draft)
}
