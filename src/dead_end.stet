// Confirms that no permitted merge remains, by searching the whole map again. It shares no code
// with the merger, so a speck that was overlooked there can't get past it.
import masks
import parallel
import ./audit { Audit, Tally }
import ./bands
import ./grid { Class }
import ./history { Version }
import ./rules { Rules }

const least_bands_per_window = 8

// Whether this version keeps the rules, and would break them with any further merge.
pub fn is_reached(rules: Rules, version: Version) -> Bool {
  claim if result {
    audit.obeys(rules, version.original.cells, version.all_cells())
  }

  map = version.original
  cuts = window_cuts(map.band_count(), max(least_bands_per_window, bands_below(rules, version)))
  whole = audit_all(version, cuts)
  if not whole.is_acceptable(rules, map.areas) { return false }

  rooms = rooms_left(rules, whole.tallies(map.areas))
  found =
    parallel.filled_by(cuts.size - 1, k => has_merge(rules, rooms, version, cuts[k], cuts[k + 1]))
  not found.has(true)
}

// How far down a speck and the cells beside it can reach.
fn bands_below(rules: Rules, version: Version) -> Size {
  Int(rules.max_speck).ceil_div(version.original.band_height)
}

// Returns each window's first band, and then the number of bands.
fn window_cuts(band_count: Size, step: Size) -> List<Size> {
  require step > 0
  claim are_cuts_of(result, band_count)

  List.filled_by(band_count.ceil_div(step) + 1, k => min(k * step, band_count))
}

spec fn are_cuts_of(cuts: [Size], band_count: Size) -> Bool {
  cuts.size > 0
    and cuts[0] == 0
    and cuts[cuts.size - 1] == band_count
    and every k in 1..cuts.size { cuts[k - 1] <= cuts[k] <= band_count }
}

fn audit_all(version: Version, cuts: [Size]) -> Audit {
  proved require are_cuts_of(cuts, version.original.band_count())
  claim result.original == version.original.cells and result.shipped == version.all_cells()

  parts = parallel.filled_by(cuts.size - 1, k => audit_bands(version, cuts[k], cuts[k + 1]))
  var whole = Audit()
  for k, part in parts {
    invariant whole.original == version.original.cells_in(0, cuts[k])
    invariant whole.shipped == version.cells_in(0, cuts[k])

    proof bands.cells_join(version.original, 0, cuts[k], cuts[k + 1])
    proof history.cells_join(version, 0, cuts[k], cuts[k + 1])
    whole.join(part)
  }

  whole
}

fn audit_bands(version: Version, first: Size, end: Size) -> Audit {
  require first <= end
  claim result.original == version.original.cells_in(first, end)
  claim result.shipped == version.cells_in(first, end)

  var part = Audit(), original = List<Class>()
  for band in first..end {
    invariant part.original == version.original.cells_in(first, band)
    invariant part.shipped == version.cells_in(first, band)

    proof bands.cells_join(version.original, first, band, band + 1)
    version.original.read_band(band, edit original)
    part.compare(original, version.band(band) else panic("the original has this band"))
  }

  part
}

// How many more cells a class may lose, and how many it may gain.
data Room { to_lose: Int, to_gain: Int }

fn rooms_left(rules: Rules, tallies: [Tally]) -> List<Room> {
  List.filled_by(tallies.size, class => room_left(rules, u8(class), tallies[class]))
}

fn room_left(rules: Rules, class: Class, tally: Tally) -> Room {
  drift = rules.drift(class) else return Room { to_lose: rules.max_speck, to_gain: rules.max_speck }
  (allowance, gain) = (drift.allowance(tally.before), tally.after - tally.before)
  Room { to_lose: allowance + gain, to_gain: allowance - gain }
}

// Whether a speck whose first cell is in these bands may be absorbed.
fn has_merge(rules: Rules, rooms: [Room], version: Version, first: Size, end: Size) -> Bool {
  map = version.original
  window =
    Window(version, max(first - 1, 0), min(end + bands_below(rules, version), map.band_count()))
  window.has_merge(
    rules,
    rooms,
    first * map.band_size(),
    min(end * map.band_size(), window.cell_count),
  )
}

// Some of a version's bands, from the cell at index `start`. All indexes are into the whole map.
type Window {
  width: Size,
  cell_count: Size,
  start: Size,
  original: List<Class>,
  merged: List<Class>,
}

fn Window.new(version: Version, first: Size, end: Size) -> Window {
  map = version.original
  var original = List<Class>(), merged = List<Class>(), cells = List<Class>()
  original.reserve((end - first) * map.band_size())
  merged.reserve((end - first) * map.band_size())
  for band in first..end {
    map.read_band(band, edit cells)
    original.extend(cells)
    version.read_band(band, edit cells)
    merged.extend(cells)
  }

  Window {
    width: map.width,
    cell_count: map.width * map.height,
    start: first * map.band_size(),
    original,
    merged,
  }
}

inline fn Window.class_at(self, at: Int) -> Class { @merged[at - @start] }

// At the edge of the map, the cell itself stands in for the missing one.
inline fn Window.beside(self, at: Int) -> [Int; 4] {
  x = at % @width
  [
    if at >= @width { at - @width } else { at },
    if x > 0 { at - 1 } else { at },
    if x + 1 < @width { at + 1 } else { at },
    if at + @width < @cell_count { at + @width } else { at },
  ]
}

// A speck's first cell differs from those to its left and above, which rules out most cells.
simd fn Window.has_merge(self, rules: Rules, rooms: [Room], first: Size, end: Size) -> Bool {
  var traced = Traced { start: @start, marks: List.filled(@merged.size, false) }, at = first
  while at < end {
    x = at % @width
    is_block = at >= @width and x > 0 and x + 64 <= @width
    var firsts = if is_block { @unlike_left_and_above(at) } else { 1 }
    while firsts != 0 {
      seed = at + masks.first_set_bit(firsts)
      firsts = masks.clear_first_set_bit(firsts)
      if @trace(seed, rules.max_speck, edit traced) and @may_absorb(rules, rooms, traced.cells) {
        return true
      }
    }

    at += if is_block { 64 } else { 1 }
  }

  false
}

inline fn Window.unlike_left_and_above(self, at: Size) -> u64 {
  row = @merged[at - @start - 1..][..65]
  above = @merged[at - @start - @width..][..64]
  masks.bitmask_x64(k => row[k + 1] != row[k]) & masks.bitmask_x64(k => row[k + 1] != above[k])
}

// A set of cells in a window.
type Traced { start: Size, marks: List<Bool>, cells: List<Int> = [] }

inline fn Traced.has(self, at: Int) -> Bool { @marks[at - @start] }

inline fn Traced.add(edit self, at: Int) {
  @marks[at - @start] = true
  @cells.push(at)
}

inline fn Traced.clear(edit self) {
  for at in @cells { @marks[at - @start] = false }
  @cells.clear()
}

// Finds the speck that has its first cell here. Returns false if there's none.
inline fn Window.trace(self, first: Int, max_size: Int, edit traced: Traced) -> Bool {
  class = @class_at(first)
  traced.clear()
  traced.add(first)
  var next: Size = 0
  while next < traced.cells.size {
    for other in @beside(traced.cells[next]) {
      if @class_at(other) != class or traced.has(other) { continue }
      if other < first or traced.cells.size >= max_size { return false }
      traced.add(other)
    }

    next += 1
  }

  true
}

fn Window.may_absorb(self, rules: Rules, rooms: [Room], speck: [Int]) -> Bool {
  from = @class_at(speck[0])
  if speck.size > rooms[from].to_lose { return false }
  for at in speck {
    for other in @beside(at) {
      to = @class_at(other)
      if to != from
          and speck.size <= rooms[to].to_gain
          and speck.all(each => rules.permits(@original[each - @start], to)) {
        return true
      }
    }
  }

  false
}
