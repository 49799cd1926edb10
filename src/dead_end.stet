// Confirms that no permitted merge remains, by searching the whole map again. It shares no code
// with the merger, so a speck that was overlooked there can't get past it.
import masks
import parallel
import ./audit { Audit, Tally }
import ./grid { Class }
import ./history { Version }
import ./rules { Rules }

const least_bands_per_window = 8

// Whether this version keeps the rules, and would break them with any further merge.
pub fn is_reached(rules: Rules, version: Version) -> Bool {
  map = version.original
  step = max(least_bands_per_window, bands_below(rules, version))
  count = map.band_count().ceil_div(step)
  whole = audit_all(version, step, count)
  if not whole.is_acceptable(rules, map.areas) { return false }

  rooms = rooms_left(rules, whole.tallies(map.areas))
  found = parallel.filled_by(count, k => has_merge(rules, rooms, version, k * step, (k + 1) * step))
  not found.has(true)
}

// How far down a speck and the cells beside it can reach.
fn bands_below(rules: Rules, version: Version) -> Size {
  Int(rules.max_speck).ceil_div(version.original.band_height)
}

fn audit_all(version: Version, step: Size, count: Size) -> Audit {
  parts = parallel.filled_by(count, k => audit_bands(version, k * step, (k + 1) * step))
  var whole = Audit()
  for part in parts { whole.join(part) }
  whole
}

fn audit_bands(version: Version, first: Size, end: Size) -> Audit {
  var part = Audit(), original = List<Class>(), merged = List<Class>()
  for band in first..min(end, version.original.band_count()) {
    version.original.read_band(band, edit original)
    version.read_band(band, edit merged)
    part.compare(original, merged)
  }

  part
}

// How many more cells a class may lose, and how many it may gain.
data Room { to_lose: Int, to_gain: Int }

fn rooms_left(rules: Rules, tallies: [Tally]) -> List<Room> {
  List.filled_by(tallies.size, class => room_left(rules, u8(class), tallies[class]))
}

fn room_left(rules: Rules, class: Class, tally: Tally) -> Room {
  drift = rules.drift(class) else return Room { to_lose: rules.max_speck, to_gain: rules.max_speck }
  (allowance, gain) = (drift.allowance(tally.before), tally.after - tally.before)
  Room { to_lose: allowance + gain, to_gain: allowance - gain }
}

// Whether a speck whose first cell is in these bands may be absorbed.
fn has_merge(rules: Rules, rooms: [Room], version: Version, first: Size, end: Size) -> Bool {
  map = version.original
  window =
    Window(version, max(first - 1, 0), min(end + bands_below(rules, version), map.band_count()))
  window.has_merge(
    rules,
    rooms,
    first * map.band_size(),
    min(end * map.band_size(), window.cell_count),
  )
}

// Some of a version's bands, from the cell at index `start`. All indexes are into the whole map.
type Window {
  width: Size,
  cell_count: Size,
  start: Size,
  original: List<Class>,
  merged: List<Class>,
}

fn Window.new(version: Version, first: Size, end: Size) -> Window {
  map = version.original
  var original = List<Class>(), merged = List<Class>(), cells = List<Class>()
  original.reserve((end - first) * map.band_size())
  merged.reserve((end - first) * map.band_size())
  for band in first..end {
    map.read_band(band, edit cells)
    original.extend(cells)
    version.read_band(band, edit cells)
    merged.extend(cells)
  }

  Window {
    width: map.width,
    cell_count: map.width * map.height,
    start: first * map.band_size(),
    original,
    merged,
  }
}

inline fn Window.class_at(self, at: Int) -> Class { @merged[at - @start] }

// At the edge of the map, the cell itself stands in for the missing one.
inline fn Window.beside(self, at: Int) -> [Int; 4] {
  x = at % @width
  [
    if at >= @width { at - @width } else { at },
    if x > 0 { at - 1 } else { at },
    if x + 1 < @width { at + 1 } else { at },
    if at + @width < @cell_count { at + @width } else { at },
  ]
}

// A speck's first cell differs from those to its left and above, which rules out most cells.
simd fn Window.has_merge(self, rules: Rules, rooms: [Room], first: Size, end: Size) -> Bool {
  var traced = Traced { start: @start, marks: List.filled(@merged.size, false) }, at = first
  while at < end {
    x = at % @width
    is_block = at >= @width and x > 0 and x + 64 <= @width
    var firsts = if is_block { @unlike_left_and_above(at) } else { 1 }
    while firsts != 0 {
      seed = at + masks.first_set_bit(firsts)
      firsts = masks.clear_first_set_bit(firsts)
      if @trace(seed, rules.max_speck, edit traced) and @may_absorb(rules, rooms, traced.cells) {
        return true
      }
    }

    at += if is_block { 64 } else { 1 }
  }

  false
}

inline fn Window.unlike_left_and_above(self, at: Size) -> u64 {
  row = @merged[at - @start - 1..][..65]
  above = @merged[at - @start - @width..][..64]
  masks.bitmask_x64(k => row[k + 1] != row[k]) & masks.bitmask_x64(k => row[k + 1] != above[k])
}

// A set of cells in a window.
type Traced { start: Size, marks: List<Bool>, cells: List<Int> = [] }

inline fn Traced.has(self, at: Int) -> Bool { @marks[at - @start] }

inline fn Traced.add(edit self, at: Int) {
  @marks[at - @start] = true
  @cells.push(at)
}

inline fn Traced.clear(edit self) {
  for at in @cells { @marks[at - @start] = false }
  @cells.clear()
}

// Finds the speck that has its first cell here. Returns false if there's none.
inline fn Window.trace(self, first: Int, max_size: Int, edit traced: Traced) -> Bool {
  class = @class_at(first)
  traced.clear()
  traced.add(first)
  var next: Size = 0
  while next < traced.cells.size {
    for other in @beside(traced.cells[next]) {
      if @class_at(other) != class or traced.has(other) { continue }
      if other < first or traced.cells.size >= max_size { return false }
      traced.add(other)
    }

    next += 1
  }

  true
}

fn Window.may_absorb(self, rules: Rules, rooms: [Room], speck: [Int]) -> Bool {
  from = @class_at(speck[0])
  if speck.size > rooms[from].to_lose { return false }
  for at in speck {
    for other in @beside(at) {
      to = @class_at(other)
      if to != from
          and speck.size <= rooms[to].to_gain
          and speck.all(each => rules.permits(@original[each - @start], to)) {
        return true
      }
    }
  }

  false
}
