// A map that's kept as runs of cells, which for a district is about a sixth of the memory. It's
// read a band of rows at a time.
part proofs/bands

import masks
import parallel
import ./grid { Areas, Class, Grid, are_areas_of, area, class_count }

const longest_run = 16
const palette_size = 16

// Each run is a byte: its length minus 1, and below that its class's place in the palette. A band
// that has too many classes for that is kept as it is.
type Band = runs(palette: [Class; palette_size], runs: List<u8>) | cells(List<Class>)

pub type BandedMap {
  pub readonly width: Size,
  pub readonly height: Size = 0,
  pub readonly band_height: Size,
  pub readonly areas: Areas = [0; class_count],  // how many cells each class has
  bands: List<Band> = [],
  pub readonly cells: ProofOnly<List<Class>> = proof_only([]),  // all that `add_rows` was given
} where width > 0, band_height >= 2, band_height * width <= 1 << 57
  claim @cells.size == @height * @width
  claim (@bands.size - 1) * @band_height < @height <= @bands.size * @band_height
  // The areas and the runs are exactly those of the cells.
  claim are_areas_of(@areas, @cells)
  claim are_bands_of(@bands, @cells, @band_height * @width)

// The index of a band's first cell, or the number of cells if there's no such band.
pub spec fn BandedMap.start_of(self, band: Int) -> Int {
  claim 0 <= result <= @cells.size

  chunk_start(@cells, @band_height * @width, band)
}

// The cells of the bands from `first` up to `end`.
pub spec fn BandedMap.cells_in(self, first: Int, end: Int) -> [Class] {
  @cells[@start_of(first)..max(@start_of(first), @start_of(end))]
}

pub proof fn cells_join(map: BandedMap, first: Int, middle: Int, end: Int) {
  require first <= middle <= end
  claim map.cells_in(first, middle) + map.cells_in(middle, end) == map.cells_in(first, end)
}

// Returns a map with no rows yet. The bands' height is a power of two.
pub fn BandedMap.new(width: Size, band_height: Size) -> BandedMap {
  require width > 0, band_height >= 2, band_height * width <= 1 << 57

  BandedMap { width, band_height }
}

pub fn BandedMap.of(whole: Grid, band_height: Size? = none) -> BandedMap {
  claim result.width == whole.width and result.cells == whole.cells

  var map = BandedMap(whole.width, band_height else grid.band_height(whole.width))
  map.add_rows(whole.cells)
  map
}

// Only the last call may end in the middle of a band.
pub fn BandedMap.add_rows(edit self, cells: [Class]) {
  require @height % @band_height == 0, cells.size % @width == 0
  proved require @cells.size + cells.size <= 1 << 56
  claim never panics
  claim @cells == old @cells + cells
  claim @height == old @height + cells.size / @width
  claim @width == old @width and @band_height == old @band_height

  size = @band_height * @width
  proof whole_bands(@bands.size, @band_height, @height, @width)
  add_bands(edit @bands, edit @areas, cells, size, proof_only(@cells))
  @height += cells.size / @width
  @cells = proof_only(@cells + cells)
}

fn add_bands(
  edit bands: List<Band>,
  edit areas: Areas,
  cells: [Class],
  size: Int,
  earlier: ProofOnly<List<Class>>,
) {
  require size > 0
  proved require earlier.size == bands.size * size, earlier.size + cells.size <= 1 << 56
  proved require are_bands_of(bands, earlier, size), are_areas_of(areas, earlier)
  claim never panics
  claim are_bands_of(bands, earlier + cells, size), are_areas_of(areas, earlier + cells)
  claim (bands.size - 1) * size < earlier.size + cells.size <= bands.size * size

  added = parallel.filled_by(
    cells.size.ceil_div(size),
    k => compress(cells[k * size..].first_items(size)),
  )
  prove every k in 0..added.size {
    added[k].0.holds(chunk_of(cells, size, k))
      and are_areas_of(added[k].1, chunk_of(cells, size, k))
  }

  for k, (_, more) in added {
    invariant are_areas_of(areas, earlier + cells[..chunk_start(cells, size, k)])

    prove earlier + cells[..chunk_start(cells, size, k + 1)]
      == earlier + cells[..chunk_start(cells, size, k)] + chunk_of(cells, size, k)
    add_areas(edit areas, more)
  }

  spec new_bands = added.map(each => each.0)
  proof bands_join(bands, earlier, new_bands, cells, size)
  for k, (band, _) in take added {
    invariant bands == old bands + new_bands[..k]

    bands.push(band)
  }
}

fn add_areas(edit areas: Areas, more: Areas) {
  claim every class: Class { areas[class] == (old areas)[class] + more[class] }

  for class, count in more { areas[class] += count }
}

pub fn BandedMap.band_count(self) -> Size {
  claim @start_of(result) == @cells.size

  @bands.size
}

pub fn BandedMap.first_cell(self, band: Size) -> Size {
  claim result == @start_of(band)

  min(band * @band_size(), @height * @width)
}

// The number of cells in every band but the last.
pub fn BandedMap.band_size(self) -> Size { @band_height * @width }

// Divides the bands evenly into at most this many ranges.
pub fn BandedMap.sections(self, most: Size) -> List<(Size, Size)> {
  count = min(most, @bands.size)
  var ranges = List<(Size, Size)>()
  for k in 0..count {
    ranges.push((k * @bands.size / count, (k + 1) * @bands.size / count))
  }

  ranges
}

pub fn BandedMap.highest_class(self) -> Class {
  require @height > 0
  claim @cells.has(result) and every class in @cells { class <= result }
  claim never panics

  prove every class in @cells { @areas[class] > 0 }
  highest_class(@areas)
}

pub fn highest_class(areas: Areas) -> Class {
  u8(areas.find_last_where(count => count > 0) else panic("a map has a cell"))
}

// Replaces `cells` by those of one band.
pub fn BandedMap.read_band(self, band: Size, edit cells: List<Class>) {
  claim cells == @cells_in(band, band + 1)

  @read_band_as(band, own_numbers, edit cells)
}

// Returns the whole map at once.
pub fn BandedMap.whole(self) -> Grid {
  claim result.width == @width and result.height == @height and result.cells == @cells

  var cells = List<Class>(), band_cells = List<Class>()
  cells.reserve(@width * @height)
  for band in 0..@bands.size {
    invariant cells == @cells_in(0, band)

    @read_band(band, edit band_cells)
    cells.extend(band_cells)
  }

  Grid { width: @width, height: @height, cells }
}

const own_numbers: List<u8> = List.filled_by(class_count, class => u8(class))

// Does the same, with each class's label in place of its number.
pub fn BandedMap.read_band_as(self, band: Size, labels: [u8], edit cells: List<u8>) {
  require labels.size == class_count
  spec classes = @cells_in(band, band + 1)
  claim cells.size == classes.size and every at, class in classes { cells[at] == labels[class] }

  size = min(@band_height, @height - band * @band_height) * @width
  cells.grow_to(size + longest_run, 0)
  prove if band < @bands.size { size == classes.size and @bands[band].holds(classes) }

  match @bands[band] {
    :runs(palette, runs) => expand(palette, labels, runs, edit cells)
    :cells(kept) => for at, class in kept { cells[at] = labels[class] }
  }

  cells.truncate(size)
}

simd fn compress(cells: [Class]) -> (Band, Areas) {
  claim result.0.holds(cells) and are_areas_of(result.1, cells)
  claim never panics

  var areas: Areas = [0; class_count], places = [u8(palette_size); class_count]
  var palette = [u8(0); palette_size], used: Size = 0
  var runs = List.filled(cells.size, u8(0)), count: Size = 0
  for number in 0..cells.size.ceil_div(64) {
    spec done = min(64 * number, cells.size)

    invariant count <= done and runs.size == cells.size
    invariant is_index_of(places, palette, used)
    invariant spells(palette, used, runs[..count], cells[..done])
    invariant are_areas_of(areas, cells[..done])

    at = 64 * number
    block = cells[at..]
    var ends = run_ends(block), start: Size = 0
    while ends != 0 {
      invariant start <= min(64, block.size) and count <= at + start and runs.size == cells.size
      invariant every k in 0..64 { has_bit(ends, k) == (k >= start and ends_run(block, k)) }
      invariant is_index_of(places, palette, used)
      invariant spells(palette, used, runs[..count], cells[..at + start])
      invariant are_areas_of(areas, cells[..at + start])

      last = masks.first_set_bit(ends)
      proof is_one_run(block, start, last)
      ends = masks.clear_first_set_bit(ends)
      class = block[last]
      spec run = repeated_byte(class, last + 1 - start)
      prove cells[..at + last + 1] == cells[..at + start] + run
      if places[class] == palette_size {
        if used == palette_size { return (:cells(cells), count_areas(cells)) }
        (palette[used], places[class]) = (class, u8(used))
        used += 1
      }

      spec earlier = runs[..count]
      runs[count] = u8((last - start) * palette_size + places[class])
      proof spells_one_more(palette, used, earlier, cells[..at + start], runs[count])
      count += 1
      prove every other: Class {
        area(cells[..at + last + 1], other)
          == areas[other] + if other == class { run.size } else { 0 }
      } by {
        area_of_run(class, run.size, other)
      }

      areas[class] += last + 1 - start
      start = last + 1
    }

    prove ends_run(block, min(64, block.size) - 1) and not has_bit(ends, min(64, block.size) - 1)
  }

  (:runs(palette, runs[..count]), areas)
}

// A bit for each of the first 64 cells that ends a run. Every 16th does, so that none is too long.
inline fn run_ends(cells: [Class]) -> u64 {
  require cells.size > 0
  claim every k in 0..64 { has_bit(result, k) == ends_run(cells, k) }

  if cells.size <= 64 { return u64.max_value() >> (64 - cells.size) }
  masks.bitmask_x64(k => cells[k] != cells[k + 1]) | 0x8000_8000_8000_8000
}

fn count_areas(cells: [Class]) -> Areas {
  claim are_areas_of(result, cells)

  var areas: Areas = [0; class_count]
  for class in cells { areas[class] += 1 }

  areas
}

// Each run is written at the longest length, and the next covers the excess.
simd fn expand(palette: [Class; palette_size], labels: [u8], runs: [u8], edit cells: [Class]) {
  require labels.size == class_count
  claim places_in(runs).size <= cells.size
  claim every at, place in places_in(runs) { cells[at] == labels[palette[place]] }

  var longest = [[u8(0); longest_run]; palette_size], at: Size = 0
  for place, class in palette { longest[place] = [labels[class]; longest_run] }

  for count, run in runs {
    invariant at == places_in(runs[..count]).size and at <= cells.size
    invariant every i, place in places_in(runs[..count]) { cells[i] == labels[palette[place]] }

    cells[at..at + longest_run].copy_from(longest[run % palette_size])
    at += Int(run / palette_size) + 1
  }
}
