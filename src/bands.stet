// A map that's kept as runs of cells, which for a district is about a sixth of the memory. It's
// read a band of rows at a time.
import masks
import parallel
import ./grid { Areas, Class, Grid, class_count }

const longest_run = 16
const palette_size = 16

// Each run is a byte: its length minus 1, and below that its class's place in the palette. A band
// that has too many classes for that is kept as it is.
type Band = runs(palette: [Class; palette_size], runs: List<u8>) | cells(List<Class>)

pub type BandedMap {
  pub readonly width: Size,
  pub readonly height: Size = 0,
  pub readonly band_height: Size,
  pub readonly areas: Areas = [0; class_count],  // how many cells each class has
  bands: List<Band> = [],
} where width > 0, band_height >= 2

// Returns a map with no rows yet. The bands' height is a power of two.
pub fn BandedMap.new(width: Size, band_height: Size) -> BandedMap {
  BandedMap { width, band_height }
}

pub fn BandedMap.of(whole: Grid, band_height: Size? = none) -> BandedMap {
  var map = BandedMap(whole.width, band_height else grid.band_height(whole.width))
  map.add_rows(whole.cells)
  map
}

// Only the last call may end in the middle of a band.
pub fn BandedMap.add_rows(edit self, cells: [Class]) {
  require @height % @band_height == 0, cells.size % @width == 0

  added = parallel.map(cells.chunks(@band_size()).list(), band => compress(band))
  for (band, areas) in take added {
    @bands.push(band)
    for class, area in areas { @areas[class] += area }
  }

  @height += cells.size / @width
}

pub fn BandedMap.band_count(self) -> Size { @bands.size }

// The number of cells in every band but the last.
pub fn BandedMap.band_size(self) -> Size { @band_height * @width }

// Divides the bands evenly into at most this many ranges.
pub fn BandedMap.sections(self, most: Size) -> List<(Size, Size)> {
  count = min(most, @bands.size)
  var ranges = List<(Size, Size)>()
  for k in 0..count {
    ranges.push((k * @bands.size / count, (k + 1) * @bands.size / count))
  }

  ranges
}

pub fn highest_class(areas: Areas) -> Class {
  u8(areas.find_last_where(area => area > 0) else panic("a map has a cell"))
}

// Replaces `cells` by those of one band.
pub fn BandedMap.read_band(self, band: Size, edit cells: List<Class>) {
  @read_band_as(band, own_numbers, edit cells)
}

// Returns the whole map at once, for tests and claims.
pub fn BandedMap.whole(self) -> Grid {
  var cells = List<Class>(), band_cells = List<Class>()
  for band in 0..@bands.size {
    @read_band(band, edit band_cells)
    cells.extend(band_cells)
  }

  Grid { width: @width, height: @height, cells }
}

const own_numbers: List<u8> = List.filled_by(class_count, class => u8(class))

// Does the same, with each class's label in place of its number.
pub fn BandedMap.read_band_as(self, band: Size, labels: [u8], edit cells: List<u8>) {
  require labels.size == class_count

  size = min(@band_height, @height - band * @band_height) * @width
  cells.grow_to(size + longest_run, 0)
  match @bands[band] {
    :runs(palette, runs) => expand(palette, labels, runs, edit cells)
    :cells(kept) => for at, class in kept { cells[at] = labels[class] }
  }

  cells.truncate(size)
}

simd fn compress(cells: [Class]) -> (Band, Areas) {
  var areas: Areas = [0; class_count], places = [u8(palette_size); class_count]
  var palette = [u8(0); palette_size], used: Size = 0
  var runs = List.filled(cells.size, u8(0)), count: Size = 0
  for at in 0..cells.size by 64 {
    block = cells[at..]
    var ends = run_ends(block), start: Size = 0
    while ends != 0 {
      last = masks.first_set_bit(ends)
      ends = masks.clear_first_set_bit(ends)
      class = block[last]
      if places[class] == palette_size {
        if used == palette_size { return (:cells(cells), count_areas(cells)) }
        (palette[used], places[class]) = (class, u8(used))
        used += 1
      }

      runs[count] = u8((last - start) * palette_size + places[class])
      count += 1
      areas[class] += last + 1 - start
      start = last + 1
    }
  }

  (:runs(palette, runs[..count]), areas)
}

// A bit for each of the first 64 cells that ends a run. Every 16th does, so that none is too long.
inline fn run_ends(cells: [Class]) -> u64 {
  require cells.size > 0

  if cells.size <= 64 { return u64.max_value() >> (64 - cells.size) }
  masks.bitmask_x64(k => cells[k] != cells[k + 1]) | 0x8000_8000_8000_8000
}

fn count_areas(cells: [Class]) -> Areas {
  var areas: Areas = [0; class_count]
  for class in cells { areas[class] += 1 }
  areas
}

// Each run is written at the longest length, and the next covers the excess.
simd fn expand(palette: [Class; palette_size], labels: [u8], runs: [u8], edit cells: [Class]) {
  var longest = [[u8(0); longest_run]; palette_size], at: Size = 0
  for place, class in palette { longest[place] = [labels[class]; longest_run] }
  for run in runs {
    cells[at..at + longest_run].copy_from(longest[run % palette_size])
    at += Int(run / palette_size) + 1
  }
}
