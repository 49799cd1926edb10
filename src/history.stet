// Remembers the merges that a map has been through, so that it can be read as it was after any of
// them, by several cores at once.
import ./bands { Areas, BandedMap }
import ./grid { Class, Point }

// Each band has one page, unless it's very wide.
const page_size = 65_536

pub type History {
  width: Size,
  band_shift: Size,
  pages_per_band: Size,
  // Each change has the number of merges before it, 16 bits for its cell's place in the page, and
  // 8 for the new class.
  pages: List<List<Int>>,
  pub readonly savings: List<i32> = [],  // each merge's estimate, in the units of prices.stet
  pub readonly total_saving: Int = 0,
  areas: Areas,
  highest_classes: List<(Size, Class)>,  // The highest class falls if its last cell is absorbed.
}

pub fn History.new(original: BandedMap) -> History {
  pages_per_band = original.band_size().ceil_div(page_size)
  History {
    width: original.width,
    band_shift: original.band_height.trailing_zeros(),
    pages_per_band,
    pages: List.filled(original.band_count() * pages_per_band, []),
    areas: original.areas,
    highest_classes: [(0, bands.highest_class(original.areas))],
  }
}

pub fn History.merge_count(self) -> Size { @savings.size }

// Adds a cell to the merge that's under way.
pub inline fn History.change(edit self, point: Point, to: Class) {
  (page, place) = @locate(point)
  @pages[page].push((@savings.size << 24) + (place << 8) + to)
}

// Starts to fetch the memory that a change here would be written to.
pub inline fn History.prefetch(self, point: Point) {
  changes = @pages[@locate(point).0]
  changes.prefetch(changes.size + 4)
}

// Returns a cell's page, and its place there.
inline fn History.locate(self, point: Point) -> (Int, Int) {
  band = point.y >> @band_shift
  at: Size = (point.y - (band << @band_shift)) * @width + point.x
  (band * @pages_per_band + at / page_size, at % page_size)
}

pub fn History.end_merge(edit self, from: Class, to: Class, size: Size, saving: i32) {
  @savings.push(saving)
  @total_saving += saving
  @areas[from] -= size
  @areas[to] += size
  if @areas[from] == 0 {
    @highest_classes.push((@savings.size, bands.highest_class(@areas)))
  }
}

// Returns the first band that differs between two versions, or the last if none does.
pub fn History.first_changed_band(self, fewer: Size, more: Size) -> Size {
  page = @pages.find_where(changes => {
    next = changes.partition_point(change => change < fewer << 24)
    next < changes.size and changes[next] < more << 24
  })

  (page else (@pages.size - 1)) / @pages_per_band
}

// A map as it was after some of its merges.
pub data Version { original: read BandedMap, history: read History, merge_count: Size }

pub fn Version.highest_class(self) -> Class {
  latest = @history.highest_classes.last_where(((since, _)) => since <= @merge_count)
  (latest else panic("the first is the original's")).1
}

// Replaces `cells` by those of one band.
pub fn Version.read_band(self, band: Size, edit cells: List<Class>) {
  @original.read_band(band, edit cells)
  end = @merge_count << 24
  for number, changes in @history.pages.chunk(band, @history.pages_per_band) {
    for change in changes {
      if change >= end { break }
      cells[number * page_size + ((change >> 8) & (page_size - 1))] = u8(change & 0xff)
    }
  }
}
