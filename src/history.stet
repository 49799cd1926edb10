// Remembers the merges that a map has been through, so that it can be read as it was after any of
// them, by several cores at once.
import ./bands { BandedMap }
import ./grid { Areas, Class, Point }

// Each band has one page, unless it's very wide.
const page_size = 65_536

const merges_per_segment = 16_384

// `merge` counts from the first of its segment, and `place` from the start of its page.
data Change { merge: u16, place: u16, to: Class }

// The changes of some merges, sorted by page and then by merge. `starts` says where each page's
// are.
data Segment { first_merge: Size, changes: List<Change>, starts: List<u32> }

fn Segment.in_page(self, page: Size) -> [Change] { @changes[@starts[page]..@starts[page + 1]] }

pub type History {
  width: Size,
  band_shift: Size,
  pages_per_band: Size,
  page_count: Size,
  segments: List<Segment> = [],
  pub readonly filed_count: Size = 0,    // how many merges those have
  recent: List<(Size, Change)> = [],     // the changes since then, each with its page
  pub readonly savings: List<i32> = [],  // each merge's estimate, in the units of prices.stet
  pub readonly total_saving: Int = 0,
  pub readonly largest_merge: Size = 0,  // the most cells that any has changed
  areas: Areas,
  highest_classes: List<(Size, Class)>,  // The highest class falls if its last cell is absorbed.
}

pub fn History.new(original: BandedMap) -> History {
  pages_per_band = original.band_size().ceil_div(page_size)
  History {
    width: original.width,
    band_shift: original.band_height.trailing_zeros(),
    pages_per_band,
    page_count: original.band_count() * pages_per_band,
    areas: original.areas,
    highest_classes: [(0, bands.highest_class(original.areas))],
  }
}

pub fn History.merge_count(self) -> Size { @savings.size }

// Adds a cell to the merge that's under way.
pub inline fn History.change(edit self, point: Point, to: Class) {
  band = point.y >> @band_shift
  at: Size = (point.y - (band << @band_shift)) * @width + point.x
  change = Change { merge: u16(@savings.size - @filed_count), place: u16(at % page_size), to }
  @recent.push((band * @pages_per_band + at / page_size, change))
}

pub fn History.end_merge(edit self, from: Class, to: Class, size: Size, saving: i32) {
  @savings.push(saving)
  @total_saving += saving
  @largest_merge = max(@largest_merge, size)
  @areas[from] -= size
  @areas[to] += size
  if @areas[from] == 0 {
    @highest_classes.push((@savings.size, bands.highest_class(@areas)))
  }

  if @savings.size - @filed_count == merges_per_segment { @file_recent() }
}

// A merge has to be filed before a version can show it.
pub fn History.file_recent(edit self) {
  if @recent.is_empty() { return }

  var starts = List.filled(@page_count + 1, u32(0))
  for (page, _) in @recent { starts[page] += 1 }
  for page in 1..starts.size { starts[page] += starts[page - 1] }
  var changes = List.filled(@recent.size, Change { merge: 0, place: 0, to: 0 })
  for (page, change) in reverse @recent {
    starts[page] -= 1
    changes[starts[page]] = change
  }

  @segments.push(Segment { first_merge: @filed_count, changes, starts })
  @filed_count = @savings.size
  @recent.clear()
}

// Returns the first band that differs between two versions, or the last if none does.
pub fn History.first_changed_band(self, fewer: Size, more: Size) -> Size {
  require more <= @filed_count

  var first = @page_count - 1
  for segment in @segments {
    (low, high) = (fewer - segment.first_merge, more - segment.first_merge)
    if high <= 0 or low >= merges_per_segment { continue }
    at = segment.changes.find_where(change => low <= change.merge < high) else continue
    first = min(first, segment.starts.partition_point(start => start <= at) - 1)
  }

  first / @pages_per_band
}

// A map as it was after some of its merges.
pub data Version { original: read BandedMap, history: read History, merge_count: Size }

pub fn Version.highest_class(self) -> Class {
  latest = @history.highest_classes.last_where(((since, _)) => since <= @merge_count)
  (latest else panic("the first is the original's")).1
}

// Replaces `cells` by those of one band.
pub fn Version.read_band(self, band: Size, edit cells: List<Class>) {
  require @merge_count <= @history.filed_count
  claim cells.size == @original.cells_in(band, band + 1).size

  @original.read_band(band, edit cells)
  first_page = band * @history.pages_per_band
  for segment in @history.segments { segment.in_page(first_page).prefetch(0) }
  for number in 0..cells.size.ceil_div(page_size) {
    edit page = cells.chunk_up_to(number, page_size)
    for segment in @history.segments {
      end = @merge_count - segment.first_merge
      for change in segment.in_page(first_page + number) {
        if change.merge >= end { break }
        page[change.place] = change.to
      }
    }
  }
}

// Returns none if there's no such band.
pub fn Version.band(self, band: Size) -> List<Class>? {
  claim if result is some(cells) { cells.size == @original.cells_in(band, band + 1).size }

  if band >= @original.band_count() { return none }
  var cells = List<Class>()
  @read_band(band, edit cells)
  cells
}

// The cells of the bands from `first` up to `end`.
pub spec fn Version.cells_in(self, first: Size, end: Size) -> List<Class> {
  decreases end
  claim if first <= end {
    result.size == @original.start_of(end) - @original.start_of(first)
  }

  if end <= first { return [] }
  @cells_in(first, end - 1) + (@band(end - 1) else @original.cells_in(end - 1, end))
}

pub spec fn Version.all_cells(self) -> List<Class> { @cells_in(0, @original.band_count()) }

pub proof fn cells_join(version: Version, first: Size, middle: Size, end: Size) {
  require first <= middle <= end
  decreases end
  claim version.cells_in(first, middle) + version.cells_in(middle, end)
    == version.cells_in(first, end)

  if middle < end { cells_join(version, first, middle, end - 1) }
}
