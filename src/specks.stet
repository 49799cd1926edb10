// Finds specks. A patch is all the cells of one class that are joined side to side, and a speck is
// a small patch.
//
// Patches aren't labeled, since a speck is cheap to find again whenever it's needed. Most are found
// in one block, all at once. The rest are traced cell by cell.
import masks
import ./blocks { Place, Shape }
import ./canvas { Canvas }
import ./grid { Class, Point }
import ./prices
import ./rules { SpeckSize }

// A speck that fits in the core of the block with this corner.
pub data Compact { corner: Point, shape: Shape }

const core_side = 5
expect prices.core == blocks.rectangle(1, 1, 1 + core_side, 1 + core_side)

// Returns the corner of the block that has these bounds in the middle of its core, if they fit.
inline fn centered(low: Point, high: Point) -> Point? {
  (extra_width, extra_height) = (high.x - low.x, high.y - low.y)
  if max(extra_width, extra_height) >= core_side { return none }
  Point { x: low.x - 3 + extra_width / 2, y: low.y - 3 + extra_height / 2 }
}

pub fn compact(speck: [Point]) -> Compact? {
  (low, high) = grid.bounds(speck)
  corner = try centered(low, high)
  var shape: Shape = 0
  for point in speck { shape |= blocks.only(blocks.place_of(corner, point)) }
  Compact { corner, shape }
}

// Returns as much of the patch at this place as can be reached inside the block, up to a limit.
inline fn patch_in_block(map: Canvas, corner: Point, place: Place, max_size: SpeckSize) -> Shape {
  block = map.block(corner)
  region = blocks.matching(block, block[place]) & map.inside(corner)
  blocks.flood(blocks.only(place), region, max_size)
}

// It may miss a large patch that's thin here.
pub inline fn is_plainly_large(map: Canvas, point: Point, max_size: SpeckSize) -> Bool {
  middle = 3 * blocks.side + 3
  patch_in_block(map, blocks.corner_for(point, middle), middle, max_size).count_ones() > max_size
}

// What one block shows of the patch that may have its first cell, in reading order, at a point.
pub type Glance = no_new_speck | compact(Compact) | needs_tracing

pub inline fn glance(map: Canvas, first: Point, max_size: SpeckSize) -> Glance {
  place = blocks.side + 3
  corner = blocks.corner_for(first, place)
  shape = patch_in_block(map, corner, place, max_size)
  if (shape.count_ones() > max_size) | (shape.trailing_zeros() < place) { return :no_new_speck }
  if shape & blocks.border != 0 { return :needs_tracing }

  columns = u64(blocks.columns(shape))
  low = Point { x: corner.x + columns.trailing_zeros(), y: first.y }
  high = Point { x: corner.x + columns.bit_width() - 1, y: corner.y + (shape.bit_width() - 1) / 8 }
  moved = centered(low, high) else return :needs_tracing
  moved_shape = (shape >> blocks.place_of(corner, low)) << blocks.place_of(moved, low)
  :compact(Compact { corner: moved, shape: moved_shape })
}

// Lists the cells of a row that may be the first of a patch. Those differ from the cells to their
// left and above, and aren't joined to the row above by the next few.
// `above` is empty for the top row.
pub simd fn list_firsts(above: [Class], row: [Class], edit firsts: List<Size>) {
  firsts.clear()
  var x: Size = 0
  while x < row.size {
    if x == 0 or x + 64 > above.size {
      if row.get(x - 1) != row[x] and above.get(x) != row[x] { firsts.push(x) }
      x += 1
      continue
    }

    (cells, cells_above) = (row[x - 1..x + 64], above[x..x + 64])
    joins_left = masks.bitmask_x64(k => cells[k + 1] == cells[k])
    var joins_above = masks.bitmask_x64(k => cells[k + 1] == cells_above[k])
    for _ in 0..4 { joins_above |= (joins_above & joins_left) >> 1 }
    blocks.each_place(~(joins_left | joins_above), k => firsts.push(x + k))
    x += 64
  }
}

// Cells are only marked during a call.
type Mark = unknown | traced | large

// The marks are for a square that wraps around, and has room for a speck and those beside it.
pub type Tracer {
  pub readonly max_size: SpeckSize,
  side: Size,
  marks: List<Mark>,
  traced: List<Point>,
}

pub fn Tracer.new(max_size: SpeckSize) -> Tracer {
  side = 1 << u64(3 * Int(max_size) + 8).bit_width()
  Tracer { max_size, side, marks: List.filled(side * side, Mark.unknown), traced: [] }
}

inline fn Tracer.spot(self, point: Point) -> Size {
  (point.y & (@side - 1)) * @side + (point.x & (@side - 1))
}

// Visits the cells of the speck that has its first cell here, if there's one.
pub inline fn Tracer.speck_from(edit self, map: Canvas, first: Point, visit: fn([Point])) {
  if @trace(map, first, map.index(first)) { visit(@traced) }
  @forget()
}

// Visits the cells of each speck that has any of the seeds, once. They're in or beside one speck.
pub inline fn Tracer.each_speck_at(edit self, map: Canvas, seeds: [Point], visit: fn([Point])) {
  for seed in seeds {
    start = @traced.size
    if @marks[@spot(seed)] is :unknown and @trace(map, seed, 0) { visit(@traced[start..]) }
  }

  @forget()
}

// Adds cells of the seed's patch to `traced`, nearest first. Returns true if that was all of a
// speck, and none has an index below `least_index`.
simd fn Tracer.trace(edit self, map: Canvas, seed: Point, least_index: Size) -> Bool {
  code = map.code_at(seed)
  start = @traced.size
  @marks[@spot(seed)] = :traced
  @traced.push(seed)

  var next = start, joins_large = false
  while next < @traced.size {
    point = @traced[next]
    next += 1
    map.each_beside(point, beside => {
      if map.code_at(beside) != code { return }
      at = @spot(beside)
      match @marks[at] {
        :unknown => {
          @marks[at] = :traced
          @traced.push(beside)
        }
        :large => joins_large = true
        :traced => {}
      }
    })

    if joins_large or @traced.size - start > @max_size or map.index(point) < least_index {
      for traced in @traced[start..] { @marks[@spot(traced)] = :large }
      return false
    }
  }

  true
}

fn Tracer.forget(edit self) {
  for point in @traced { @marks[@spot(point)] = :unknown }
  @traced.clear()
}
