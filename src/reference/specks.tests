// Finds specks. A patch is all the cells of one class that are joined side to side, and a speck is
// a small patch.
//
// Patches aren't labeled. A speck is cheap to trace again whenever it's needed, and the rest of the
// map needs only a byte for each cell, to say that it's in a large patch. That stays true as long
// as the only changes are specks being absorbed, since those never shrink another patch.
import ../grid { Grid, Point }
import ../rules { SpeckSize }

// Cells are only `traced` during a call.
type Mark = unknown | traced | large

pub type Finder { max_size: SpeckSize, marks: List<Mark>, traced: List<Point> }

pub fn Finder.new(grid: Grid, max_size: SpeckSize) -> Finder {
  Finder { max_size, marks: List.filled(grid.cells.size, Mark.unknown), traced: [] }
}

// Visits the cells of every speck.
pub fn Finder.each_speck(edit self, grid: Grid, visit: fn([Point])) {
  for y in 0..grid.height {
    for x in 0..grid.width {
      at = y * grid.width + x
      if @marks[at] is not :unknown { continue }

      // Most cells just continue a large patch from the left, and need no tracing.
      if x > 0 and @marks[at - 1] is :large and grid.cells[at - 1] == grid.cells[at] {
        @marks[at] = :large
      } else if @trace(grid, Point { x, y }) {
        visit(@traced)
        @traced.clear()
      }
    }
  }

  for edit mark in @marks {
    if mark is :traced { mark = :unknown }
  }
}

// Visits the cells of each speck that has any of the seeds, once.
pub fn Finder.each_speck_at(edit self, grid: Grid, seeds: [Point], visit: fn([Point])) {
  for seed in seeds {
    start = @traced.size
    if @marks[grid.index(seed)] is :unknown and @trace(grid, seed) { visit(@traced[start..]) }
  }

  @retire(grid, 0, :unknown)
}

// Adds the seed's patch to `traced` and returns true, if it's a speck.
fn Finder.trace(edit self, grid: Grid, seed: Point) -> Bool {
  class = grid.class_at(seed)
  start = @traced.size
  @marks[grid.index(seed)] = :traced
  @traced.push(seed)

  var next = start, joins_large = false
  while next < @traced.size {
    point = @traced[next]
    next += 1
    each_beside(grid, point, beside => {
      at = grid.index(beside)
      if grid.cells[at] != class { return }
      match @marks[at] {
        :unknown => {
          @marks[at] = :traced
          @traced.push(beside)
        }
        :large => joins_large = true
        :traced => {}
      }
    })

    if joins_large or @traced.size - start > @max_size {
      @retire(grid, start, :large)
      return false
    }
  }

  true
}

// Marks the traced cells from `start` on, and forgets them.
fn Finder.retire(edit self, grid: Grid, start: Size, mark: Mark) {
  for point in @traced[start..] { @marks[grid.index(point)] = mark }
  @traced.truncate(start)
}

// Visits the cells that share a side with this one.
pub inline fn each_beside(grid: Grid, point: Point, visit: fn(Point)) {
  Point { x, y } = point
  if y > 0 { visit(Point { x, y: y - 1 }) }
  if x > 0 { visit(Point { x: x - 1, y }) }
  if x + 1 < grid.width { visit(Point { x: x + 1, y }) }
  if y + 1 < grid.height { visit(Point { x, y: y + 1 }) }
}
