// Estimates the bits that absorbing a speck would save, without packing the map again.
//
// Each answer has a fixed price, from how often the original map gives it in that context. The real
// coder learns as it goes, so only packing gives an exact size.
import ../grid { Class, Grid, Point }
import ./model { Model }
import ../plain

// Prices are in 256ths of a bit.
pub const units_per_byte = 8 * units_per_bit
const units_per_bit = 256

// For each context, the price of a no and then that of a yes.
pub type Prices { model: Model, by_answer: List<u16> }

pub fn Prices.new(grid: Grid) -> Prices {
  cell_model = Model { highest_class: plain.highest_class(grid) }
  var counts = List.filled(2 * cell_model.context_count(), 0)
  cell_model.describe_grid(grid, (context, is_yes) => { counts[slot(context, is_yes)] += 1 })
  by_answer = List.filled_by(counts.size, at => price(counts[at], counts[at ^ 1]))
  Prices { model: cell_model, by_answer }
}

fn slot(context: Int, is_yes: Bool) -> Int { 2 * context + Int(is_yes) }

// Half a count is added to each answer, so that one that was never given still has a price.
fn price(count: Int, opposite_count: Int) -> u16 {
  if count == opposite_count { return units_per_bit }
  bits = (F64(count + opposite_count + 1) / (F64(count) + 0.5)).log2()
  u16((bits * F64(units_per_bit)).round().to_int() else panic("a price is finite"))
}

// A copy of the part of the map around one speck, on which to try out merges.
pub type Trial {
  window: Grid,
  speck: List<Point>,
  affected: List<Point>,  // the cells whose questions or answers depend on the speck
  price_before: Int,
}

pub fn Prices.trial(self, grid: Grid, speck: [Point]) -> Trial {
  (window, corner) = cut_window(grid, speck)
  moved = speck.map(point => Point { x: point.x - corner.x, y: point.y - corner.y })
  affected = affected_by(window, moved)
  price_before = @total(window, affected)
  Trial { window, speck: moved, affected, price_before }
}

// Returns how much cheaper the map is if the speck becomes this class. It may be negative.
pub fn Trial.saving(edit self, prices: Prices, class: Class) -> Int {
  for point in @speck { @window.cells[@window.index(point)] = class }
  @price_before - prices.total(@window, @affected)
}

pub fn Prices.of_whole(self, grid: Grid) -> Int {
  @total(grid, List.filled_by(grid.cells.size, at => grid.point(at)))
}

fn Prices.total(self, grid: Grid, points: [Point]) -> Int {
  var total = 0
  for point in points {
    around = model.neighbors(grid, point.x, point.y)
    @model.describe(around, grid.class_at(point), (context, is_yes) => {
      total += @by_answer[slot(context, is_yes)]
    })
  }

  total
}

// Returns a rectangle with the affected cells and all their neighbors, and its top left corner.
fn cut_window(grid: Grid, speck: [Point]) -> (Grid, Point) {
  var low = speck[0], high = speck[0]
  for point in speck[1..] {
    low = Point { x: min(low.x, point.x), y: min(low.y, point.y) }
    high = Point { x: max(high.x, point.x), y: max(high.y, point.y) }
  }

  corner = Point { x: max(low.x - model.reach.x, 0), y: max(low.y - model.reach.y, 0) }
  width = min(high.x + model.reach.x + 1, grid.width) - corner.x
  height = min(high.y + model.reach.y + 1, grid.height) - corner.y
  var cells = List<Class>()
  cells.reserve(width * height)
  for row in 0..height {
    start = grid.index(corner) + row * grid.width
    cells.extend(grid.cells[start..start + width])
  }

  (Grid { width, height, cells }, corner)
}

fn affected_by(window: Grid, speck: [Point]) -> List<Point> {
  var affected = List<Point>(), is_listed = List.filled(window.cells.size, false)
  affected.reserve(speck.size * model.dependents.size)
  for point in speck {
    for (right, down) in model.dependents {
      other = Point { x: point.x + right, y: point.y + down }
      is_inside = 0 <= other.x < window.width and other.y < window.height
      if is_inside and not replace(edit is_listed[window.index(other)], true) {
        affected.push(other)
      }
    }
  }

  affected
}
