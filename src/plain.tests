// Slow and obvious versions of SPEC.md's ideas, for the other tests to compare with.
import ./canvas { Canvas }
import ./grid { Grid }

pub fn grid_of(map: Canvas) -> Grid {
  cells =
    List.filled_by(map.width * map.height, at => map.palette.classes[map.code_at(map.point(at))])
  Grid { width: map.width, height: map.height, cells }
}

pub fn cells_beside(grid: Grid, at: Int) -> List<Int> {
  (x, y) = (at % grid.width, at / grid.width)
  [(x - 1, y), (x + 1, y), (x, y - 1), (x, y + 1)]
    .filter(((column, row)) => 0 <= column < grid.width and 0 <= row < grid.height)
    .map(((column, row)) => row * grid.width + column)
}

// Returns each patch as its cells' indexes. The patches and the indexes are in rising order.
pub fn patches(grid: Grid) -> List<List<Int>> {
  // Each cell takes the lowest label beside it in its class, until nothing changes.
  var labels = List.filled_by(grid.cells.size, at => at), is_settled = false
  while not is_settled {
    is_settled = true
    for at, class in grid.cells {
      for other in cells_beside(grid, at) {
        if grid.cells[other] == class and labels[other] < labels[at] {
          labels[at] = labels[other]
          is_settled = false
        }
      }
    }
  }

  var by_label = Map<Int, List<Int>>()
  for at, label in labels { by_label.get_or_insert(label, []).push(at) }
  by_label.values()
}
