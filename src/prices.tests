import ./packed
import ./plain
import ./samples { Blotches, drawn }

fn Prices.of_whole(self, grid: Grid) -> Int {
  var total = 0
  @model.describe_grid(grid, (context, is_yes) => { total += @by_answer[slot(context, is_yes)] })
  total
}

test "a saving is the fall in the whole map's price" (blotches: Blotches) {
  grid = blotches.grid(4)
  prices = Prices(grid)
  before = prices.of_whole(grid)
  for patch in plain.patches(grid) {
    var trial = prices.trial(grid, patch.map(at => grid.point(at))), changed = copy grid
    for class in 0..=Int(grid.highest_class()) {
      for at in patch { changed.cells[at] = u8(class) }
      expect trial.saving(prices, u8(class)) == before - prices.of_whole(changed)
    }
  }
}

test "a rare kind of speck saves more than a common one" {
  grid =
    drawn("1111111111111111 1111111111111111 1121112111211311 1111111111111111 1111111111111111")
  prices = Prices(grid)
  var common = prices.trial(grid, [Point { x: 6, y: 2 }])
  var rare = prices.trial(grid, [Point { x: 13, y: 2 }])
  expect rare.saving(prices, 1) > common.saving(prices, 1) > 0
}

// Prices leave out the few hundred bytes that the coder spends on learning its odds.
test "a large map's price is within 3% of its packed size" {
  grid = samples.speckled_fields(600)
  size = packed.encode(grid).size
  expect (Prices(grid).of_whole(grid) / units_per_byte - size).abs() <= size * 3 / 100
}
