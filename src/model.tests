import ./samples { Blotches, drawn }

fn questions(around: Neighbors, class: Class) -> List<(Int, Bool)> {
  var asked = List<(Int, Bool)>()
  Model { highest_class: 6 }.describe(
    around,
    class,
    (context, is_yes) => asked.push((context, is_yes)),
  )
  asked
}

test "neighbors, inside the map and at its corner" {
  grid = drawn("1234 5678 9123")
  expect neighbors(grid, 2, 2) == Neighbors { w: 1, n: 7, ne: 8, nw: 6, ww: 9, nn: 3 }
  expect neighbors(grid, 3, 0) == Neighbors { w: 3, n: 0, ne: 0, nw: 0, ww: 2, nn: 0 }
}

test "a class is guessed once, and one that isn't guessed is spelled out" {
  around = Neighbors { w: 1, n: 1, ne: 2, nw: 2, ww: 1, nn: 1 }
  expect questions(around, 1).map(question => question.1) == [true]
  expect questions(around, 2).map(question => question.1) == [false, true]
  expect questions(around, 6).map(question => question.1) == [false, false, true, true, false]
}

test "sliding along the rows asks the same as looking up each cell" (blotches: Blotches) {
  grid = blotches.grid(7)
  var expected = List<(Int, Bool)>(), asked = List<(Int, Bool)>()
  for at, class in grid.cells {
    expected += questions(neighbors(grid, at % grid.width, at / grid.width), class)
  }

  Model { highest_class: 6 }.describe_grid(grid, (context, is_yes) => asked.push((context, is_yes)))
  expect asked == expected
}
