import ./grid { Grid }
import ./reference/model as reference
import ./samples { Blotches, drawn }

// Returns the context and the answer of each question about the map.
fn questions(whole: Grid) -> List<(Int, Bool)> {
  var window = Rows(Model { highest_class: 6 }, whole.width), answers = Answers {}
  window.describe(whole.cells, edit answers)
  answers.items[..answers.size].map(answer => (Int(max(answer, ~answer)), answer >= 0))
}

test "neighbors, inside the map and at its corner" {
  whole = drawn("1234 5678 9123")
  expect reference.neighbors(whole, 2, 2)
    == reference.Neighbors { w: 1, n: 7, ne: 8, nw: 6, ww: 9, nn: 3 }
  expect reference.neighbors(whole, 3, 0)
    == reference.Neighbors { w: 3, n: 0, ne: 0, nw: 0, ww: 2, nn: 0 }
}

// The last cell has 1 to its west and north, 2 to its northwest, and the map's edge to its east.
fn last_answers(class: Int) -> List<Bool> {
  earlier = questions(drawn("21 11")).size - 1
  questions(drawn("21 1{class}"))[earlier..].map(question => question.1)
}

test "a class is guessed once, and one that isn't guessed is spelled out" {
  expect last_answers(1) == [true]
  expect last_answers(0) == [false, true]
  expect last_answers(2) == [false, false, true]
  expect last_answers(6) == [false, false, false, true, true, false]
}

// The reference puts a guess's turn below its pattern, and not above.
fn renumbered(context: Int) -> Int {
  rest = context % 1280
  if rest >= 1024 { context } else { context - rest + rest % 4 * 256 + rest / 4 }
}

test "whole rows ask the same as looking up each cell" (blotches: Blotches) {
  whole = blotches.grid(7)
  var expected = List<(Int, Bool)>()
  for at, class in whole.cells {
    around = reference.neighbors(whole, at % whole.width, at / whole.width)
    reference.Model { highest_class: 6 }.describe(around, class, (context, is_yes) => {
      expected.push((renumbered(context), is_yes))
    })
  }

  expect questions(whole) == expected
}
