import ./plain
import ./samples { Blotches, Side, drawn }

fn indexes(grid: Grid, speck: [Point]) -> List<Int> {
  speck.map(point => grid.index(point)).sorted()
}

fn all_specks(edit finder: Finder, grid: Grid) -> List<List<Int>> {
  var found = List<List<Int>>()
  finder.each_speck(grid, speck => found.push(indexes(grid, speck)))
  found
}

test "cells aren't joined by a corner, or around the map's edge" {
  grid = drawn("0001 1000 0110")
  var finder = Finder(grid, 2)
  expect all_specks(edit finder, grid) == [[3], [4], [8], [9, 10]]
}

test "the specks are the small patches, by either way of finding them" (
  blotches: Blotches,
  max_size: Side,
) {
  grid = blotches.grid(3)
  expected = plain.patches(grid).filter(patch => patch.size <= max_size)
  var finder = Finder(grid, u8(max_size))

  // The second time starts with the marks that the first one left.
  for _ in 0..2 {
    var found = List<List<Int>>()
    seeds = List.filled_by(grid.cells.size, at => grid.point(at))
    finder.each_speck_at(grid, seeds, speck => found.push(indexes(grid, speck)))
    expect found == expected
    expect all_specks(edit finder, grid) == expected
  }
}
