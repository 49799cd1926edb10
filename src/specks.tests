import ./bands { BandedMap }
import ./grid { Grid }
import ./plain
import ./samples { Blotches, Side, drawn }

fn indexes(grid: Grid, speck: [Point]) -> List<Int> {
  speck.map(point => grid.index(point)).sorted()
}

fn all_specks(whole: Grid, max_size: SpeckSize) -> List<List<Int>> {
  map = Canvas(BandedMap.of(whole))
  var found = List<List<Int>>(), tracer = Tracer(max_size), firsts = List<Size>()
  for y in 0..whole.height {
    above = whole.cells[..y * whole.width].last_items(whole.width)
    list_firsts(above, whole.cells.chunk(y, whole.width), edit firsts)
    for x in firsts {
      match glance(map, Point { x, y }, max_size) {
        :no_new_speck => {}
        :needs_tracing =>
          tracer.speck_from(map, Point { x, y }, speck => found.push(indexes(whole, speck)))
        :compact(speck) => {
          var cells = List<Point>()
          blocks.each_place(speck.shape, place => cells.push(blocks.point_at(speck.corner, place)))
          expect compact(cells) == speck
          found.push(indexes(whole, cells))
        }
      }
    }
  }

  found
}

test "cells aren't joined by a corner, or around the map's edge" {
  grid = drawn("0001 1000 0110")
  expect all_specks(grid, 2) == [[3], [4], [8], [9, 10]]
}

test "the specks are the small patches, by either way of finding them" (
  blotches: Blotches,
  max_size: Side,
) {
  grid = blotches.grid(3)
  expected = plain.patches(grid).filter(patch => patch.size <= max_size)
  expect all_specks(grid, u8(max_size)) == expected

  map = Canvas(BandedMap.of(grid))
  var tracer = Tracer(u8(max_size))
  for at in 0..grid.cells.size {
    var found = List<List<Int>>()
    seed = grid.point(at)
    tracer.each_speck_at(map, [seed, seed], speck => found.push(indexes(grid, speck)))
    expect found == expected.filter(patch => patch.has(at))
    expect found.is_empty() or not is_plainly_large(map, seed, u8(max_size))
  }
}
