import ./appraiser { Appraiser }
import ./bands { BandedMap }
import ./grid { Grid, Point }
import ./merger { Merger }
import ./plain
import ./samples { Blotches, Edited, Farm, drawn, rules_of }

fn is_stuck(
  rules_text: Str,
  whole: Grid,
  changes: [(Point, Class)] = [],
  zones: [u8] = [],
) -> Bool {
  edited = Edited(whole, 2, changes)
  is_reached(rules_of(rules_text), Zones(zones), edited.latest())
}

const two = "other 1 a; other 2 b; allow b -> a"

// A field of class 1, with these cells in class 2.
fn field(width: Size, height: Size, patch: [Int]) -> Grid {
  var cells = List.filled(width * height, u8(1))
  for at in patch { cells[at] = 2 }
  Grid { width, height, cells }
}

test "a lone speck is found at the edges of the map, of a vector and of a window" {
  at = each(0, 1, 15, 16, 18) * 130 + each(0, 1, 64, 65, 128, 129)
  expect not is_stuck(two, field(130, 19, [at]))
}

test "the tallest speck is found across windows, and a patch that's one larger isn't" {
  (size, top) = (each(8, 255), each(0, 15, 255))
  column = List.filled_by(size + 1, k => (top + k) * 3 + 1)
  expect not is_stuck("{two}; speck {size}", field(3, 520, column[..size]))
  expect is_stuck("{two}; speck {size}", field(3, 520, column))
}

test "the end of a row isn't beside the start of the next" {
  expect not is_stuck("{two}; speck 1", drawn("112 211"))
  expect is_stuck("{two}; warning 9 pest", drawn(each("992 199", "991 299")))
}

test "a merge needs room in both crops' drifts" {
  (a, b) = (each(1, 2), each(1, 2))
  farm = "crop 1 a {a}; crop 2 b {b}; allow b -> a"
  expect is_stuck(farm, drawn("1221")) == (min(a, b) < 2)
}

test "a merge has to be permitted from each cell's original class" {
  farm = "{two}; other 3 c; allow c -> b"
  changes = [(Point { x: 0, y: 0 }, u8(2))]
  expect is_stuck(farm, drawn("321"), changes)
  expect not is_stuck("{farm}; allow c -> a", drawn("321"), changes)
}

test "a map that has already broken a rule isn't a dead end" {
  expect is_stuck("{two}; warning 9 pest", drawn("191"))
  expect not is_stuck("{two}; warning 9 pest", drawn("191"), [(Point { x: 1, y: 0 }, 1)])
}

test "a merge needs room in each zone for its cells there" {
  farm = "crop 1 a 9 zone {each("1; other 2 b", "9; crop 2 b 9 zone 1")}; allow b -> a"
  expect is_stuck(farm, drawn("1222"), zones: drawn(each("1111", "0122", "0101")).cells)
  expect not is_stuck(farm, drawn("1222"), zones: drawn(each("1123", "0000", "1001")).cells)
}

test "a map that has already broken a zone's drift isn't a dead end" {
  (farm, changes) = ("other 1 a; crop 2 b 1 zone 0; allow b -> a", [(Point { x: 1, y: 0 }, u8(1))])
  expect is_stuck(farm, drawn("121"), changes, [1, 0, 1])
  expect not is_stuck(farm, drawn("121"), changes, [1, 1, 1])
}

test "a dead end is found just when a search of all merges finds none" (
  blotches: Blotches,
  recipe: Farm,
) {
  set_time_limit(120s)
  (farm, whole) = (recipe.rules(), blotches.grid(5))
  original = BandedMap.of(whole, 2)
  zones = Zones(samples.zoning(whole, each(0, 3), recipe.seed))
  var merger = Merger(farm, zones, original, Appraiser(farm, original))
  loop {
    merger.file_history()
    merge_count = merger.history.merge_count()
    expect is_reached(farm, zones, Version { original, history: merger.history, merge_count })
      == plain.permitted_merges(farm, zones.cells, whole, plain.grid_of(merger.map)).is_empty()
    if not merger.merge_next() { break }
  }
}
