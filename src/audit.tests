import ./plain
import ./rules_file
import ./samples { Blotches, Farm, drawn }

const farm = """
  other 0 fallow
  crop 1 rice 25%
  crop 2 cotton 1
  warning 9 pest
  allow rice -> fallow
  allow fallow -> rice cotton
  """

// Audits the cells in two parts, as two cores would.
fn audit_of(original: [Class], shipped: [Class]) -> Audit {
  var first = Audit(), second = Audit()
  cut = original.size / 3
  first.compare(original[..cut], shipped[..cut])
  second.compare(original[cut..], shipped[cut..])
  first.join(second)
  first
}

fn areas_of(cells: [Class]) -> [Size; class_count] {
  plain.areas_of(grid.Grid { width: cells.size, height: 1, cells })
}

fn tally(original: [Class], shipped: [Class]) -> List<Tally> {
  require original.size == shipped.size, original.size > 0
  tested claim every class: Class {
    is_tally_of(result[class], class, original, shipped, original.size)
  }

  audit_of(original, shipped).tallies(areas_of(original))
}

fn is_acceptable(rules: Rules, original: [Class], shipped: [Class]) -> Bool {
  require original.size == shipped.size, original.size > 0
  tested claim result == obeys(rules, original, shipped)

  audit_of(original, shipped).is_acceptable(rules, areas_of(original))
}

// The claims above are checked on each call.
test "the audit accepts just the maps that obey the rules, and its tallies are exact" (
  blotches: Blotches,
  recipe: Farm,
  changes: List<(u8, u8)>,
) {
  (rules, original) = (recipe.rules(), blotches.grid(5).cells)
  var shipped = copy original
  for (at, class) in changes {
    shipped[Int(at) % shipped.size] = if class < 250 { class % 5 } else { class }
    _ = is_acceptable(rules, original, shipped)
  }

  _ = tally(original, shipped)
}

fn accepts(original: Str, shipped: Str) -> Bool {
  is_acceptable(rules_file.parse(farm), drawn(original).cells, drawn(shipped).cells)
}

test "a warning can't be added, removed or moved" {
  expect accepts("090", "090")
  expect not accepts("090", each("990", "000", "009"))
}

test "a warning is safe even from a table that allows changing it" {
  var careless = rules_file.parse(farm)
  if edit careless.classes[9] is some(pest) { pest.may_become.push(0) }
  expect not is_acceptable(careless, [9, 0], [0, 0])
}

test "two permitted changes don't make a third" {
  expect accepts("11112", "11102")
  expect not accepts("11112", "11122")
}

test "a crop may drift to its limit, either way, and no further" {
  expect accepts("111100", each("111000", "111110", "001111", "111120"))
  expect not accepts("111100", each("110000", "111111", "111122"))
  expect not accepts("1110", "1100")  // A quarter of three cells is less than one.
}

test "a tally counts losses and gains apart" {
  tallies = tally(drawn("111100").cells, drawn("001110").cells)
  expect tallies[1] == Tally { before: 4, after: 3, lost: 2, gained: 1 }
}
