import ./bands { BandedMap }
import ./rules_file
import ./samples { drawn }

test "a speck may only become what every class that it has had may" {
  classes = "other 0 a\nother 1 b\nother 2 c\nother 3 d\nother 4 e"
  farm = rules_file.parse("{classes}\nallow a -> b c d\nallow b -> c d e\nallow c -> b e")
  var map = Canvas(BandedMap.of(drawn("01234")))
  var permissions = Permissions(farm, map.palette)
  cells = List.filled_by(3, x => Point { x, y: 0 })
  codes: List<Code> = [0, 1, 2, 3, 4]

  map.change(cells[0], 0, 1)
  permissions.absorb(map, cells[..2], 0)
  expect codes.filter(code => permissions.of_speck(1, first: 0).has(code)) == [1, 2, 3]

  // Its new class counts even if the merge isn't noted, as when a speck outgrows the sweep.
  for point in cells[..2] { map.change(point, 1, 2) }
  if each(true, false) { permissions.absorb(map, cells, 1) }
  expect codes.filter(code => permissions.of_speck(2, first: 0).has(code)) == [1, 2]
}
