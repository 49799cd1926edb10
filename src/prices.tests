import ./grid { Class, Grid }
import ./packer
import ./plain
import ./reference/prices as reference
import ./samples { Blotches, drawn }

data Priced { map: Canvas, prices: Prices }

fn Priced.new(whole: Grid) -> Priced {
  banded = BandedMap.of(whole, 4)
  map = Canvas(banded)
  Priced { prices: Prices(banded, map.palette), map }
}

fn Priced.saving(self, speck: [Point], class: Class) -> Int {
  @prices.trial(@map, speck).saving(@prices, @map.palette.codes[class])
}

fn Prices.of_whole(self, map: Canvas) -> Int {
  var total = 0
  for y in 0..map.height by blocks.side {
    for x in 0..map.width by blocks.side {
      total += @total(Scene(map, Point { x, y }), map.inside(Point { x, y }))
    }
  }

  total
}

test "a saving is the fall in the whole map's price" (blotches: Blotches) {
  whole = blotches.grid(4)
  priced = Priced(whole)
  before = priced.prices.of_whole(priced.map)
  for patch in plain.patches(whole) {
    speck = patch.map(at => whole.point(at))
    var changed = copy priced.map
    for code, class in priced.map.palette.classes {
      for point in speck { changed.change(point, changed.code_at(point), u8(code)) }
      expect priced.saving(speck, class) == before - priced.prices.of_whole(changed)
    }
  }
}

test "a saving is the reference's, whatever the classes' numbers" (
  blotches: Blotches,
  highest: u8,
) {
  whole = blotches.grid(Int(highest) + 1)
  (priced, expected) = (Priced(whole), reference.Prices(whole))
  for patch in plain.patches(whole) {
    speck = patch.map(at => whole.point(at))
    var trial = expected.trial(whole, speck)
    expect priced.saving(speck, whole.cells[0]) == trial.saving(expected, whole.cells[0])
  }
}

test "a speck's covers are its dependents" {
  for k, (right, below) in dependents {
    expect covers_of(blocks.only(9))[k] == blocks.only(9 + right + blocks.side * below)
  }
}

test "a rare kind of speck saves more than a common one" {
  priced = Priced(
    drawn("1111111111111111 1111111111111111 1121112111211311 1111111111111111 1111111111111111")
  )
  expect priced.saving([Point { x: 13, y: 2 }], 1) > priced.saving([Point { x: 6, y: 2 }], 1) > 0
}

// Prices leave out the few hundred bytes that the coder spends on learning its odds.
test "a large map's price is within 3% of its packed size" {
  whole = samples.speckled_fields(600)
  size = packer.encode(whole).size
  Priced { map, prices } = Priced(whole)
  expect prices.whole_map == prices.of_whole(map)
  expect (prices.of_whole(map) / units_per_byte - size).abs() <= size * 3 / 100
}
