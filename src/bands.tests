import ./plain
import ./samples { Blotches }

fn expect_read_back(whole: Grid, band_height: Size) {
  map = BandedMap.of(whole, band_height)
  expect map.whole() == whole
  expect map.areas == plain.areas_of(whole)
  expect highest_class(map.areas) == plain.highest_class(whole)
}

test "the bands read back as the map" (blotches: Blotches, highest: u8) {
  expect_read_back(blotches.grid(Int(highest) % 20 + 1), each(2, 8))
}

test "long runs read back, and so do palettes that are just full or too full" {
  expect_read_back(samples.district(each(64, 65, 300), 11, each(2, 15, 16, 256), 1), 8)
}
