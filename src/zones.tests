import ./samples { drawn }

test "a zone's areas add up over its parts, in any band" {
  areas = Zones(drawn("30 01 11 03 33").cells).areas(BandedMap.of(drawn("12 22 21 12 21"), 2))
  expect areas.map(in_zone => (in_zone[1], in_zone[2])) == [(1, 2), (1, 2), (0, 0), (2, 2)]
}
