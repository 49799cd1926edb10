import ./samples { Edited, drawn, rules_of }

fn tally_of(zones: Str, before: Str, after: Str) -> ZoneTallies {
  (original, shipped) = (drawn(before), drawn(after))
  changes = List.filled_by(shipped.cells.size, at => (shipped.point(at), shipped.cells[at]))
  edited = Edited(original, 2, changes)
  tally(Zones(drawn(zones).cells), edited.latest())
}

test "a zone's tallies add up over its parts, in any band" {
  tallies = tally_of("30 11 03 33", "11 11 11 22", "21 12 22 12")
  expect tallies[3][1] == Tally { before: 2, after: 1, lost: 2, gained: 1 }
  expect tallies[1][2] == Tally { before: 0, after: 1, lost: 0, gained: 1 }
  expect tallies[2][1] == Tally {}
}

fn accepts(zones: Str, before: Str, after: Str) -> Bool {
  farm = rules_of("other 0 fallow; crop 1 rice 0 zone 25%; crop 2 cotton 1")
  is_acceptable(farm, tally_of(zones, before, after))
}

test "a crop may drift to its limit in each zone, and no further" {
  (zones, before) = ("111111 222222", "111100 111000")
  expect accepts(zones, before, each("111000 111000", "111110 000111", "111120 111200"))
  expect not accepts(zones, before, each("110000 111000", "111110 110000", "111100 111220"))
}

test "cells in no zone have no drift of their own" { expect accepts("0001", "1111", "0001") }
