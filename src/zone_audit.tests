import ./bands { BandedMap }
import ./history { History }
import ./rules_file
import ./samples { drawn }

fn tally_of(zones: Str, before: Str, after: Str) -> ZoneTallies {
  whole = drawn(before)
  original = BandedMap.of(whole, 2)
  var history = History(original)
  for at, to in drawn(after).cells {
    history.change(whole.point(at), to)
    history.end_merge(whole.cells[at], to, 1, 0)
  }

  history.file_recent()
  tally(Zones(drawn(zones).cells), Version { original, history, merge_count: whole.cells.size })
}

test "a zone's tallies add up over its parts, in any band" {
  tallies = tally_of("30 11 03 33", "11 11 11 22", "21 12 22 12")
  expect tallies[3][1] == Tally { before: 2, after: 1, lost: 2, gained: 1 }
  expect tallies[1][2] == Tally { before: 0, after: 1, lost: 0, gained: 1 }
  expect tallies[2][1] == Tally {}
}

fn accepts(zones: Str, before: Str, after: Str) -> Bool {
  farm = rules_file.parse("other 0 fallow\ncrop 1 rice 0 zone 25%\ncrop 2 cotton 1")
  is_acceptable(farm, tally_of(zones, before, after))
}

test "a crop may drift to its limit in each zone, and no further" {
  (zones, before) = ("111111 222222", "111100 111000")
  expect accepts(zones, before, each("111000 111000", "111110 000111", "111120 111200"))
  expect not accepts(zones, before, each("110000 111000", "111110 110000", "111100 111220"))
}

test "cells in no zone have no drift of their own" { expect accepts("0001", "1111", "0001") }
