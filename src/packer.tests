import ./reference/packed as reference
import ./samples

fn Packing.reads_back(self, version: Version) -> Bool {
  var cells = List<Class>()
  for section in 0..@section_count() {
    @unpack_section(section, version, (_, band) => cells.extend(band)) catch _ { return false }
  }

  expect cells == packed.decode(@file).cells
  true
}

test "a map of many bands is packed as the reference does, and reads back by sections" {
  whole = samples.district(50, each(3, 32, 75), 14, 1)
  original = BandedMap.of(whole, 2)
  history = History(original)
  version = Version { original, history, merge_count: 0 }
  packing = pack(version)
  expect packing.file == reference.encode(whole)
  expect packing.reads_back(version)
}

test "a wrong bookmark, or the file of another map, doesn't read back" {
  original = BandedMap.of(samples.district(50, 12, 14, 1), 4)
  history = History(original)
  version = Version { original, history, merge_count: 0 }
  var packing = pack(version)
  match each(0..4) {
    0 => packing.bookmarks[2].learned[0].1 += 1
    1 => packing.bookmarks[2].position.interval.span -= 1
    2 => packing.file = encode(samples.district(50, 12, 14, 2))
    else => packing.file = encode(samples.district(50, 11, 14, 1))
  }

  expect not packing.reads_back(version)
}
