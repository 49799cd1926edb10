import ./readback
import ./reference/packed as reference
import ./samples { Edited }

fn packing_of(version: Version) -> Packing {
  :fits(packing) = pack(version, Int.max_value()) else panic("there's no budget")
  packing
}

fn Packing.reads_back(self, version: Version) -> Bool {
  if readback.audit_file(self, version) is none { return false }
  expect packed.decode(@file) == version.original.whole()
  true
}

test "a map of many bands is packed as the reference does, and reads back by sections" {
  whole = samples.district(50, each(3, 32, 75), 14, 1)
  unchanged = Edited(whole, 2)
  version = unchanged.latest()
  packing = packing_of(version)
  expect packing.file == reference.encode(whole)
  expect packing.reads_back(version)
}

test "a wrong bookmark, or the file of another map, doesn't read back" {
  unchanged = Edited(samples.district(50, 12, 14, 1), 4)
  version = unchanged.latest()
  var packing = packing_of(version)
  match each(0..9) {
    0 => packing.bookmarks[2].learned[0].1 += 1
    1 => packing.bookmarks[2].position.interval.span -= 1
    2 => packing.file = encode(samples.district(50, 12, 14, 2))
    3 => packing.file = encode(samples.district(50, 13, 14, 1))
    4 => packing.file =
      encode(Grid { width: 25, height: 24, cells: version.original.whole().cells })
    5 => packing.bookmarks.swap(1, 2)
    6 => packing.bookmarks[2].band += 1
    7 => packing.bookmarks.clear()
    else => packing.file = encode(samples.district(50, 11, 14, 1))
  }

  expect not packing.reads_back(version)
}

test "a file that's over the budget is still measured exactly" {
  unchanged = Edited(samples.district(50, 12, 14, 1), 4)
  version = unchanged.latest()
  size = packing_of(version).file.size
  expect pack(version, each(0, size / 2, size - 1)) == :over(size)
  expect pack(version, size) is :fits(_)
}

// With class 9, the later version loses its highest class, and so has another header.
test "repacking from a bookmark gives the same as starting again" {
  var whole = samples.speckled_fields(12)
  (point, class) = (grid.Point { x: 5, y: each(0..12) }, u8(each(4, 9)))
  whole.cells[whole.index(point)] = class
  edited = Edited(whole, 2, [(point, 0)])
  (earlier, later) = (edited.after(0), edited.after(1))

  band = later.history.first_changed_band(0, 1)
  expect band == point.y / 2
  expect packing_of(later).repack(band, earlier, 999) == pack(earlier, 999)
}
