import system { FakeDisk }
import ./grid { Grid }

fn read_back(contents: [u8]) -> Grid {
  var disk = FakeDisk.new()
  disk.files["map"] = contents
  with Fs, Disk, FileInfo, FileControl = edit disk { read("map").whole() }
}

// A piece has 16 bands, and at this width a band has two rows.
test "a map that ends just before, at or after the end of a piece is read whole" {
  (width, height) = (32_768, each(31, 32, 33))
  whole = Grid { width, height, cells: List.filled_by(width * height, at => u8(at / 1001 % 19)) }
  expect read_back(pgm.format(whole)) == whole
}

test "the first read may end anywhere in the header" {
  for size in 4075..4097 {
    file = concat(["P5 {"#".repeat(size)}\n10 10 255\n", List.filled(100, u8('7'))])
    expect read_back(file) == Grid { width: 10, height: 10, cells: List.filled(100, '7') }
  }
}

type Few = Int where 0 <= it <= 3

test "any binary file gives the parser's map, or its reason" (
  width: Few,
  height: Few,
  maximum: u8,
  fill: u8,
  last: u8,
) {
  cells = List.filled(max(width * height - each(0..3), 0), fill) + [last]
  file = concat(["P5 {width} {height} {maximum}\n", cells])
  expected = pgm.parse(file) catch reason {
    _ = read_back(file) catch pgm.Invalid(given) {
      expect given == reason
      return
    }

    panic("the file should have been refused")
  }

  expect read_back(file) == expected
}
