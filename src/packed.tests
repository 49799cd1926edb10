import codec
import ./packer { encode }
import ./plain
import ./reference/packed as reference
import ./samples { Blotches, drawn }

const village = "111122 119122 133322 333302"

test "unpacking undoes packing" (blotches: Blotches, highest: u8) {
  grid = blotches.grid(Int(highest) + 1)
  expect decode(encode(grid)) == grid
}

test "the file is the reference's" (blotches: Blotches, highest: u8) {
  grid = blotches.grid(Int(highest) + 1)
  expect encode(grid) == reference.encode(grid)
}

test "rows that end near the end of a vector or a part are packed as the reference does" {
  grid = samples.district(each(63, 64, 65, 1023, 1024, 1025, 2100), 9, each(3, 14, 256), 1)
  file = encode(grid)
  expect file == reference.encode(grid)
  expect decode(file) == grid
}

// Phones keep their decoders, so a change to these bytes needs a new signature.
test "the format stays the same" {
  file = encode(drawn(village))
  expect codec.hex(file) == "43525031060409f1a7050da756e233f75c002d63ec80"
  expect decode(file) == drawn(village)
}

test "a map of one class takes almost nothing, and is still accepted" {
  grid = Grid { width: 1000, height: 1000, cells: List.filled(1_000_000, u8(each(0, 255))) }
  file = encode(grid)
  expect file.size < 50
  expect decode(file) == grid
}

test "a file that's cut anywhere, or has any bit flipped, is refused" {
  file = encode(drawn(village))
  for at in 0..file.size {
    expected: Invalid = if at < signature.size { :not_packed } else { :damaged }
    expect refusal(file[..at]) == expected
    for bit in 0..8 {
      var flipped = copy file
      flipped[at] ^= u8(1) << bit
      expect refusal(flipped) == expected
    }
  }
}

fn refusal(file: [u8]) -> Invalid? {
  _ = decode(file) catch reason { return reason }
  none
}

fn forged(body: [u8]) -> List<u8> { with_checksum(concat([signature, body])) }

test "a right checksum doesn't excuse impossible contents" {
  expect decode(forged([1, 1, 0, 0, 0, 0, 0])).cells == [0]
  expect decode(forged([])) fails :malformed
  expect decode(forged([0, 1, 0, 0, 0, 0, 0])) fails :malformed     // It has no cells.
  expect decode(forged([1, 1, 0, 0, 0, 0, 0, 0])) fails :malformed  // A byte is left over.
  expect decode(forged([1, 1, 2, 0x80, 0, 0, 0])) fails :malformed  // The cell is class 3.
  expect decode(forged([255, 255, 255, 255, 255, 127, 1, 0, 0, 0, 0, 0])) fails :malformed
}

test "forged answers give a map of the stated classes, or are refused" (
  width: samples.Side,
  highest: u8,
  answers: List<u8>,
) {
  file = forged([u8(width), 2, highest] + answers)
  grid = decode(file) catch :malformed {
    expect reference.decode(file) fails :malformed
    return
  }

  expect grid.width == width and plain.highest_class(grid) <= highest
  expect grid == reference.decode(file)
}
