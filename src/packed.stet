// The file that's sent to a phone. Packing loses nothing.
//
//   4 bytes   "CRP1"
//   varint    the width (LEB128)
//   varint    the height
//   1 byte    the highest class
//   the rest  the answers to model.stet's questions about each cell, coded by range_coder.stet
//   4 bytes   the CRC-32 of all that, highest byte first
import crc
import cursor
import leb128
import ./grid { Class, Grid, band_height }
import ./model { Model }
import ./odds { Odds, SavedOdds }
import ./range_coder { Decoder, OutOfInput, Position }
import ./rows { ClassTooHigh, Rows }

const signature = "CRP1"
const checksum_size = 4

pub table Invalid | message: Str {
  not_packed      | "it isn't a packed crop map"
  damaged         | "it's damaged or cut short"
  malformed       | "its checksum is right, but its contents don't make a map"
}

pub fn header(width: Size, height: Size, cell_model: Model) -> List<u8> {
  var file = copy signature.bytes
  leb128.put(edit file, u64(width))
  leb128.put(edit file, u64(height))
  file.push(cell_model.highest_class)
  file
}

pub fn with_checksum(take file: List<u8>) -> List<u8> {
  checksum = crc.crc32(0, file)
  file.put_be32(checksum)
  file
}

// Unpacks a file a band at a time.
pub type Unpacker {
  pub readonly width: Size,
  pub readonly height: Size,
  pub readonly rows_left: Size,
  window: Rows,
  pub readonly decoder: Decoder,
  pub readonly learned: List<Odds>,
}

pub fn Unpacker.new(file: [u8]) -> Unpacker fails Invalid {
  // Nothing is unpacked unless the file ends with the checksum of all the rest.
  claim if succeeds {
    file.size >= 4 and file.be32(file.size - 4) == crc.crc32(0, file[..file.size - 4])
  }

  if not file.starts_with(signature) { fail :not_packed }
  end = file.size - checksum_size
  if end < signature.size or file.be32(end) != crc.crc32(0, file[..end]) { fail :damaged }

  open_checked(file[..end]) catch _ { fail :malformed }
}

fn open_checked(file: [u8]) -> Unpacker fails Invalid | cursor.Error | OutOfInput {
  var reader = cursor.new(file[signature.size..])
  width = reader.varint_size()
  height = reader.varint_size()
  cell_model = Model { highest_class: reader.u8() }

  // Each cell takes an answer, so a header can't ask for memory that the file could never fill.
  size = width.checked_mul(height) else fail Invalid.malformed
  if size == 0 or size / range_coder.max_answers_per_byte > reader.remaining() {
    fail Invalid.malformed
  }

  Unpacker {
    width,
    height,
    rows_left: height,
    decoder: Decoder(file, Position { size: file.size - reader.remaining() }),
    window: Rows(cell_model, width),
    learned: odds.even_table(cell_model.context_count()),
  }
}

// Has a new unpacker start at row y, with the rows above it and the state that it would have there.
pub fn Unpacker.jump(edit self, y: Size, above: [Class], position: Position, saved: SavedOdds) {
  @rows_left = @height - y
  @window.resume(above)
  @decoder.jump(position)
  odds.restore(edit @learned, saved)
}

fn Unpacker.read_row(edit self) fails Invalid {
  claim @rows_left == old @rows_left - 1

  @rows_left -= 1
  @window.identify_next(edit @decoder, edit @learned) catch _ { fail :malformed }
  if @rows_left == 0 and not @decoder.is_at_end() { fail :malformed }
}

// Does the same to a copy, for claims.
fn Unpacker.after_row(self) -> (List<Class>, Unpacker)? {
  var next = copy self
  next.read_row() catch _ { return none }
  (copy next.window.last(), next)
}

// The cells that it has yet to unpack, or none if it will refuse the file.
pub spec fn Unpacker.remaining(self) -> List<Class>? {
  opaque

  decreases @rows_left
  claim if @rows_left == 0 { result == some([]) }

  if @rows_left == 0 { return some([]) }
  (row, next) = try @after_row()
  row + try next.remaining()
}

// Whether unpacking from `start` gives these cells, and then whatever `end` gives.
pub spec fn leads_to(start: List<Class>?, cells: [Class], end: List<Class>?) -> Bool {
  if end is some(rest) { start == some(cells + rest) } else { start is none }
}

// Replaces `cells` by the next `row_count` rows, or as many as are left. Returns false if none is.
pub fn Unpacker.next_band(edit self, row_count: Size, edit cells: List<Class>) -> Bool
    fails Invalid {
  require row_count > 0

  // However the rows are divided into bands, they're the same rows.
  claim if succeeds { leads_to((old self).remaining(), cells, @remaining()) }
  claim if fails { (old self).remaining() is none }
  claim if succeeds { result == (old @rows_left > 0) }
  claim @width == old @width and @height == old @height

  cells.clear()
  if @rows_left == 0 { return false }
  for _ in 0..min(row_count, @rows_left) {
    invariant leads_to((old self).remaining(), cells, @remaining())

    @add_row(edit cells)
  }

  true
}

fn Unpacker.add_row(edit self, edit cells: List<Class>) fails Invalid {
  claim if succeeds { cells == old cells + @window.last() }
  claim if succeeds {
    leads_to((old self).remaining(), @window.last(), @remaining())
  }

  claim if fails { (old self).remaining() is none }

  @read_row()
  cells.extend(@window.last())
}

// The width and the cells that a phone gets, by reading a file row by row from its start.
pub spec fn unpacked(file: [u8]) -> (Size, List<Class>)? {
  start = Unpacker(file) catch _ { return none }
  (start.width, try start.remaining())
}

pub fn decode(file: [u8]) -> Grid fails Invalid {
  claim if succeeds {
    unpacked(file) == some((result.width, result.cells))
  } else {
    unpacked(file) is none
  }

  var unpacker = Unpacker(file), cells = List<Class>(), band = List<Class>()
  spec start = unpacker
  while unpacker.next_band(band_height(unpacker.width), edit band) {
    invariant leads_to(start.remaining(), cells, unpacker.remaining())

    cells.extend(band)
  }

  Grid { width: unpacker.width, height: unpacker.height, cells }
}
