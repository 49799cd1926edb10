// The file that's sent to a phone. Packing loses nothing.
//
//   4 bytes   "CRP1"
//   varint    the width (LEB128)
//   varint    the height
//   1 byte    the highest class
//   the rest  the answers to model.stet's questions about each cell, coded by range_coder.stet
//   4 bytes   the CRC-32 of all that, highest byte first
import crc
import cursor
import leb128
import ../grid { Class, Grid }
import ./model { Model }
import ../plain
import ./range_coder { Decoder, Encoder, Odds, OutOfInput }

const signature = "CRP1"
const checksum_size = 4

pub table Invalid | message: Str {
  not_packed      | "it isn't a packed crop map"
  damaged         | "it's damaged or cut short"
  malformed       | "its checksum is right, but its contents don't make a map"
}

pub fn encode(grid: Grid) -> List<u8> {
  cell_model = Model { highest_class: plain.highest_class(grid) }
  var encoder = Encoder(), odds = List.filled(cell_model.context_count(), Odds.even())
  cell_model.describe_grid(grid, (context, is_yes) => encoder.put(edit odds[context], is_yes))

  var file = copy signature.bytes
  leb128.put(edit file, u64(grid.width))
  leb128.put(edit file, u64(grid.height))
  file.push(cell_model.highest_class)
  file.append(encoder.finish())
  with_checksum(file)
}

fn with_checksum(take file: List<u8>) -> List<u8> {
  checksum = crc.crc32(0, file)
  file.put_be32(checksum)
  file
}

pub fn decode(file: [u8]) -> Grid fails Invalid {
  if not file.starts_with(signature) { fail :not_packed }
  end = file.size - checksum_size
  if end < signature.size or file.be32(end) != crc.crc32(0, file[..end]) { fail :damaged }

  decode_body(file[signature.size..end]) catch _ { fail :malformed }
}

fn decode_body(body: [u8]) -> Grid fails Invalid | cursor.Error | OutOfInput {
  var reader = cursor.new(body)
  width = reader.varint_size()
  height = reader.varint_size()
  cell_model = Model { highest_class: reader.u8() }

  // Each cell takes an answer, so a header can't ask for memory that the file could never fill.
  size = width.checked_mul(height) else fail Invalid.malformed
  if size == 0 or size / range_coder.max_answers_per_byte > reader.remaining() {
    fail Invalid.malformed
  }

  var decoder = Decoder(reader.rest), odds = List.filled(cell_model.context_count(), Odds.even())
  blank_row = List.filled(width, u8(0))
  var cells = List<Class>(), row = List.filled(width, u8(0))
  for _ in 0..height {
    model.walk_row(cells, blank_row, (x, around) => {
      class = cell_model.identify(around, context => decoder.get(edit odds[context]))
      row[x] = class else fail Invalid.malformed
      row[x]
    })

    cells.extend(row)
  }

  if not decoder.is_at_end() { fail Invalid.malformed }
  Grid { width, height, cells }
}
