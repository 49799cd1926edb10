// Reads and writes maps as PGM pictures, in which each gray level is a class.
must only panic explicitly

part proofs/pgm

import ./grid { Class, Grid }

pub table Invalid | message: Str {
  not_pgm         | "it isn't a PGM file, which begins with P2 or P5 and a blank"
  bad_number      | "it has something else where a number should be"
  no_cells        | "its width or height is 0"
  bad_maximum     | "its maximum value must be from 1 to 255"
  above_maximum   | "a cell is above the file's maximum value"
  cut_short       | "it's cut short"
  unended         | "it's cut short, or lacks its last line end"
  too_long        | "it has more cells than its width and height allow"
}

const digits = ascii_set("0123456789")
const line_ends = ascii_set("\r\n")

// `size` counts the bytes before the first cell.
pub data Header { is_binary: Bool, width: Size, height: Size, maximum: Class, size: Size }
  where width > 0, height > 0

pub spec fn Header.suits(self, cells: [Class]) -> Bool {
  cells.size == @width * @height and every cell in cells { cell <= @maximum }
}

pub fn parse_header(file: [u8]) -> Header fails Invalid {
  claim never panics
  claim terminates
  claim if succeeds { result.size <= file.size }

  is_binary = file.starts_with("P5")
  if not is_binary and not file.starts_with("P2") { fail :not_pgm }

  var at: Size = 2
  if skip_blanks(file, at) == at { fail :not_pgm }

  width = read_number(file, edit at)
  height = read_number(file, edit at)
  maximum = read_number(file, edit at)
  if width == 0 or height == 0 { fail :no_cells }
  if not (1 <= maximum <= 255) { fail :bad_maximum }

  // Just one blank ends the header, since the first cell may itself look like a blank or a comment.
  if is_binary {
    separator = file.get(at) else fail :cut_short
    if not separator.is_space() { fail :bad_number }
    at += 1
  }

  Header { is_binary, width, height, maximum: u8(maximum), size: at }
}

pub spec fn has_header(file: [u8], header: Header) -> Bool {
  parse_header(file) returns found and found == header
}

// If the start of a file has a header that's seen to end, the whole file has the same one.
pub proof fn header_ignores_the_rest(start: [u8], file: [u8], header: Header) {
  require start.is_prefix_of(file), header.is_binary or header.size < start.size
  require has_header(start, header)
  claim has_header(file, header)

  if number_at(start, 2) returns (_, a) {
    number_ignores_the_rest(start, file, 2)
    if number_at(start, a) returns (_, b) { number_ignores_the_rest(start, file, b) }
  }
}

// Reads the binary form (P5) or the text form (P2).
pub fn parse(file: [u8]) -> Grid fails Invalid {
  claim never panics
  claim terminates

  // A binary file's cells are the bytes after its header, and it's accepted if they suit that.
  claim if parse_header(file) returns header and header.is_binary {
    cells = file[header.size..]
    succeeds == header.suits(cells)
      and if succeeds { result.width == header.width and result.cells == cells }
  }

  // A text file's cells are the numbers that are seen to end.
  claim if succeeds and parse_header(file) returns header and not header.is_binary {
    result.width == header.width
      and result.height == header.height
      and result.cells == ended_numbers(file[header.size..], 0)
  }

  Header { is_binary, width, height, maximum, size } = parse_header(file)
  cells = if is_binary { copy file[size..] } else { text_cells(file[size..]) }
  cell_count = width.checked_mul(height) else fail :cut_short
  if cells.size < cell_count { fail :cut_short }
  if cells.size > cell_count { fail :too_long }
  if cells.any(cell => cell > maximum) { fail :above_maximum }
  Grid { width, height, cells }
}

// Wherever a map's file is cut, what's left is refused or is the same map.
pub proof fn cut_file_is_never_misread(start: [u8], file: [u8]) {
  require start.is_prefix_of(file)
  claim if parse(start) returns cut and parse(file) returns whole { cut == whole }

  if parse(start) returns _ and parse_header(start) returns header {
    header_ignores_the_rest(start, file, header)
    numbers_ignore_the_rest(start[header.size..], file[header.size..], 0)
  }
}

// Writes the binary form.
pub fn format(grid: Grid) -> List<u8> {
  concat([format_header(grid.width, grid.height), grid.cells])
}

pub fn format_header(width: Size, height: Size) -> Text { "P5\n{width} {height}\n255\n" }

fn text_cells(text: [u8]) -> List<Class> fails Invalid {
  claim if succeeds { result == ended_numbers(text, 0) }

  var cells = List<Class>(), at = skip_blanks(text, 0)
  while at < text.size {
    invariant cells + ended_numbers(text, at) == ended_numbers(text, 0)

    cells.push(u8.of(read_number(text, edit at)) else fail :above_maximum)

    // The file can't show whether a number at its very end is whole.
    if at == text.size { fail :unended }
    at = skip_blanks(text, at)
  }

  cells
}

fn read_number(text: [u8], edit at: Size) -> Size fails Invalid {
  require at <= text.size
  claim at <= text.size
  claim succeeds == (number_at(text, old at) succeeds)
  claim if succeeds { number_at(text, old at) == (result, at) }

  start = skip_blanks(text, at)
  if start == text.size { fail :cut_short }
  at = text.skip(start, digits)
  number = text[start..at].parse_digits(10) else fail :bad_number
  Size.of(number) else fail :bad_number
}

// Returns where a run of white space and comments ends.
fn skip_blanks(text: [u8], start: Size) -> Size {
  require start <= text.size
  claim start <= result <= text.size
  claim result == blanks_end(text, start, false)

  var is_in_comment = false
  for at in start..text.size {
    is_in_comment = text[at] == '#' or (is_in_comment and not line_ends.has(text[at]))
    if not is_in_comment and not text[at].is_space() { return at }
  }

  text.size
}
