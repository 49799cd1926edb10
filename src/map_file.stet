// Reads a PGM file into bands.
import io
import system
import ./bands { BandedMap }
import ./grid { band_height }
import ./pgm { Header }

const bands_per_read = 16

// A binary file of just the right size is never in memory all at once.
pub fn read(path: Path) -> BandedMap fails io.Error | pgm.Invalid {
  // No file can crash it, short of running out of memory.
  claim never panics
  claim never uses files except [files.read]
  claim before io.Reader.read_all(input, _) { input.position() == 0 }

  // In pieces or whole, the map is the one that the parser makes of the whole file.
  claim every contents: List<u8> {
    if succeeds and holds(path.display(), contents) { is_map_in(contents, result) }
  }

  // It only refuses a file that the parser would.
  claim every contents: List<u8> {
    if fails pgm.Invalid and holds(path.display(), contents) { pgm.parse(contents) fails }
  }

  var input = io.reader(path)
  _ = input.fill(4096)
  header = pgm.parse_header(input.buffered()) catch _ { return read_whole(input) }
  cell_count = input.size().map(size => size - header.size) else return read_whole(input)
  if not header.is_binary or header.width.checked_mul(header.height) != cell_count {
    return read_whole(input)
  }

  prove pgm.has_header(input.buffered(), header)
  prove every contents: List<u8> {
    if io.holds(path.display(), contents) { pgm.has_header(contents, header) }
  } by {
    prove input.buffered().is_prefix_of(contents)
    pgm.header_ignores_the_rest(input.buffered(), contents, header)
  }

  input.skip(header.size)
  read_cells(input, header)
}

pub spec fn is_map_in(contents: [u8], map: BandedMap) -> Bool {
  pgm.parse(contents) returns whole and whole.width == map.width and whole.cells == map.cells
}

// Whether every read of the file with this name has agreed with `contents`.
pub spec fn holds(name: Str, contents: [u8]) -> Bool {
  io.holds(name, contents)
    and every io.Reader.read_all(input, _) returned all { input.name != name or all == contents }
}

fn read_whole(take input: io.Reader) -> BandedMap {
  claim every contents: List<u8> {
    if succeeds and holds(input.name, contents) { is_map_in(contents, result) }
  }

  claim every contents: List<u8> {
    if fails pgm.Invalid and holds(input.name, contents) { pgm.parse(contents) fails }
  }

  BandedMap.of(pgm.parse(input.read_all()))
}

fn read_cells(take input: io.Reader, header: Header) -> BandedMap {
  proved require input.position() == header.size, input.end == system.no_limit
  proved require header.width * header.height <= 1 << 56
  claim if succeeds {
    result.width == header.width and result.height == header.height
  }

  claim if succeeds {
    every class in result.cells { class <= header.maximum }
  }

  claim every contents: List<u8> {
    if succeeds and io.holds(input.name, contents) {
      header.size <= contents.size and result.cells == contents[header.size..]
    }
  }

  claim every contents: List<u8> {
    if fails pgm.Invalid and io.holds(input.name, contents) and header.size <= contents.size {
      not header.suits(contents[header.size..])
    }
  }

  spec name = input.name
  var map = BandedMap(header.width, band_height(header.width))
  while map.height < header.height {
    invariant input.name == name and input.end == system.no_limit
    invariant input.position() == header.size + map.cells.size
    invariant map.width == header.width and map.height <= header.height
    invariant map.height == header.height or map.height % map.band_height == 0
    invariant every contents: List<u8> {
      if io.holds(name, contents) and map.height > 0 {
        input.position() <= contents.size and map.cells == contents[header.size..input.position()]
      }
    }

    size = min(bands_per_read * map.band_height, header.height - map.height) * map.width
    if input.fill(size) < size { fail pgm.Invalid.cut_short }
    map.add_rows(input.buffered()[..size])
    input.skip(size)
  }

  if input.fill(1) > 0 { fail pgm.Invalid.too_long }
  if map.highest_class() > header.maximum { fail pgm.Invalid.above_maximum }
  map
}
