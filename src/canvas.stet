// The map that merges are painted on. Any block of it can be read, even one that's partly off it.
import ./bands { BandedMap }
import ./blocks { Block, Shape }
import ./grid { Class, Point, class_count }

// A class's place among those that the map has. Class 0 is always code 0, as is all that's off the
// map.
pub type Code = u8

pub data Palette { classes: List<Class>, codes: [Code; class_count] }

pub fn Palette.new(map: BandedMap) -> Palette {
  var classes = List<Class>(), codes = [u8(0); class_count]
  for class, area in map.areas {
    if area == 0 and class != 0 { continue }
    codes[class] = u8(classes.size)
    classes.push(u8(class))
  }

  Palette { classes, codes }
}

// There are this many cells of code 0 on every side.
const margin = 8

type Bit = Int where 0 <= it <= 1

pub type Canvas {
  pub readonly width: Size,
  pub readonly height: Size,
  pub readonly palette: Palette,
  // With up to 16 codes, this is 1, and two rows share their bytes. The upper has the low halves.
  pairing: Bit,
  stride: Size,
  bytes: List<u8>,
} where width > 0

pub fn Canvas.new(map: BandedMap) -> Canvas {
  palette = Palette(map)
  pairing = Int(palette.classes.size <= 16)
  stride = map.width + margin
  var bytes = List.filled((((map.height + 2 * margin) >> pairing) + 1) * stride + 64, u8(0))

  start = (margin >> pairing) * stride + margin
  end = start + ((map.height + pairing) >> pairing) * stride
  band_bytes = (map.band_height >> pairing) * stride
  bytes[start..end].parallel_chunks(band_bytes, (at, edit band) => {
    var codes = List<Code>()
    map.read_band_as(at / band_bytes, palette.codes, edit codes)
    for y in 0..codes.size / map.width {
      edit row = band.chunk(y >> pairing, stride)[..map.width]
      add_row(codes.chunk(y, map.width), y & pairing == 1, edit row)
    }
  })

  Canvas { width: map.width, height: map.height, palette, pairing, stride, bytes }
}

simd fn add_row(codes: [Code], is_high: Bool, edit bytes: [u8]) {
  require codes.size == bytes.size

  if is_high {
    for x in 0..codes.size { bytes[x] |= (codes[x] & 0xf) << 4 }
  } else {
    bytes.copy_from(codes)
  }
}

pub inline fn Canvas.index(self, point: Point) -> Size { point.y * @width + point.x }

pub inline fn Canvas.point(self, index: Size) -> Point {
  Point { x: index % @width, y: index / @width }
}

inline fn Canvas.address(self, point: Point) -> Int {
  ((point.y + margin) >> @pairing) * @stride + point.x + margin
}

inline fn Canvas.shift(self, y: Int) -> Int { 4 * (y & @pairing) }

inline fn Canvas.code_mask(self) -> u8 { u8(0xff) >> (4 * @pairing) }

pub inline fn Canvas.code_at(self, point: Point) -> Code {
  (@bytes[@address(point)] >> @shift(point.y)) & @code_mask()
}

pub inline fn Canvas.change(edit self, point: Point, from: Code, to: Code) {
  @bytes[@address(point)] ^= (from ^ to) << @shift(point.y)
}

// Returns rows of 8 cells, from this corner down. There's an even number of them.
pub inline fn Canvas.rows<size>(self, corner: Point) -> [u8; size] {
  mask = u64(@code_mask()) * 0x0101_0101_0101_0101
  (shift, next_shift) = (@shift(corner.y), @shift(corner.y + 1))
  two_down = (2 * @stride) >> @pairing
  one_down = @stride * Int(next_shift == 0)
  first: Size = @address(corner)

  var cells = [u8(0); size]
  for pair in 0..size / 16 {
    at = first + pair * two_down
    cells.store_le64(16 * pair, (@bytes.load_le64(at) >> shift) & mask)
    cells.store_le64(16 * pair + 8, (@bytes.load_le64(at + one_down) >> next_shift) & mask)
  }

  cells
}

pub inline fn Canvas.block(self, corner: Point) -> Block { @rows<64>(corner) }

// Returns 64 cells of a row. Those past its margin may be anything.
pub inline fn Canvas.line(self, start: Point) -> [Code; 64] {
  bytes = @bytes[@address(start)..][..64]
  mask = @code_mask()
  var cells = [u8(0); 64]
  if @shift(start.y) == 0 {
    for k in 0..64 { cells[k] = bytes[k] & mask }
  } else {
    for k in 0..64 { cells[k] = bytes[k] >> 4 }
  }

  cells
}

// Starts to fetch a block from memory, with the two rows above it.
pub inline fn Canvas.prefetch(self, corner: Point) {
  first = @address(Point { x: corner.x, y: corner.y - 2 })
  for row in 0..10 - 4 * @pairing {
    @bytes.prefetch(first + row * @stride - 2)
    @bytes.prefetch(first + row * @stride + blocks.side)
  }
}

// The part of a block that's on the map.
pub inline fn Canvas.inside(self, corner: Point) -> Shape {
  (right, bottom) = (@width - corner.x, @height - corner.y)
  if min(corner.x, corner.y) >= 0 and min(right, bottom) >= blocks.side { return u64.max_value() }
  blocks.rectangle(0 - corner.x, 0 - corner.y, right, bottom)
}

// Visits the cells that share a side with this one.
pub inline fn Canvas.each_beside(self, point: Point, visit: fn(Point)) {
  Point { x, y } = point
  if y > 0 { visit(Point { x, y: y - 1 }) }
  if x > 0 { visit(Point { x: x - 1, y }) }
  if x + 1 < @width { visit(Point { x: x + 1, y }) }
  if y + 1 < @height { visit(Point { x, y: y + 1 }) }
}
