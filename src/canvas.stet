// The map that merges are painted on. Any block of it can be read, even one that's partly off it.
import ./bands { BandedMap }
import ./blocks { Block, Shape }
import ./grid { Class, Point, class_count }

// A class's place among those that the map has. Class 0 is always code 0, as is all that's off the
// map.
pub type Code = u8

pub data Palette { classes: List<Class>, codes: [Code; class_count] }

pub fn Palette.new(map: BandedMap) -> Palette {
  var classes = List<Class>(), codes = [u8(0); class_count]
  for class, area in map.areas {
    if area == 0 and class != 0 { continue }
    codes[class] = u8(classes.size)
    classes.push(u8(class))
  }

  Palette { classes, codes }
}

// There are at least this many cells of code 0 on every side.
const margin = 8

// The map is filled in about this many cells at a time.
const batch_size = 1 << 20

type Bit = Int where 0 <= it <= 1

// The map is cut into columns of 8 cells across. Each has a word for each row, from the top down,
// so that a block is in just a few cache lines.
pub type Canvas {
  pub readonly width: Size,
  pub readonly height: Size,
  pub readonly palette: Palette,
  // With up to 16 codes, this is 1, and two columns share their words. The left one has the low
  // half of each byte.
  pairing: Bit,
  stride: Size,
  words: List<u64>,
} where width > 0, stride > 0

pub fn Canvas.new(map: BandedMap) -> Canvas {
  palette = Palette(map)
  pairing = Int(palette.classes.size <= 16)
  stride = (map.height + 2 * margin) | 8  // A power of two would crowd a few of the cache's sets.
  column_count = (margin + map.width) / 8 + 3
  var words = List.filled(((column_count >> pairing) + pairing) * stride, u64(0))

  batch_bands = min(batch_size.ceil_div(map.band_size()), map.band_count())
  var batch = List.filled(batch_bands, List<Code>())
  for first in 0..map.band_count() by batch_bands {
    batch.truncate(map.band_count() - first)
    batch.parallel_each((k, edit codes) => map.read_band_as(first + k, palette.codes, edit codes))
    words.parallel_chunks(stride, (start, edit column) => {
      x = ((start / stride) << pairing) * 8 - margin
      for k, codes in batch {
        edit rows = column[margin + (first + k) * map.band_height..][..codes.size / map.width]
        add_column(codes, map.width, x, 0, edit rows)
        if pairing == 1 { add_column(codes, map.width, x + 8, 4, edit rows) }
      }
    })
  }

  Canvas { width: map.width, height: map.height, palette, pairing, stride, words }
}

inline fn add_column(codes: [Code], width: Size, x: Int, shift: Int, edit rows: [u64]) {
  if x < 0 or x >= width { return }
  if x + 8 <= width {
    for y in 0..rows.size { rows[y] |= codes.load_le64(y * width + x) << shift }
  } else {
    for y in 0..rows.size {
      rows[y] |= codes.chunk(y, width)[x..].load_le64_padded() << shift
    }
  }
}

// After this, reading a cell panics.
pub fn Canvas.discard_cells(edit self) { @words = [] }

pub inline fn Canvas.index(self, point: Point) -> Size { point.y * @width + point.x }

// Returns the index of the cell that comes first in reading order.
pub inline fn Canvas.first_index(self, cells: [Point]) -> Size {
  var first = @index(cells[0])
  for point in cells[1..] { first = min(first, @index(point)) }
  first
}

pub inline fn Canvas.point(self, index: Size) -> Point {
  Point { x: index % @width, y: index / @width }
}

// Returns the index of the word that has this cell.
inline fn Canvas.address(self, point: Point) -> Int {
  ((point.x + margin) >> (3 + @pairing)) * @stride + point.y + margin
}

// Returns how far up in each byte the column that has this x is.
inline fn Canvas.half(self, x: Int) -> Int { 4 * (((x + margin) >> 3) & @pairing) }

inline fn Canvas.shift(self, x: Int) -> Int { 8 * (x & 7) + @half(x) }

inline fn Canvas.code_mask(self) -> u64 { u64(0xff) >> (4 * @pairing) }

pub inline fn Canvas.code_at(self, point: Point) -> Code {
  u8((@words[@address(point)] >> @shift(point.x)) & @code_mask())
}

pub inline fn Canvas.change(edit self, point: Point, from: Code, to: Code) {
  @words[@address(point)] ^= u64(from ^ to) << @shift(point.x)
}

// Eight rows of eight cells.
type BlockWords = [u64; 8]

// Returns the rows from this cell down, of the whole column that has it.
inline fn Canvas.column(self, x: Int, y: Int) -> BlockWords {
  at = @address(Point { x, y })
  words = @words[at..at + 8]
  (half, mask) = (@half(x), @code_mask() * 0x0101_0101_0101_0101)
  var rows = [u64(0); 8]
  for k in 0..8 { rows[k] = (words[k] >> half) & mask }
  rows
}

type Offset = Int where 0 <= it < 8

// Returns the rows that start some cells into `left`, and carry on into `right`.
inline fn slid(left: BlockWords, right: BlockWords, offset: Offset) -> BlockWords {
  var rows = [u64(0); 8]
  for k in 0..8 {
    rows[k] = (left[k] >> (8 * offset)) | ((right[k] <<% 8) <<% (56 - 8 * offset))
  }

  rows
}

inline fn as_block(rows: BlockWords) -> Block {
  var block = [u8(0); 64]
  for k in 0..8 { block.store_le64(8 * k, rows[k]) }
  block
}

pub inline fn Canvas.block(self, corner: Point) -> Block {
  Point { x, y } = corner
  as_block(slid(@column(x, y), @column(x + 8, y), x & 7))
}

// Two blocks side by side.
pub type Wide { left: BlockWords, right: BlockWords }

pub inline fn Canvas.wide(self, corner: Point) -> Wide {
  Point { x, y } = corner
  middle = @column(x + 8, y)
  Wide { left: slid(@column(x, y), middle, x & 7), right: slid(middle, @column(x + 16, y), x & 7) }
}

pub inline fn Wide.block(self, offset: Offset) -> Block { as_block(slid(@left, @right, offset)) }

// Starts to fetch a block from memory, with its cells' neighbors.
pub inline fn Canvas.prefetch(self, corner: Point) {
  for x in [corner.x - 2, corner.x + 14] {
    at = @address(Point { x, y: corner.y })
    @words.prefetch(at - 2)
    @words.prefetch(at + 7)
  }
}

// Starts to fetch about eight whole rows.
pub fn Canvas.prefetch_rows(self, y: Int) {
  for at in y + margin..@words.size by @stride { @words.prefetch(at) }
}

// The part of a block that's on the map.
pub inline fn Canvas.inside(self, corner: Point) -> Shape {
  (right, bottom) = (@width - corner.x, @height - corner.y)
  if min(corner.x, corner.y) >= 0 and min(right, bottom) >= blocks.side { return u64.max_value() }
  blocks.rectangle(0 - corner.x, 0 - corner.y, right, bottom)
}

// Visits the cells that share a side with this one.
pub inline fn Canvas.each_beside(self, point: Point, visit: fn(Point)) {
  Point { x, y } = point
  if y > 0 { visit(Point { x, y: y - 1 }) }
  if x > 0 { visit(Point { x: x - 1, y }) }
  if x + 1 < @width { visit(Point { x: x + 1, y }) }
  if y + 1 < @height { visit(Point { x, y: y + 1 }) }
}
