// Works on a square of 8 by 8 cells at once. Most specks fit in one, with all that they affect.
import masks
import ./grid { Point }

pub const side = 8

// The cells go row by row, and a cell's index is its *place*.
pub type Block = [u8; 64]
pub type Place = Int where 0 <= it < 64

// Some of a block's cells, as a bit for each place.
pub type Shape = u64

const left_column: Shape = 0x0101_0101_0101_0101
const right_column: Shape = left_column << 7
pub const border: Shape = 0xff00_0000_0000_00ff | left_column | right_column

pub inline fn only(place: Place) -> Shape { u64(1) << place }

pub inline fn point_at(corner: Point, place: Place) -> Point {
  Point { x: corner.x + place % side, y: corner.y + place / side }
}

pub inline fn place_of(corner: Point, point: Point) -> Place {
  (point.y - corner.y) * side + point.x - corner.x
}

// Returns the top left corner of the block that has this point at this place.
pub inline fn corner_for(point: Point, place: Place) -> Point {
  Point { x: point.x - place % side, y: point.y - place / side }
}

pub inline fn each_place(shape: Shape, visit: fn(Place)) {
  var left = shape
  while left != 0 {
    visit(masks.first_set_bit(left))
    left = masks.clear_first_set_bit(left)
  }
}

pub inline fn matching(block: Block, value: u8) -> Shape {
  masks.bitmask_x64(place => block[place] == value)
}

pub inline fn painted(block: Block, shape: Shape, value: u8) -> Block {
  var cells = [u8(0); 64]
  for place in 0..64 {
    cells[place] = if (shape >> place) & 1 != 0 { value } else { block[place] }
  }

  cells
}

// Adds the cells that share a side with the shape.
pub inline fn grown(shape: Shape) -> Shape {
  across = ((shape & ~right_column) <<% 1) | ((shape & ~left_column) >> 1)
  across | (shape | (shape <<% side) | (shape >> side))
}

// Returns the cells of `region` that are joined to `start`. It may stop once it has over `limit`.
pub inline fn flood(start: Shape, region: Shape, limit: Int) -> Shape {
  var shape = start
  loop {
    before = grown(grown(shape) & region) & region
    shape = grown(before) & region
    if (shape == before) | (shape.count_ones() > limit) { return shape }
  }
}

// The columns from `left` up to `right`, in the rows from `top` up to `bottom`, if they're in it.
pub fn rectangle(left: Int, top: Int, right: Int, bottom: Int) -> Shape {
  var shape: Shape = 0
  row: Int = ((1 << right.clamp(0, side)) - 1) & ~((1 << left.clamp(0, side)) - 1)
  for y in max(top, 0)..min(bottom, side) { shape |= u64(row) << (side * y) }
  shape
}

// A bit for each column that has any of the shape.
pub inline fn columns(shape: Shape) -> u8 {
  halves = shape | (shape >> 32)
  quarters = halves | (halves >> 16)
  u8((quarters | (quarters >> 8)) & 0xff)
}

expect grown(only(7)) == only(6) | only(7) | only(15)
expect flood(only(0), border, 64) == border
expect flood(only(8), left_column | right_column, 64) == left_column
expect rectangle(1, 1, 7, 7) == ~border and rectangle(-3, -3, 1, 99) == left_column
expect columns(only(1) | only(61)) == 0b10_0010
