// Turns a cell into yes-or-no questions, by the six neighbors that are coded before it:
//
//           nn
//       nw  n   ne
//   ww  w   ?
//
// The first questions are guesses: is it the class of w, of n, of ne, of nw? A class is guessed
// only once. If every guess is wrong, the rest ask for the bits of its number, highest first.
//
// Each question has a context, and those with the same context share their odds. A guess's context
// is its turn, the class that it names, and which neighbors match each other. A bit's context is w
// and the bits before it.
import ./grid { Class, Grid, Point }

const guess_count = 4
pub const most_questions = guess_count + 8
const pattern_count = 256
const guess_contexts = guess_count * pattern_count
const contexts_per_class = guess_contexts + 256

// The steps right and down from a cell to itself, and to each cell that has it as a neighbor.
pub const dependents = [(0, 0), (1, 0), (2, 0), (-1, 1), (0, 1), (1, 1), (0, 2)]

// The neighbors of a cell's dependents are no further from it than this.
pub const reach = Point { x: 3, y: 2 }

// A neighbor that's off the map counts as class 0.
pub data Neighbors { w: Class, n: Class, ne: Class, nw: Class, ww: Class, nn: Class }

pub inline fn neighbors(grid: Grid, x: Int, y: Int) -> Neighbors {
  at = y * grid.width + x
  above = at - grid.width
  Neighbors {
    w: if x > 0 { grid.cells[at - 1] } else { 0 },
    n: if y > 0 { grid.cells[above] } else { 0 },
    ne: if y > 0 and x + 1 < grid.width { grid.cells[above + 1] } else { 0 },
    nw: if y > 0 and x > 0 { grid.cells[above - 1] } else { 0 },
    ww: if x > 1 { grid.cells[at - 2] } else { 0 },
    nn: if y > 1 { grid.cells[above - grid.width] } else { 0 },
  }
}

// Slides along the row that comes after `earlier_rows`, which is quicker than calling `neighbors`
// for each cell. `visit` gets each x and its neighbors, and returns that cell's class.
pub inline fn walk_row<E>(
  earlier_rows: [Class],
  blank_row: [Class],
  visit: fn(Int, Neighbors) -> Class fails E,
) {
  width = blank_row.size
  end = earlier_rows.size
  above = if end >= width { earlier_rows[end - width..] } else { blank_row }
  two_above = if end >= 2 * width { earlier_rows[end - 2 * width..end - width] } else { blank_row }

  var w: Class = 0, ww: Class = 0, nw: Class = 0, n = above[0]
  for x in 0..width {
    ne = if x + 1 < width { above[x + 1] } else { 0 }
    class = visit(x, Neighbors { w, n, ne, nw, ww, nn: two_above[x] })
    (ww, w, nw, n) = (w, class, n, ne)
  }
}

// A bit for each pair of neighbors that differ.
pub inline fn Neighbors.pattern(self) -> u8 {
  bit_if(@w != @n, 1)
    | bit_if(@w != @ne, 2)
    | bit_if(@w != @nw, 4)
    | bit_if(@n != @ne, 8)
    | bit_if(@n != @nw, 16)
    | bit_if(@w != @ww, 32)
    | bit_if(@n != @nn, 64)
    | bit_if(@ne != @nw, 128)
}

// Returns the pattern with other neighbors on the west, and the same ones above.
pub inline fn with_west(pattern: u8, w: Class, ww: Class, nw: Class, n: Class, ne: Class) -> u8 {
  west = Int(w != n) + 2 * Int(w != ne) + 4 * Int(w != nw) + 32 * Int(w != ww)
  (pattern & (8 + 16 + 64 + 128)) | u8(west)
}

inline fn bit_if(is_set: Bool, bit: u8) -> u8 {
  if is_set { bit } else { 0 }
}

pub type Turn = Int where 0 <= it < guess_count

// Whether this turn's neighbor differs from those of all the earlier turns.
pub inline fn is_new_guess(turn: Turn, pattern: u8) -> Bool {
  pairs: [u8; guess_count] = [0, 1, 2 + 8, 4 + 16 + 128]
  pattern & pairs[turn] == pairs[turn]
}

// Calls `is_right` with each guess and its context, and returns the first guess that's right.
inline fn Neighbors.guess<E>(self, is_right: fn(Class, Int) -> Bool fails E) -> Class? {
  pattern = @pattern()
  if is_right(@w, guess_context(0, @w, pattern)) { return @w }
  if @n != @w and is_right(@n, guess_context(1, @n, pattern)) { return @n }
  if @ne != @w and @ne != @n and is_right(@ne, guess_context(2, @ne, pattern)) { return @ne }
  is_new = @nw != @w and @nw != @n and @nw != @ne
  if is_new and is_right(@nw, guess_context(3, @nw, pattern)) { return @nw }
  none
}

pub inline fn guess_context(turn: Turn, guess: Class, pattern: u8) -> i32 {
  i32(guess) * contexts_per_class + i32(turn) * pattern_count + i32(pattern)
}

pub inline fn pattern_of(context: i32) -> u8 { u8(context & (pattern_count - 1)) }

// `prefix` is a 1, followed by the bits so far. It's the context's lowest byte.
pub inline fn bit_context(w: Class, prefix: u8) -> i32 {
  i32(w) * contexts_per_class + guess_contexts + i32(prefix)
}

pub data Model { highest_class: Class }

pub fn Model.context_count(self) -> Size { (Int(@highest_class) + 1) * contexts_per_class }

pub type ClassBits = Int where 0 <= it <= 8

pub fn Model.class_bits(self) -> ClassBits { u64(@highest_class).bit_width() }

// Calls `answer` with the context and the answer of each question about one cell.
pub inline fn Model.describe(self, around: Neighbors, class: Class, answer: fn(Int, Bool)) {
  guessed = around.guess((guess, context) => {
    answer(context, guess == class)
    guess == class
  })

  if guessed is not none { return }

  var prefix = 1
  for shift in reverse 0..@class_bits() {
    bit = (Int(class) >> shift) & 1
    answer(bit_context(around.w, u8(prefix)), bit == 1)
    prefix = 2 * prefix + bit
  }
}

// Describes every cell, in order.
pub inline fn Model.describe_grid(self, grid: Grid, answer: fn(Int, Bool)) {
  blank_row = List.filled(grid.width, u8(0))
  for start in 0..grid.cells.size by grid.width {
    row = grid.cells[start..start + grid.width]
    walk_row(grid.cells[..start], blank_row, (x, around) => {
      @describe(around, row[x], answer)
      row[x]
    })
  }
}
