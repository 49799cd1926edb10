// Turns a cell into yes-or-no questions, by the six neighbors that are coded before it:
//
//           nn
//       nw  n   ne
//   ww  w   ?
//
// The first questions are guesses: is it the class of w, of n, of ne, of nw? A class is guessed
// only once. If every guess is wrong, the rest ask for the bits of its number, highest first.
//
// Each question has a context, and those with the same context share their odds. A guess's context
// is its turn, the class that it names, and which neighbors match each other. A bit's context is w
// and the bits before it.
import ./grid { Class }

const guess_count = 4
pub const most_questions = guess_count + 8
const pattern_count = 256
const guess_contexts = guess_count * pattern_count
pub const contexts_per_class = guess_contexts + 256

// The steps right and down from a cell to itself, and to each cell that has it as a neighbor.
pub const dependents = [(0, 0), (1, 0), (2, 0), (-1, 1), (0, 1), (1, 1), (0, 2)]

// A neighbor that's off the map counts as class 0.
pub data Neighbors { w: Class, n: Class, ne: Class, nw: Class, ww: Class, nn: Class }

// A bit for each pair of neighbors that differ.
pub inline fn Neighbors.pattern(self) -> u8 {
  bit_if(@w != @n, 1)
    | bit_if(@w != @ne, 2)
    | bit_if(@w != @nw, 4)
    | bit_if(@n != @ne, 8)
    | bit_if(@n != @nw, 16)
    | bit_if(@w != @ww, 32)
    | bit_if(@n != @nn, 64)
    | bit_if(@ne != @nw, 128)
}

// Returns the pattern with other neighbors on the west, and the same ones above.
pub inline fn with_west(pattern: u8, w: Class, ww: Class, nw: Class, n: Class, ne: Class) -> u8 {
  west = Int(w != n) + 2 * Int(w != ne) + 4 * Int(w != nw) + 32 * Int(w != ww)
  (pattern & (8 + 16 + 64 + 128)) | u8(west)
}

inline fn bit_if(is_set: Bool, bit: u8) -> u8 {
  if is_set { bit } else { 0 }
}

pub type GuessTurn = Int where 0 <= it < guess_count

// Whether this turn's neighbor differs from those of all the earlier turns.
pub inline fn is_new_guess(turn: GuessTurn, pattern: u8) -> Bool {
  pairs: [u8; guess_count] = [0, 1, 2 + 8, 4 + 16 + 128]
  pattern & pairs[turn] == pairs[turn]
}

// Whether this is the context of a guess that's made if the earlier ones are wrong.
pub fn is_guess_made(context: i32) -> Bool {
  turn = Int(context) % contexts_per_class / pattern_count
  turn < guess_count and is_new_guess(turn, pattern_of(context))
}

pub inline fn guess_context(turn: GuessTurn, guess: Class, pattern: u8) -> i32 {
  i32(guess) * contexts_per_class + i32(turn) * pattern_count + i32(pattern)
}

pub inline fn pattern_of(context: i32) -> u8 { u8(context & (pattern_count - 1)) }

// `prefix` is a 1, followed by the bits so far. It's the context's lowest byte.
pub inline fn bit_context(w: Class, prefix: u8) -> i32 {
  i32(w) * contexts_per_class + guess_contexts + i32(prefix)
}

pub data Model { highest_class: Class }

pub fn Model.context_count(self) -> Size { (Int(@highest_class) + 1) * contexts_per_class }

pub type ClassBits = Int where 0 <= it <= 8

pub fn Model.class_bits(self) -> ClassBits { u64(@highest_class).bit_width() }
