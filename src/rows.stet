// Asks model.stet's questions about a whole row at once, to pack it or to unpack it.
import masks
import ./grid { Class }
import ./model { Model, Neighbors }
import ./odds { Answer, Answers, Odds }
import ./range_coder { Decoder, OutOfInput }

const lanes = 64

// A row is described in parts of this many cells, so that the scratch space stays in the cache.
const part_size = 1024

// Answers are copied this many at a time, even if fewer are needed.
const copy_size = 32

// Missed cells are listed this many at a time, which is nearly always all of a vector's.
const list_size = 12

// The last three rows of a map. Cell x is at index x + 2, and there are zeros on both sides.
pub type Rows {
  model: Model,
  width: Size,
  two_above: List<Class>,
  above: List<Class>,
  current: List<Class>,
  patterns_above: List<u8>,  // each cell's pattern, if w and ww turn out to match n

  // For each cell of a part, a yes to its first guess, and which of its other guesses is right.
  first_guesses: [Answer; part_size + copy_size] = [0; part_size + copy_size],
  turns: [Outcome; part_size] = [0; part_size],

  // The cells of that part whose first guess is wrong.
  missed: [u16; part_size + list_size] = [0; part_size + list_size],
}

pub fn Rows.new(cell_model: Model, width: Size) -> Rows {
  blank = List.filled(width + lanes + 3, u8(0))
  Rows {
    model: cell_model,
    width,
    two_above: blank,
    above: blank,
    current: blank,
    patterns_above: List.filled(width + lanes, 0),
  }
}

fn Rows.move_down(edit self) {
  swap(edit @two_above, edit @above)
  swap(edit @above, edit @current)
}

// Moves down through some rows, to start below them.
pub fn Rows.skip(edit self, cells: [Class]) {
  for row in cells.last_items(2 * @width).chunks(@width) { @add(row) }
}

// Leaves a new window just as `identify_next` would, after the rows that end with these.
pub fn Rows.resume(edit self, cells: [Class]) {
  for row in cells.last_items(3 * @width).chunks(@width) { @add(row) }
  @find_patterns_above()
}

fn Rows.add(edit self, row: [Class]) {
  @move_down()
  @current[2..2 + @width].copy_from(row)
}

// Moves down through some rows, and adds the answers about each of their cells.
pub fn Rows.describe(edit self, cells: [Class], edit answers: Answers) {
  for row in cells.chunks(@width) {
    @add(row)
    for start in 0..@width by part_size {
      size = min(part_size, @width - start)
      answers.items.grow_to(answers.size + size * model.most_questions + copy_size, 0)
      miss_count = @guess_first(start, size)
      answers.size += @write_answers(start, size, miss_count, edit answers.items[answers.size..])
    }
  }
}

// Fills in `first_guesses`, `turns` and `missed`, and returns how many cells were missed.
simd fn Rows.guess_first(edit self, start: Size, size: Size) -> Size {
  require size <= part_size

  var miss_count: Size = 0
  for at in 0..size by lanes {
    row = @current[start + at..][..lanes + 2]
    above = @above[start + at..][..lanes + 3]
    two_above = @two_above[start + at..][..lanes + 2]
    var patterns = [u8(0); lanes]
    for k in 0..lanes {
      patterns[k] = Neighbors {
        w: row[k + 1],
        n: above[k + 2],
        ne: above[k + 3],
        nw: above[k + 1],
        ww: row[k],
        nn: two_above[k + 2],
      }.pattern()
    }

    edit guesses = @first_guesses[at..at + lanes]
    for k in 0..lanes { guesses[k] = model.guess_context(0, row[k + 1], patterns[k]) }

    edit turns = @turns[at..at + lanes]
    for k in 0..lanes {
      class = row[k + 2]
      later: Outcome = if above[k + 1] == class { 3 } else { spelled }
      turns[k] = if above[k + 2] == class { 1 } else if above[k + 3] == class { 2 } else { later }
    }

    var misses = masks.bitmask_x64(k => row[k + 1] != row[k + 2])
    if size - at < lanes { misses &= (u64(1) << (size - at)) - 1 }

    var listed = miss_count
    miss_count += misses.count_ones()
    while misses != 0 {
      edit places = @missed[listed..listed + list_size]
      for k in 0..list_size {
        places[k] = u16(at + masks.first_set_bit(misses))
        misses = masks.clear_first_set_bit(misses)
      }

      listed += list_size
    }
  }

  miss_count
}

// Copies the right first guesses, with each missed cell's answers between them. Returns how many
// answers that makes.
simd fn Rows.write_answers(
  self,
  start: Size,
  size: Size,
  miss_count: Size,
  edit out: [Answer],
) -> Size {
  require size <= part_size

  (row, above) = (@current[start..][..size + 3], @above[start..][..size + 3])
  (guesses, turns) = (@first_guesses[..], @turns[..])
  class_bits = @model.class_bits()
  var count: Size = 0, done: Size = 0
  for missed in @missed[..miss_count] {
    x = Int(missed)
    copy_roughly(guesses[done..], edit out[count..], x - done)
    count += x - done
    done = x + 1

    // Every guess is written as a no, then the right one as a yes, and then the bits. Whatever
    // isn't asked is covered by a later write, so there's no branch to predict.
    (w, class, nw, n, ne) = (row[x + 1], row[x + 2], above[x + 1], above[x + 2], above[x + 3])
    first = guesses[x]
    pattern = model.pattern_of(first)
    places = answer_places[pattern]
    edit cell = out[count..count + model.most_questions]
    cell[0] = ~first
    cell[1] = ~model.guess_context(1, n, pattern)
    cell[places[2]] = ~model.guess_context(2, ne, pattern)
    cell[places[3]] = ~model.guess_context(3, nw, pattern)
    turn = Int(turns[x])
    cell[places[turn]] = model.guess_context(turn % spelled, class, pattern)

    spelling = spellings[(Int(class) << (8 - class_bits)) * 8..][..8]
    base = model.bit_context(w, 0)
    edit bits = cell[places[spelled]..][..8]
    for k in 0..8 { bits[k] = spelling[k] ^ base }
    count += Int(places[turn]) + 1 + turn / spelled * (class_bits - 1)
  }

  copy_roughly(guesses[done..], edit out[count..], size - done)
  count + size - done
}

// This stands for the turn of a cell that no guess finds.
const spelled = 4

type Outcome = u8 where it <= spelled

// For each pattern, how many guesses are made before each turn, and before the bits.
const answer_places: List<[Outcome; 8]> = List.filled_by(256, pattern => {
  var places: [Outcome; 8] = [0; 8]
  for turn in 0..spelled {
    places[turn + 1] = places[turn] + u8(Int(model.is_new_guess(turn, u8(pattern))))
  }

  places
})

// For each byte, the answers about its eight bits, with only the prefix as their context.
const spellings: List<Answer> = List.filled_by(256 * 8, at => {
  bits = (256 + at / 8) >> (7 - at % 8)
  if bits % 2 == 1 { i32(bits / 2) } else { ~i32(bits / 2) }
})

// Copies `count` answers, and up to `copy_size` more.
inline fn copy_roughly(from: [Answer], edit to: [Answer], count: Int) {
  to[..copy_size].copy_from(from[..copy_size])
  var at = copy_size
  while at < count {
    to[at..at + copy_size].copy_from(from[at..at + copy_size])
    at += copy_size
  }
}

// The answers spell a class that's above the model's highest.
pub data ClassTooHigh {}

// Undoes `describe`: moves down a row, and fills in its cells by asking the decoder.
pub fn Rows.identify_next(edit self, edit decoder: Decoder, edit learned: [Odds])
    fails OutOfInput | ClassTooHigh {
  @move_down()
  @find_patterns_above()
  identify_row(
    @model,
    @above,
    @patterns_above,
    edit @current[2..],
    @width,
    edit decoder,
    edit learned,
  )

  // All the excess is cleared, so that windows on the same rows are equal.
  @current[2 + @width..][..lanes].fill(0)
}

pub fn Rows.last(self) -> [Class] { @current[2..2 + @width] }

simd fn Rows.find_patterns_above(edit self) {
  for at in 0..@width by lanes {
    above = @above[at..at + lanes + 3]
    two_above = @two_above[at..at + lanes + 2]
    edit patterns = @patterns_above[at..at + lanes]
    for k in 0..lanes {
      n = above[k + 2]
      around = Neighbors {
        w: n,
        n,
        ne: above[k + 3],
        nw: above[k + 1],
        ww: n,
        nn: two_above[k + 2],
      }

      patterns[k] = around.pattern()
    }
  }
}

// It may write up to `lanes` cells past the width.
simd fn identify_row(
  cell_model: Model,
  above: [Class],
  patterns_above: [u8],
  edit row: [Class],
  width: Size,
  edit shared_decoder: Decoder,
  edit learned: [Odds],
) fails OutOfInput | ClassTooHigh {
  require above.size >= width + 3, patterns_above.size >= width + lanes, row.size >= width + lanes

  var decoder = shared_decoder  // A local copy stays in registers.
  var x: Size = 0, w: Class = 0, ww: Class = 0
  while x < width {
    var pattern: u8 = 0
    if (w ^ above[x + 2]) | (w ^ ww) | patterns_above[x] != 0 {
      pattern = model.with_west(patterns_above[x], w, ww, above[x + 1], above[x + 2], above[x + 3])
    } else {
      // Inside a field, cell after cell has the same context.
      edges = masks.bitmask_x64(k => patterns_above[x + k] != 0)
      most = min(masks.first_set_bit(edges), width - x)
      for k in 0..lanes { row[x + k] = w }
      count = decoder.get_yeses(edit learned[model.guess_context(0, w, 0)], most)
      x += count
      if count == most { continue }
    }

    ww = w
    if not decoder.get(edit learned[model.guess_context(0, w, pattern)]) {
      w = identify_missed(cell_model, w, above[x + 1..x + 4], pattern, edit decoder, edit learned)
    }

    row[x] = w
    x += 1
  }

  shared_decoder = decoder
}

inline fn identify_missed(
  cell_model: Model,
  w: Class,
  above: [Class],
  pattern: u8,
  edit decoder: Decoder,
  edit learned: [Odds],
) -> Class fails OutOfInput | ClassTooHigh {
  (nw, n, ne) = (above[0], above[1], above[2])
  if is_right(1, n, pattern, edit decoder, edit learned) { return n }
  if is_right(2, ne, pattern, edit decoder, edit learned) { return ne }
  if is_right(3, nw, pattern, edit decoder, edit learned) { return nw }

  var prefix = 1
  end = 1 << cell_model.class_bits()
  while prefix < end {
    prefix = 2 * prefix + Int(decoder.get(edit learned[model.bit_context(w, u8(prefix))]))
  }

  if prefix - end > cell_model.highest_class { fail ClassTooHigh {} }
  u8(prefix - end)
}

inline fn is_right(
  turn: model.Turn,
  guess: Class,
  pattern: u8,
  edit decoder: Decoder,
  edit learned: [Odds],
) -> Bool fails OutOfInput {
  model.is_new_guess(turn, pattern)
    and decoder.get(edit learned[model.guess_context(turn, guess, pattern)])
}
