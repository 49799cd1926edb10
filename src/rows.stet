// Asks model.stet's questions about a whole row at once, to pack it or to unpack it.
part proofs/describe, proofs/identify

import masks
import ./grid { Class }
import ./model { Model, Neighbors }
import ./odds { Answer, Answers, Lesson, Odds, value_of }
import ./questions { Cell, Sheet, Strip, class_in }
import ./range_coder { Decoder, OutOfInput }

const lanes = 64

// A row is described in parts of this many cells, so that the scratch space stays in the cache.
const part_size = 1024

// Answers are copied this many at a time, even if fewer are needed.
const copy_size = 32

// Missed cells are listed this many at a time, which is nearly always all of a vector's.
const list_size = 12

// The last three rows of a map. Cell x is at index x + 2, and there are zeros on both sides.
pub type Rows {
  model: Model,
  pub readonly width: Size,
  two_above: List<Class>,
  above: List<Class>,
  current: List<Class>,
  patterns_above: List<u8>,  // each cell's pattern, if w and ww turn out to match n

  // For each cell of a part, a yes to its first guess, and which of its other guesses is right.
  first_guesses: [Answer; part_size + copy_size] = [0; part_size + copy_size],
  turns: [Outcome; part_size] = [0; part_size],

  // The cells of that part whose first guess is wrong.
  missed: [u16; part_size + list_size] = [0; part_size + list_size],
}

pub fn Rows.new(cell_model: Model, width: Size) -> Rows {
  claim result.strip() == questions.blank_strip(cell_model, width) and result.is_padded()

  blank = List.filled(width + lanes + 3, u8(0))
  Rows {
    model: cell_model,
    width,
    two_above: blank,
    above: blank,
    current: blank,
    patterns_above: List.filled(width + lanes, 0),
  }
}

pub spec fn Rows.strip(self) -> Strip {
  Strip { model: @model, two_above: @two_above, above: @above, row: @current }
}

pub spec fn Rows.is_padded(self) -> Bool {
  questions.is_padded(@two_above, @width)
    and questions.is_padded(@above, @width)
    and questions.is_padded(@current, @width)
}

// Whether this strip is one row further down.
pub spec fn Rows.is_above(self, strip: Strip) -> Bool {
  strip == Strip { model: @model, two_above: @above, above: @current, row: strip.row }
    and questions.is_padded(strip.row, @width)
    and strip.is_in_model()
}

fn Rows.move_down(edit self) {
  swap(edit @two_above, edit @above)
  swap(edit @above, edit @current)
}

// Moves down through some rows, to start below them.
pub fn Rows.skip(edit self, cells: [Class]) {
  for row in cells.last_items(2 * @width).chunks(@width) { @add(row) }
}

// Leaves a new window just as `identify_next` would, after the rows that end with these.
pub fn Rows.resume(edit self, cells: [Class]) {
  for row in cells.last_items(3 * @width).chunks(@width) { @add(row) }
  @find_patterns_above()
}

fn Rows.add(edit self, row: [Class]) {
  claim if (old self).is_padded() { @is_padded() and @strip() == (old self).strip().below(row) }

  @move_down()
  @current[2..2 + @width].copy_from(row)
}

// Moves down through some rows, and adds the answers about each of their cells.
pub fn Rows.describe(edit self, cells: [Class], edit answers: Answers) {
  require answers.size <= answers.items.size, cells.size % @width == 0
  spec sheet = Sheet { top: (old self).strip(), width: old @width, cells }
  spec is_sound = (old self).is_padded() and sheet.is_in_model()
  spec all = (old answers.items)[..old answers.size] + sheet.answers_from(0)
  claim answers.size <= answers.items.size
  claim if is_sound { answers.items[..answers.size] == all }
  claim if is_sound { @is_padded() and @strip() == sheet.strip(sheet.height()) }

  for y in 0..cells.size / @width {
    invariant if is_sound { @is_padded() and @strip() == sheet.strip(y) }
    invariant if is_sound { answers.items[..answers.size] + sheet.answers_from(y) == all }

    proof questions.next_row(sheet, y)
    @add(cells.chunk(y, @width))
    @describe_last(edit answers)
  }
}

pub fn Rows.describe_last(edit self, edit answers: Answers) {
  require answers.size <= answers.items.size
  spec strip = (old self).strip()
  spec earlier = (old answers.items)[..old answers.size]
  claim answers.size <= answers.items.size
  claim if strip.is_in_model() {
    answers.items[..answers.size] == earlier + strip.answers(0, @width)
  }

  var start: Size = 0
  while start < @width {
    size = min(part_size, @width - start)
    answers.items.grow_to(answers.size + size * model.most_questions + copy_size, 0)
    miss_count = @guess_first(start, size)
    count = @write_answers(start, size, miss_count, edit answers.items[answers.size..])
    answers.size += count
    proof questions.answers_join(strip, 0, start, start + size)
    start += size
  }
}

// Fills in `first_guesses`, `turns` and `missed`, and returns how many cells were missed.
simd fn Rows.guess_first(edit self, start: Size, size: Size) -> Size {
  require size <= part_size
  claim @has_guessed(start, size, result)

  spec strip = @strip()
  var miss_count: Size = 0, at: Size = 0
  while at < size {
    invariant @has_guessed(start, min(at, size), miss_count)

    row = @current[start + at..][..lanes + 2]
    above = @above[start + at..][..lanes + 3]
    two_above = @two_above[start + at..][..lanes + 2]
    spec near = Strip { model: @model, two_above, above, row }
    guess_vector(
      two_above,
      above,
      row,
      edit @first_guesses[at..at + lanes],
      edit @turns[at..at + lanes],
      proof_only(near),
    )
    prove every x in at..at + lanes {
      @first_guesses[x] == first_guess_at(strip, start + x)
        and @turns[x] == turn_at(strip, start + x)
    } by {
      prove near.cell(x - at) == strip.cell(start + x)
      prove @first_guesses[at..at + lanes][x - at] == first_guess_at(near, x - at)
      prove @turns[at..at + lanes][x - at] == turn_at(near, x - at)
    }

    var misses = masks.bitmask_x64(k => row[k + 1] != row[k + 2])
    if size - at < lanes { misses &= (u64(1) << (size - at)) - 1 }
    miss_count = list_missed(
      edit @missed,
      miss_count,
      misses,
      at,
      proof_only(Part { strip, start, end: min(at + lanes, size) }),
    )
    at += lanes
  }

  miss_count
}

inline fn guess_vector(
  two_above: [Class],
  above: [Class],
  row: [Class],
  edit guesses: [Answer],
  edit turns: [Outcome],
  near: ProofOnly<Strip>,
) {
  proved require near.two_above == two_above, near.above == above, near.row == row
  claim are_first_guesses(guesses, near, 0, lanes) and are_turns(turns, near, 0, lanes)

  var patterns = [u8(0); lanes]
  for k in 0..lanes {
    invariant every x in 0..k { patterns[x] == near.cell(x).around.pattern() }

    patterns[k] = Neighbors {
      w: row[k + 1],
      n: above[k + 2],
      ne: above[k + 3],
      nw: above[k + 1],
      ww: row[k],
      nn: two_above[k + 2],
    }.pattern()
  }

  for k in 0..lanes {
    invariant are_first_guesses(guesses, near, 0, k)

    guesses[k] = model.guess_context(0, row[k + 1], patterns[k])
  }

  for k in 0..lanes {
    invariant are_turns(turns, near, 0, k)

    class = row[k + 2]
    later: Outcome = if above[k + 1] == class { 3 } else { spelled }
    turns[k] = if above[k + 2] == class { 1 } else if above[k + 3] == class { 2 } else { later }
  }
}

// Adds a vector's missed cells to the `count` that are listed, and returns how many that makes.
inline fn list_missed(
  edit missed: [u16],
  count: Size,
  misses: u64,
  at: Size,
  part: ProofOnly<Part>,
) -> Size {
  spec strip = part.strip
  spec start = part.start
  spec end = part.end
  proved require count <= missed.size,
    are_missed(missed[..count], strip, start, at),
    at <= end <= at + lanes
  proved require every k in 0..lanes {
    has_bit(misses, k) == (at + k < end and is_missed(strip, start + at + k))
  }

  claim result <= missed.size and are_missed(missed[..result], strip, start, end)

  total = count + misses.count_ones()
  var left = misses, listed = count
  spec var done = at
  while left != 0 {
    invariant is_listing(missed, min(listed, total), total, left, at, done, part)

    for k in 0..list_size {
      spec before = missed
      missed[listed + k] = u16(at + masks.first_set_bit(left))
      proof lists_one_more(before, missed, listed + k, total, left, at, done, part)
      spec done = if left == 0 { done } else { at + masks.first_set_bit(left) + 1 }
      left = masks.clear_first_set_bit(left)
    }

    listed += list_size
  }

  prove every x in done..end {
    not has_bit(left, x - at) and not is_missed(strip, start + x)
  }

  total
}

// Copies the right first guesses, with each missed cell's answers between them. Returns how many
// answers that makes.
simd fn Rows.write_answers(
  self,
  start: Size,
  size: Size,
  miss_count: Size,
  edit out: [Answer],
) -> Size {
  require size <= part_size
  proved require @has_guessed(start, size, miss_count)
  spec strip = @strip()
  claim result <= out.size
  claim if strip.is_in_model() { out[..result] == strip.answers(start, start + size) }

  (row, above) = (@current[start..][..size + 3], @above[start..][..size + 3])
  (guesses, turns, listed) = (@first_guesses[..], @turns[..], @missed[..miss_count])
  class_bits = @model.class_bits()
  var count: Size = 0, done: Size = 0
  for k, missed in listed {
    invariant if strip.is_in_model() { out[..count] == strip.answers(start, start + done) }

    x = Int(missed)
    proof none_missed_between(listed, strip, start, size, k, done, x)
    proof right_first_guesses(guesses, strip, start, done, x)
    copy_roughly(guesses[done..], x - done, edit out, edit count)
    done = x + 1

    spec (cell, earlier) = (strip.cell(start + x), out[..count])
    edit room = out[count..count + model.most_questions]
    asked = write_missed(
      row[x + 1..x + 3],
      above[x + 1..x + 4],
      guesses[x],
      turns[x],
      class_bits,
      edit room,
      proof_only(cell),
    )
    count += asked
  }

  proof right_first_guesses(guesses, strip, start, done, size)
  copy_roughly(guesses[done..], size - done, edit out, edit count)
  count
}

// Every guess is written as a no, then the right one as a yes, and then the bits. Whatever isn't
// asked is covered by a later write, so there's no branch to predict. Returns how many are asked.
inline fn write_missed(
  row: [Class],
  above: [Class],
  first: Answer,
  outcome: Outcome,
  class_bits: model.ClassBits,
  edit out: [Answer],
  cell: ProofOnly<Cell>,
) -> Size {
  proved require row == [cell.around.w, cell.class],
    above == [cell.around.nw, cell.around.n, cell.around.ne]
  proved require first == first_guess_of(cell), outcome == turn_of(cell)
  proved require class_bits == cell.model.class_bits(), cell.class != cell.around.w
  claim result <= out.size
  claim if cell.is_in_model() { out[..result] == cell.answers() }

  (w, class, nw, n, ne) = (row[0], row[1], above[0], above[1], above[2])
  pattern = model.pattern_of(first)
  prove pattern == cell.around.pattern()
  proof places_count_new_guesses(pattern)
  places = answer_places[pattern]
  out[0] = ~first
  out[1] = ~model.guess_context(1, n, pattern)
  out[places[2]] = ~model.guess_context(2, ne, pattern)
  out[places[3]] = ~model.guess_context(3, nw, pattern)
  turn = Int(outcome)
  out[places[turn]] = model.guess_context(turn % spelled, class, pattern)
  spec guessed = out[..places[spelled]]
  proof guesses_are_written(cell, guessed)
  write_spelling(w, class, class_bits, edit out[places[spelled]..][..8])
  Int(places[turn]) + 1 + turn / spelled * (class_bits - 1)
}

inline fn write_spelling(w: Class, class: Class, class_bits: model.ClassBits, edit out: [Answer]) {
  require out.size == 8
  claim if Int(class) < 1 << class_bits {
    out[..class_bits] == questions.about_bits(w, (1 << class_bits) + Int(class), class_bits)
  }

  spelling = spellings[(Int(class) << (8 - class_bits)) * 8..][..8]
  base = model.bit_context(w, 0)
  for k in 0..8 { out[k] = spelling[k] ^ base }
  prove every k in 0..class_bits {
    Int(class) >= 1 << class_bits
      or out[k] == questions.about_bit(w, ((1 << class_bits) + Int(class)) >> (class_bits - 1 - k))
  } by {
    spells_a_bit(w, class, class_bits, k)
  }
}

// This stands for the turn of a cell that no guess finds.
const spelled = 4

type Outcome = u8 where it <= spelled

// For each pattern, how many guesses are made before each turn, and before the bits.
const answer_places: List<[Outcome; 8]> = List.filled_by(256, pattern => {
  var places: [Outcome; 8] = [0; 8]
  for turn in 0..spelled {
    places[turn + 1] = places[turn] + u8(Int(model.is_new_guess(turn, u8(pattern))))
  }

  places
})

// For each byte, the answers about its eight bits, with only the prefix as their context.
const spellings: List<Answer> = List.filled_by(256 * 8, at => {
  bits = (256 + at / 8) >> (7 - at % 8)
  if bits % 2 == 1 { i32(bits / 2) } else { ~i32(bits / 2) }
})

// Adds `count` answers after the first `size`, and writes up to `copy_size` more.
inline fn copy_roughly(from: [Answer], count: Size, edit out: [Answer], edit size: Size) {
  claim size <= out.size
    and count <= from.size
    and out[..size] == (old out)[..old size] + from[..count]

  edit to = out[size..]
  to[..copy_size].copy_from(from[..copy_size])
  var at = copy_size
  while at < count {
    to[at..at + copy_size].copy_from(from[at..at + copy_size])
    at += copy_size
  }

  size += count
}

// The answers spell a class that's above the model's highest.
pub data ClassTooHigh {}

// Undoes `describe`: moves down a row, and fills in its cells by asking the decoder.
pub fn Rows.identify_next(edit self, edit decoder: Decoder, edit learned: [Odds])
    fails OutOfInput | ClassTooHigh {
  claim every next: NextRow {
    if (old self).is_padded()
        and (old self).is_above(next.strip)
        and next.is_due(0, @width, old decoder, old learned) {
      succeeds
        and @is_padded()
        and @strip() == next.strip
        and will_answer(decoder, learned, next.rest)
    }
  }

  @move_down()
  @find_patterns_above()
  identify_row(
    @model,
    @above,
    @patterns_above,
    edit @current[2..],
    @width,
    edit decoder,
    edit learned,
  )

  // All the excess is cleared, so that windows on the same rows are equal.
  @current[2 + @width..][..lanes + 1].fill(0)
}

pub fn Rows.last(self) -> [Class] { @current[2..2 + @width] }

simd fn Rows.find_patterns_above(edit self) {
  claim are_patterns_above(@patterns_above, @two_above, @above, @width)

  for vector in 0..@width.ceil_div(lanes) {
    invariant are_patterns_above(@patterns_above, @two_above, @above, vector * lanes)

    at = vector * lanes
    above = @above[at..at + lanes + 3]
    two_above = @two_above[at..at + lanes + 2]
    edit patterns = @patterns_above[at..at + lanes]
    for k in 0..lanes {
      n = above[k + 2]
      around = Neighbors {
        w: n,
        n,
        ne: above[k + 3],
        nw: above[k + 1],
        ww: n,
        nn: two_above[k + 2],
      }

      patterns[k] = around.pattern()
    }
  }
}

// It may write up to `lanes` cells past the width.
simd fn identify_row(
  cell_model: Model,
  above: [Class],
  patterns_above: [u8],
  edit row: [Class],
  width: Size,
  edit shared_decoder: Decoder,
  edit learned: [Odds],
) fails OutOfInput | ClassTooHigh {
  require above.size >= width + 3, patterns_above.size >= width + lanes, row.size >= width + lanes
  spec start = Start {
    model: cell_model,
    above,
    patterns_above,
    width,
    decoder: old shared_decoder,
    learned: old learned,
  }

  claim every next: NextRow {
    if start.has(next) {
      succeeds and next.starts_with(row, width) and will_answer(shared_decoder, learned, next.rest)
    }
  }

  var decoder = shared_decoder  // A local copy stays in registers.
  var x: Size = 0, w: Class = 0, ww: Class = 0
  while x < width {
    invariant every next: NextRow {
      if start.has(next) {
        next.starts_with(row, x)
          and next.has_west(x, w, ww)
          and next.is_due(x, width, decoder, learned)
      }
    }

    var pattern: u8 = 0
    if (w ^ above[x + 2]) | (w ^ ww) | patterns_above[x] != 0 {
      pattern = model.with_west(patterns_above[x], w, ww, above[x + 1], above[x + 2], above[x + 3])
    } else {
      // Inside a field, cell after cell has the same context.
      prove w == above[x + 2] and w == ww
      edges = masks.bitmask_x64(k => patterns_above[x + k] != 0)
      most = min(masks.first_set_bit(edges), width - x)
      prove every at in x..x + most { not has_bit(edges, at - x) and patterns_above[at] == 0 }
      row[x..x + lanes].fill(w)
      count = cross_field(w, most, edit decoder, edit learned, proof_only((x, width)))
      x += count
      if count == most { continue }
    }

    prove every next: NextRow {
      if start.has(next) {
        next.starts_with(row, x)
          and next.has_west(x, w, ww)
          and next.cell_at(x, width).is_after(cell_model, w)
          and next.cell_at(x, width).is_below(above[x + 1..x + 4], pattern)
          and next.cell_at(x, width).is_due(0, decoder, learned)
      }
    } by {
      pattern_with_west(next.strip, x)
      first_cell_is_due(next, x, width)
    }

    ww = w
    w = identify_cell(cell_model, w, above[x + 1..x + 4], pattern, edit decoder, edit learned)
    row[x] = w
    x += 1
  }

  shared_decoder = decoder
}

// Returns how many of the next cells, up to `most`, are quickly found to be in the same field.
inline fn cross_field(
  w: Class,
  most: Size,
  edit decoder: Decoder,
  edit learned: [Odds],
  place: ProofOnly<(Size, Size)>,
) -> Size {
  spec x = place.0
  spec width = place.1
  proved require x + most <= width
  claim result <= most
  claim every next: NextRow {
    if next.is_due(x, width, old decoder, old learned) and next.is_in_field(x, most, w) {
      next.is_due(x + result, width, decoder, learned)
        and class_in(next.strip.above, x + result) == w
        and every at in x - 2..x + result { class_in(next.strip.row, at) == w }
    }
  }

  context = model.guess_context(0, w, 0)
  count = decoder.get_yeses(edit learned[context], most)
  prove every next: NextRow {
    if next.is_due(x, width, old decoder, old learned) and next.is_in_field(x, most, w) {
      next.is_due(x + count, width, decoder, learned)
        and class_in(next.strip.above, x + count) == w
        and every at in x - 2..x + count { class_in(next.strip.row, at) == w }
    }
  } by {
    lesson = Lesson { table: old learned, asked: next.strip.answers(x, width) + next.rest }
    field_goes_on(next, x, width, w, old learned, old decoder, count, decoder, count)
    yeses_in_a_row(lesson, context, count)
    odds.rest_of_lesson(lesson, count)
  }

  count
}

inline fn identify_cell(
  cell_model: Model,
  w: Class,
  above: [Class],
  pattern: u8,
  edit decoder: Decoder,
  edit learned: [Odds],
) -> Class fails OutOfInput | ClassTooHigh {
  claim every next: NextCell {
    if next.is_after(cell_model, w)
        and next.is_below(above, pattern)
        and next.is_due(0, old decoder, old learned) {
      succeeds and result == next.cell.class and will_answer(decoder, learned, next.rest)
    }
  }

  if is_right(0, w, pattern, edit decoder, edit learned) { return w }
  (nw, n, ne) = (above[0], above[1], above[2])
  if is_right(1, n, pattern, edit decoder, edit learned) { return n }
  if is_right(2, ne, pattern, edit decoder, edit learned) { return ne }
  if is_right(3, nw, pattern, edit decoder, edit learned) { return nw }
  read_spelling(cell_model, w, edit decoder, edit learned)
}

inline fn read_spelling(
  cell_model: Model,
  w: Class,
  edit decoder: Decoder,
  edit learned: [Odds],
) -> Class fails OutOfInput | ClassTooHigh {
  claim every next: NextCell {
    if next.is_after(cell_model, w) and next.is_due(spelled, old decoder, old learned) {
      succeeds and result == next.cell.class and will_answer(decoder, learned, next.rest)
    }
  }

  var prefix = 1
  class_bits = cell_model.class_bits()
  for done in 0..class_bits {
    spec left = class_bits - done

    invariant every next: NextCell {
      if next.is_after(cell_model, w) and next.is_due(spelled, old decoder, old learned) {
        next.is_spelled(left, prefix, decoder, learned)
      }
    }

    prefix = read_bit(w, prefix, edit decoder, edit learned, proof_only(left))
  }

  class = prefix - (1 << class_bits)
  if class > cell_model.highest_class { fail ClassTooHigh {} }
  u8(class)
}

inline fn read_bit(
  w: Class,
  prefix: Int,
  edit decoder: Decoder,
  edit learned: [Odds],
  left: ProofOnly<Int>,
) -> Int fails OutOfInput {
  proved require 1 <= left <= 8
  claim every next: NextCell {
    if next.cell.around.w == w and next.is_spelled(left, prefix, old decoder, old learned) {
      succeeds and next.is_spelled(left - 1, result, decoder, learned)
    }
  }

  prove every next: NextCell {
    asked = questions.about_bits(w, next.bits(), left) + next.rest
    asked[0] == questions.about_bit(w, next.bits() >> (left - 1))
      and asked[1..] == questions.about_bits(w, next.bits(), left - 1) + next.rest
      and (next.bits() >> (left - 1)) / 2 == next.bits() >> left
  }

  2 * prefix + Int(ask(model.bit_context(w, u8(prefix)), edit decoder, edit learned))
}

inline fn is_right(
  turn: model.GuessTurn,
  guess: Class,
  pattern: u8,
  edit decoder: Decoder,
  edit learned: [Odds],
) -> Bool fails OutOfInput {
  claim every next: NextCell {
    if next.cell.guess(turn) == guess
        and next.cell.around.pattern() == pattern
        and next.is_due(turn, old decoder, old learned) {
      succeeds
        and if result {
          next.cell.class == guess and will_answer(decoder, learned, next.rest)
        } else {
          next.is_due(turn + 1, decoder, learned)
        }
    }
  }

  model.is_new_guess(turn, pattern)
    and ask(model.guess_context(turn, guess, pattern), edit decoder, edit learned)
}

inline fn ask(context: i32, edit decoder: Decoder, edit learned: [Odds]) -> Bool fails OutOfInput {
  require 0 <= context < learned.size
  claim every asked: List<Answer> {
    if will_answer(old decoder, old learned, asked)
        and asked.size > 0
        and value_of(asked[0]) == context {
      succeeds and result == (asked[0] >= 0) and will_answer(decoder, learned, asked[1..])
    }
  }

  prove every asked: List<Answer> {
    if will_answer(decoder, learned, asked) and asked.size > 0 and value_of(asked[0]) == context {
      chances = Lesson { table: learned, asked }.chances()
      decoder.will_give(chances) and range_coder.are_by(chances, learned[context], 1)
    }
  } by {
    first_answer(learned, asked, context)
  }

  is_yes = decoder.get(edit learned[context])

  is_yes
}
