// Why a row's answers are those of each of its cells in turn.
part of rows

spec fn first_guess_of(cell: Cell) -> Int {
  questions.guess_context(0, cell.around.w, cell.around.pattern())
}

spec fn turn_of(cell: Cell) -> Int {
  if cell.around.n == cell.class { return 1 }
  if cell.around.ne == cell.class { return 2 }
  if cell.around.nw == cell.class { 3 } else { spelled }
}

spec fn is_missed(strip: Strip, x: Int) -> Bool {
  class_in(strip.row, x) != class_in(strip.row, x - 1)
}

// A part's missed cells, in order, as far as `end`.
spec fn are_missed(missed: [u16], strip: Strip, start: Int, end: Int) -> Bool {
  (every x in missed { x < end and is_missed(strip, start + x) })
    and (every j, later in missed {
      every i in 0..j { missed[i] < later }
    })
    and every x: u16 {
      if x < end and is_missed(strip, start + x) { missed.has(x) }
    }
}

spec fn are_first_guesses(guesses: [Answer], strip: Strip, start: Int, end: Int) -> Bool {
  end <= guesses.size and every x in 0..end { guesses[x] == first_guess_at(strip, start + x) }
}

spec fn are_turns(turns: [Outcome], strip: Strip, start: Int, end: Int) -> Bool {
  end <= turns.size and every x in 0..end { turns[x] == turn_at(strip, start + x) }
}

spec fn first_guess_at(strip: Strip, x: Int) -> Int {
  opaque

  first_guess_of(strip.cell(x))
}

spec fn turn_at(strip: Strip, x: Int) -> Int {
  opaque

  turn_of(strip.cell(x))
}

spec fn Rows.has_guessed(self, start: Size, size: Int, miss_count: Size) -> Bool {
  are_first_guesses(@first_guesses, @strip(), start, size)
    and are_turns(@turns, @strip(), start, size)
    and miss_count <= @missed.size
    and are_missed(@missed[..miss_count], @strip(), start, size)
}

proof fn one_more_missed(missed: [u16], strip: Strip, start: Int, end: Int, next: u16) {
  require are_missed(missed, strip, start, end), end <= next, is_missed(strip, start + next)
  require every x in end..next { not is_missed(strip, start + x) }
  claim are_missed(missed + [next], strip, start, next + 1)
}

// The first `end` cells of the part that begins at `start`.
spec data Part { strip: Strip, start: Int, end: Int }

// `count` cells are listed, as far as `done`, and `left` has a bit for each of the rest.
spec fn is_listing(
  missed: [u16],
  count: Int,
  total: Int,
  left: u64,
  at: Int,
  done: Int,
  part: Part,
) -> Bool {
  Part { strip, start, end } = part
  0 <= count <= missed.size
    and at <= done <= end
    and count + left.count_ones() == total
    and are_missed(missed[..count], strip, start, done)
    and every k in 0..lanes {
      has_bit(left, k) == (done <= at + k < end and is_missed(strip, start + at + k))
    }
}

proof fn one_bit_fewer(mask: u64) {
  claim (mask == 0) == (mask.count_ones() == 0)
  claim mask == 0 or masks.clear_first_set_bit(mask).count_ones() == mask.count_ones() - 1
}

proof fn lists_one_more(
  before: [u16],
  after: [u16],
  place: Size,
  total: Int,
  left: u64,
  at: Size,
  done: Int,
  part: Part,
) {
  spec next = at + masks.first_set_bit(left)

  require is_listing(before, min(place, total), total, left, at, done, part)
  require place < before.size, next < 65_536, after == before.with_item_at(place, u16(next))

  claim is_listing(
    after,
    min(place + 1, total),
    total,
    masks.clear_first_set_bit(left),
    at,
    if left == 0 { done } else { next + 1 },
    part,
  )

  (strip, start) = (part.strip, part.start)
  one_bit_fewer(left)
  if left == 0 {} else {
    one_more_missed(before[..place], strip, start, done, u16(next))
    prove after[..place + 1] == before[..place] + [u16(next)]
  }
}

proof fn guesses_are_written(cell: Cell, written: [Answer]) {
  spec (pattern, turn) = (cell.around.pattern(), turn_of(cell))
  spec places = answer_places[pattern]

  require cell.class != cell.around.w, written.size == places[spelled]
  require has_guess(cell, written, 0, 0), has_guess(cell, written, 1, 1)
  require has_guess(cell, written, 2, places[2]), has_guess(cell, written, 3, places[3])

  claim if turn == spelled {
    cell.answers() == written + cell.spelling()
  } else {
    places[turn] < written.size and cell.answers() == written[..places[turn] + 1]
  }

  places_count_new_guesses(pattern)
  new_guesses(cell.around)
  unfold cell.answers()
  cases turn,
    model.is_new_guess(1, pattern),
    model.is_new_guess(2, pattern),
    model.is_new_guess(3, pattern)
}

// Whether a guess is at this place, if it's made.
spec fn has_guess(cell: Cell, written: [Answer], turn: model.GuessTurn, place: Size) -> Bool {
  context = questions.guess_context(turn, cell.guess(turn), cell.around.pattern())
  if turn <= turn_of(cell) and model.is_new_guess(turn, cell.around.pattern()) {
    written.get(place) == questions.answer(context, turn == turn_of(cell))
  }
}

proof fn none_missed_between(
  missed: [u16],
  strip: Strip,
  start: Int,
  size: Int,
  k: Int,
  from: Int,
  to: Int,
) {
  require are_missed(missed, strip, start, size), 0 <= k <= missed.size, 0 <= size <= part_size
  require from == if k == 0 { 0 } else { missed[k - 1] + 1 }
  require to == if k == missed.size { size } else { missed[k] }
  claim from <= to <= size and every x in from..to { not is_missed(strip, start + x) }
}

proof fn right_first_guesses(guesses: [Answer], strip: Strip, start: Int, from: Int, to: Int) {
  require 0 <= from <= to, are_first_guesses(guesses, strip, start, to)
  require every x in from..to { not is_missed(strip, start + x) }
  decreases to
  claim strip.answers(start, start + to) == strip.answers(start, start + from) + guesses[from..to]

  if from < to {
    right_first_guesses(guesses, strip, start, from, to - 1)
    prove strip.cell(start + to - 1).answers() == [guesses[to - 1]]
  }
}

proof fn places_count_new_guesses(pattern: u8) {
  spec places = answer_places[pattern]
  claim places[1] == 1
  claim places[2] == places[1] + Int(model.is_new_guess(1, pattern))
  claim places[3] == places[2] + Int(model.is_new_guess(2, pattern))
  claim places[4] == places[3] + Int(model.is_new_guess(3, pattern))
}

proof fn new_guesses(around: Neighbors) {
  spec (w, n, ne, nw) = (around.w, around.n, around.ne, around.nw)
  claim model.is_new_guess(0, around.pattern())
  claim model.is_new_guess(1, around.pattern()) == (n != w)
  claim model.is_new_guess(2, around.pattern()) == (ne != w and ne != n)
  claim model.is_new_guess(3, around.pattern()) == (nw != w and nw != n and nw != ne)
}

spec fn spelling_at(at: Int) -> Int {
  require 0 <= at

  bits = (256 + at / 8) >> (7 - at % 8)
  if bits % 2 == 1 { bits / 2 } else { -1 - bits / 2 }
}

proof fn spellings_are_right(at: Int) {
  require 0 <= at < 256 * 8
  claim spellings[at] == spelling_at(at)
}

proof fn spells_a_bit(w: Class, class: Class, class_bits: model.ClassBits, k: Int) {
  require Int(class) < 1 << class_bits, 0 <= k < class_bits

  spec at = (Int(class) << (8 - class_bits)) * 8 + k
  spec bits = ((1 << class_bits) + Int(class)) >> (class_bits - 1 - k)
  claim at < spellings.size
    and spellings[at] ^ model.bit_context(w, 0) == questions.about_bit(w, bits)

  prove at < 256 * 8 and (256 + at / 8) >> (7 - at % 8) == bits and bits < 512

  spellings_are_right(at)
}
