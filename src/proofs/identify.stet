// Why asking the decoder gives back the row that was described.
part of rows

// Whether what's left of the input codes just these answers, starting from these odds.
pub spec fn will_answer(decoder: Decoder, learned: [Odds], asked: [Answer]) -> Bool {
  opaque

  claim if result { asked.size <= 1 << 48 }

  asked.size <= 1 << 48 and decoder.will_give(Lesson { table: learned, asked }.chances())
}

// The cell or the row that was packed next, and the answers that came after it.
spec data NextCell { cell: Cell, rest: List<Answer> }
pub spec data NextRow { strip: Strip, rest: List<Answer> }

spec fn answers_from(cell: Cell, turn: Int) -> List<Answer> {
  decreases max(spelled - turn, 0)

  if 0 <= turn < spelled {
    cell.after_guess(turn, answers_from(cell, turn + 1))
  } else {
    cell.spelling()
  }
}

spec fn NextCell.is_due(self, turn: Int, decoder: Decoder, learned: [Odds]) -> Bool {
  will_answer(decoder, learned, answers_from(@cell, turn) + @rest)
}

spec fn NextCell.is_after(self, cell_model: Model, w: Class) -> Bool {
  @cell.model == cell_model and @cell.is_in_model() and @cell.around.w == w
}

spec fn NextCell.is_below(self, above: [Class], pattern: u8) -> Bool {
  around = @cell.around
  above == [around.nw, around.n, around.ne] and pattern == around.pattern()
}

spec fn NextCell.bits(self) -> Int { (1 << @cell.model.class_bits()) + Int(@cell.class) }

// Whether all but `left` of its bits have been read.
spec fn NextCell.is_spelled(
  self,
  left: Int,
  prefix: Int,
  decoder: Decoder,
  learned: [Odds],
) -> Bool {
  left >= 0
    and prefix == @bits() >> left
    and will_answer(decoder, learned, questions.about_bits(@cell.around.w, @bits(), left) + @rest)
}

spec fn pattern_above(two_above: [Class], above: [Class], x: Int) -> u8 {
  opaque

  n = class_in(above, x)
  (ne, nw, nn) = (class_in(above, x + 1), class_in(above, x - 1), class_in(two_above, x))
  Neighbors { w: n, n, ne, nw, ww: n, nn }.pattern()
}

spec fn are_patterns_above(patterns: [u8], two_above: [Class], above: [Class], end: Int) -> Bool {
  end <= patterns.size and every x in 0..end { patterns[x] == pattern_above(two_above, above, x) }
}

// What the unpacker has as it starts a row.
spec data Start {
  model: Model,
  above: List<Class>,
  patterns_above: List<u8>,
  width: Int,
  decoder: Decoder,
  learned: List<Odds>,
}

spec fn Start.has(self, next: NextRow) -> Bool {
  next.strip.model == @model
    and next.strip.is_in_model()
    and next.strip.above == @above
    and are_patterns_above(@patterns_above, next.strip.two_above, @above, @width)
    and next.has_west(0, 0, 0)
    and next.is_due(0, @width, @decoder, @learned)
}

spec fn NextRow.is_in_field(self, x: Int, count: Int, w: Class) -> Bool {
  @has_west(x, w, w)
    and class_in(@strip.above, x) == w
    and every at in x..x + count { pattern_above(@strip.two_above, @strip.above, at) == 0 }
}

pub spec fn NextRow.is_due(self, x: Int, width: Int, decoder: Decoder, learned: [Odds]) -> Bool {
  will_answer(decoder, learned, @strip.answers(x, width) + @rest)
}

spec fn NextRow.has_west(self, x: Int, w: Class, ww: Class) -> Bool {
  w == class_in(@strip.row, x - 1) and ww == class_in(@strip.row, x - 2)
}

spec fn NextRow.starts_with(self, row: [Class], end: Int) -> Bool {
  end <= row.size and every x in 0..end { row[x] == class_in(@strip.row, x) }
}

spec fn NextRow.cell_at(self, x: Int, width: Int) -> NextCell {
  NextCell { cell: @strip.cell(x), rest: @strip.answers(x + 1, width) + @rest }
}

proof fn first_cell_is_due(next: NextRow, x: Int, width: Int) {
  require x < width

  spec first = next.cell_at(x, width)
  claim next.strip.answers(x, width) + next.rest == answers_from(first.cell, 0) + first.rest
}

proof fn pattern_with_west(strip: Strip, x: Int) {
  spec near = strip.cell(x).around
  spec above = pattern_above(strip.two_above, strip.above, x)
  claim model.with_west(above, near.w, near.ww, near.nw, near.n, near.ne) == near.pattern()
  claim if above == 0 { near.ne == near.n and near.nw == near.n }
  claim if above == 0 and near.w == near.n and near.w == near.ww { near.pattern() == 0 }
}

proof fn first_answer(learned: [Odds], asked: [Answer], context: Int) {
  require asked.size > 0, value_of(asked[0]) == context, context < learned.size

  spec later = Lesson {
    table: odds.as_table(learned)
      .with_item_at(context, odds.moved(learned[context], asked[0] >= 0)),
    asked: asked[1..],
  }

  claim Lesson { table: learned, asked }.chances()
    == [odds.answer_by(learned[context], asked[0] >= 0)] + later.chances()

  lesson = Lesson { table: learned, asked }
  odds.rest_of_lesson(lesson, 1)
}

// Inside a field, each yes leaves the next cell with the same context. So if the decoder took
// `count` yeses there, the first `done` of those cells carry the field on.
proof fn field_goes_on(
  next: NextRow,
  x: Int,
  width: Int,
  w: Class,
  learned: [Odds],
  start: Decoder,
  count: Size,
  end: Decoder,
  done: Int,
) {
  spec (strip, context) = (next.strip, model.guess_context(0, w, 0))
  spec asked = strip.answers(x, width) + next.rest

  require 0 <= done <= count, x + count <= width, context < learned.size
  require next.is_due(x, width, start, learned), next.is_in_field(x, count, w)
  require range_coder.takes_yeses(start, learned[context], count, end)
  decreases done

  claim class_in(strip.above, x + done) == w
  claim every at in x - 2..x + done { class_in(strip.row, at) == w }
  claim done <= asked.size and every k in 0..done { asked[k] == context }
  claim done <= asked.size and asked[done..] == strip.answers(x + done, width) + next.rest

  if done > 0 {
    (lesson, last) = (Lesson { table: learned, asked }, done - 1)
    field_goes_on(next, x, width, w, learned, start, count, end, last)
    first_cell_is_due(next, x + last, width)
    pattern_with_west(strip, x + last)
    cell = strip.cell(x + last)
    prove answers_from(cell, 0) == cell.after_guess(0, answers_from(cell, 1))
    prove last < asked.size and asked[last..][0] == questions.answer(context, cell.class == w)
    yeses_in_a_row(lesson, context, last)
    prove range_coder.are_by(lesson.chances(), learned[context], done) by {
      unfold lesson.chance(last)
    }
  }
}

proof fn yeses_in_a_row(lesson: Lesson, context: Int, count: Int) {
  require 0 <= context < lesson.table.size, 0 <= count <= lesson.asked.size
  require every k in 0..count { lesson.asked[k] == context }
  decreases count
  claim lesson.table_at(count)
    == lesson.table.with_item_at(context, odds.after_yeses(lesson.table[context], count))
  claim range_coder.are_by(lesson.chances(), lesson.table[context], count)

  if count > 0 { yeses_in_a_row(lesson, context, count - 1) }
}
