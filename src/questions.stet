// model.stet's questions, a cell at a time, for claims. The packer is proved to give these answers,
// and the unpacker to get the cells back from them.
import ./grid { Class }
import ./model { Model, Neighbors }
import ./odds { Answer }

pub spec fn answer(context: Int, is_yes: Bool) -> Answer {
  i32.of(if is_yes { context } else { -1 - context }) else 0
}

pub spec fn guess_context(turn: Int, guess: Class, pattern: u8) -> Int {
  Int(guess) * 1280 + turn * 256 + pattern
}

// The answer about the last of `bits`, which are a 1 and then some of a class's bits.
pub spec fn about_bit(w: Class, bits: Int) -> Answer {
  answer(Int(w) * 1280 + 1024 + bits / 2, bits % 2 == 1)
}

// The answers about the last `count` bits.
pub spec fn about_bits(w: Class, bits: Int, count: Int) -> List<Answer> {
  opaque

  decreases count
  claim result.size == max(count, 0)
  claim every k, each in result { each == about_bit(w, bits >> (count - 1 - k)) }

  if count <= 0 {
    []
  } else {
    [about_bit(w, bits >> (count - 1))] + about_bits(w, bits, count - 1)
  }
}

pub spec data Cell { class: Class, around: Neighbors, model: Model }

pub spec fn Cell.is_in_model(self) -> Bool { @class <= @model.highest_class }

pub spec fn Cell.guess(self, turn: Int) -> Class {
  match turn {
    0 => @around.w
    1 => @around.n
    2 => @around.ne
    else => @around.nw
  }
}

pub spec fn Cell.spelling(self) -> List<Answer> {
  about_bits(@around.w, (1 << @model.class_bits()) + Int(@class), @model.class_bits())
}

// One guess, if it's new, and then the later answers, if it's wrong.
pub spec fn Cell.after_guess(self, turn: model.GuessTurn, later: [Answer]) -> List<Answer> {
  (guess, pattern) = (@guess(turn), @around.pattern())
  if not model.is_new_guess(turn, pattern) { return later }
  context = guess_context(turn, guess, pattern)
  if guess == @class { [answer(context, true)] } else { [answer(context, false)] + later }
}

// The answers that follow a wrong first guess.
pub spec fn Cell.later_answers(self) -> List<Answer> {
  @after_guess(1, @after_guess(2, @after_guess(3, @spelling())))
}

pub spec fn Cell.answers(self) -> List<Answer> {
  opaque

  @after_guess(0, @later_answers())
}

// A row and the two above it. Cell x is at index x + 2.
pub spec data Strip { model: Model, two_above: List<Class>, above: List<Class>, row: List<Class> }

pub spec fn class_in(row: [Class], x: Int) -> Class {
  if 0 <= x + 2 < row.size { row[x + 2] } else { 0 }
}

pub spec fn Strip.cell(self, x: Int) -> Cell {
  around = Neighbors {
    w: class_in(@row, x - 1),
    n: class_in(@above, x),
    ne: class_in(@above, x + 1),
    nw: class_in(@above, x - 1),
    ww: class_in(@row, x - 2),
    nn: class_in(@two_above, x),
  }

  Cell { class: class_in(@row, x), around, model: @model }
}

pub spec fn Strip.is_in_model(self) -> Bool {
  every class in @row { class <= @model.highest_class }
}

// The answers about the cells from `start` up to `end`.
pub spec fn Strip.answers(self, start: Int, end: Int) -> List<Answer> {
  opaque

  decreases end - start
  claim if end <= start { result == [] }

  if end <= start { [] } else { @answers(start, end - 1) + @cell(end - 1).answers() }
}

pub proof fn answers_join(strip: Strip, start: Int, middle: Int, end: Int) {
  require start <= middle <= end
  decreases end - middle
  claim strip.answers(start, middle) + strip.answers(middle, end) == strip.answers(start, end)

  if middle < end { answers_join(strip, start, middle, end - 1) }
}

// How many zeros follow a row's cells.
pub const padding = 65

pub spec fn padded(cells: [Class]) -> List<Class> {
  repeated_byte(0, 2) + cells + repeated_byte(0, padding)
}

pub spec fn is_padded(row: [Class], width: Int) -> Bool {
  row.size == 2 + width + padding and every at, class in row { 2 <= at < 2 + width or class == 0 }
}

pub spec fn blank_strip(cell_model: Model, width: Int) -> Strip {
  blank = repeated_byte(0, 2 + width + padding)
  Strip { model: cell_model, two_above: blank, above: blank, row: blank }
}

pub spec fn Strip.below(self, cells: [Class]) -> Strip {
  Strip { model: @model, two_above: @above, above: @row, row: padded(cells) }
}

// Some rows, and the strip that's just above them.
pub spec data Sheet { top: Strip, width: Int, cells: List<Class> }

pub spec fn Sheet.is_in_model(self) -> Bool {
  @top.has_only_model_classes() and every class in @cells { class <= @top.model.highest_class }
}

pub spec fn Strip.has_only_model_classes(self) -> Bool {
  @is_in_model() and every class in @above { class <= @model.highest_class }
}

pub spec fn Sheet.height(self) -> Int {
  if @width > 0 { @cells.size / @width } else { 0 }
}

pub spec fn Sheet.row(self, y: Int) -> List<Class> {
  claim if 0 <= y < @height() { result.size == @width }

  if 0 <= y < @height() { @cells[y * @width..(y + 1) * @width] } else { [] }
}

// The strip after moving down through `count` of the rows.
pub spec fn Sheet.strip(self, count: Int) -> Strip {
  opaque

  decreases count
  claim result.model == @top.model
  claim if count <= 0 { result == @top }
  claim if @is_in_model() { result.has_only_model_classes() }

  if count <= 0 { @top } else { @strip(count - 1).below(@row(count - 1)) }
}

pub spec fn Sheet.answers_from(self, y: Int) -> List<Answer> {
  opaque

  decreases @height() - y
  claim if y >= @height() { result == [] }

  if y >= @height() { [] } else { @strip(y + 1).answers(0, @width) + @answers_from(y + 1) }
}

pub proof fn next_row(sheet: Sheet, y: Int) {
  require 0 <= y < sheet.height()
  claim sheet.strip(y + 1) == sheet.strip(y).below(sheet.row(y))
  claim sheet.answers_from(y)
    == sheet.strip(y + 1).answers(0, sheet.width) + sheet.answers_from(y + 1)
}

pub spec fn are_in_model(answers: [Answer], cell_model: Model) -> Bool {
  every each in answers { odds.value_of(each) < cell_model.context_count() }
}

pub proof fn contexts_are_in_model(sheet: Sheet, y: Int) {
  require sheet.is_in_model(), y >= 0
  decreases sheet.height() - y
  claim are_in_model(sheet.answers_from(y), sheet.top.model)

  if y < sheet.height() {
    row_is_in_model(sheet.strip(y + 1), sheet.width)
    contexts_are_in_model(sheet, y + 1)
  }
}

proof fn row_is_in_model(strip: Strip, end: Int) {
  require strip.has_only_model_classes()
  decreases end
  claim are_in_model(strip.answers(0, end), strip.model)

  if end > 0 {
    row_is_in_model(strip, end - 1)
    cell_is_in_model(strip.cell(end - 1))
  }
}

proof fn cell_is_in_model(cell: Cell) {
  require cell.is_in_model(), every turn in 0..4 { cell.guess(turn) <= cell.model.highest_class }
  claim are_in_model(cell.answers(), cell.model)

  prove are_in_model(cell.spelling(), cell.model)
  prove are_in_model(cell.after_guess(3, cell.spelling()), cell.model)
}
