// model.stet's questions, a cell at a time, for claims. The packer is proved to give these answers,
// and the unpacker to get the cells back from them.
import ./grid { Class }
import ./model { Model, Neighbors }
import ./odds { Answer }

pub spec fn answer(context: Int, is_yes: Bool) -> Answer {
  i32.of(if is_yes { context } else { -1 - context }) else 0
}

pub spec fn guess_context(turn: Int, guess: Class, pattern: u8) -> Int {
  Int(guess) * 1280 + turn * 256 + pattern
}

// The answer about the last of `bits`, which are a 1 and then some of a class's bits.
pub spec fn about_bit(w: Class, bits: Int) -> Answer {
  answer(Int(w) * 1280 + 1024 + bits / 2, bits % 2 == 1)
}

// The answers about the last `count` bits.
pub spec fn about_bits(w: Class, bits: Int, count: Int) -> List<Answer> {
  opaque

  decreases count
  claim result.size == max(count, 0)
  claim every k, each in result { each == about_bit(w, bits >> (count - 1 - k)) }

  if count <= 0 {
    []
  } else {
    [about_bit(w, bits >> (count - 1))] + about_bits(w, bits, count - 1)
  }
}

pub spec data Cell { class: Class, around: Neighbors, model: Model }

pub spec fn Cell.is_in_model(self) -> Bool { @class <= @model.highest_class }

pub spec fn Cell.guess(self, turn: Int) -> Class {
  match turn {
    0 => @around.w
    1 => @around.n
    2 => @around.ne
    else => @around.nw
  }
}

pub spec fn Cell.spelling(self) -> List<Answer> {
  about_bits(@around.w, (1 << @model.class_bits()) + Int(@class), @model.class_bits())
}

// One guess, if it's new, and then the later answers, if it's wrong.
pub spec fn Cell.after_guess(self, turn: model.Turn, later: [Answer]) -> List<Answer> {
  (guess, pattern) = (@guess(turn), @around.pattern())
  if not model.is_new_guess(turn, pattern) { return later }
  context = guess_context(turn, guess, pattern)
  if guess == @class { [answer(context, true)] } else { [answer(context, false)] + later }
}

// The answers that follow a wrong first guess.
pub spec fn Cell.later_answers(self) -> List<Answer> {
  @after_guess(1, @after_guess(2, @after_guess(3, @spelling())))
}

pub spec fn Cell.answers(self) -> List<Answer> {
  opaque

  @after_guess(0, @later_answers())
}

// A row and the two above it. Cell x is at index x + 2.
pub spec data Strip { model: Model, two_above: List<Class>, above: List<Class>, row: List<Class> }

pub spec fn class_in(row: [Class], x: Int) -> Class {
  if 0 <= x + 2 < row.size { row[x + 2] } else { 0 }
}

pub spec fn Strip.cell(self, x: Int) -> Cell {
  around = Neighbors {
    w: class_in(@row, x - 1),
    n: class_in(@above, x),
    ne: class_in(@above, x + 1),
    nw: class_in(@above, x - 1),
    ww: class_in(@row, x - 2),
    nn: class_in(@two_above, x),
  }

  Cell { class: class_in(@row, x), around, model: @model }
}

pub spec fn Strip.is_in_model(self) -> Bool {
  every class in @row { class <= @model.highest_class }
}

// The answers about the cells from `start` up to `end`.
pub spec fn Strip.answers(self, start: Int, end: Int) -> List<Answer> {
  opaque

  decreases end - start
  claim if end <= start { result == [] }

  if end <= start { [] } else { @answers(start, end - 1) + @cell(end - 1).answers() }
}

pub proof fn answers_join(strip: Strip, start: Int, middle: Int, end: Int) {
  require start <= middle <= end
  decreases end - middle
  claim strip.answers(start, middle) + strip.answers(middle, end) == strip.answers(start, end)

  if middle < end {
    answers_join(strip, start, middle, end - 1)
    unfold strip.answers(start, end)
    unfold strip.answers(middle, end)
  }
}
