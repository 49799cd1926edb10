// Why decoding undoes encoding. The proof runs backward: if the finished bytes suit the encoder's
// interval after an answer, they suit the one before it, on that answer's side.
part of range_coder

// A `Position` whose numbers have no limits.
pub spec data Spot { low: Int, span: Int, size: Int }

spec fn Interval.at(self, size: Int) -> Spot { Spot { low: @low, span: @span, size } }

spec fn Spot.is_valid(self) -> Bool { @low >= 0 and @span >= 0 and @low + @span < 1 << 32 }

spec fn number_at(file: [u8], at: Int) -> Int {
  if at < 0 or at + 4 > file.size { return -1 }
  ((Int(file[at]) * 256 + file[at + 1]) * 256 + file[at + 2]) * 256 + file[at + 3]
}

spec fn Spot.suits(self, file: [u8]) -> Bool {
  @is_valid() and @low <= number_at(file, @size) <= @low + @span
}

spec fn yes_span(span: Int, chance: Int) -> Int {
  claim if span > 0 and 0 <= chance < 65_536 { 0 <= result < span }

  span * chance / 65_536
}

spec fn Spot.narrowed(self, answer: Answer) -> Spot {
  split = yes_span(@span, value_of(answer))
  if answer >= 0 { return Spot { ..self, span: split } }
  Spot { ..self, low: @low + split + 1, span: @span - split - 1 }
}

spec fn Spot.has_settled_byte(self) -> Bool { @low % 0x100_0000 + @span <= 0xff_ffff }

spec fn Spot.is_ready(self) -> Bool { @is_valid() and not @has_settled_byte() }

spec fn Spot.shifted(self) -> Spot {
  Spot { low: @low % 0x100_0000 * 256, span: @span * 256 + 255, size: @size + 1 }
}

spec fn Spot.settled(self) -> Spot {
  decreases max(0x100_0000 - @span, 0)
  claim result.size >= @size
  claim if @is_valid() { result.is_ready() }

  if @is_valid() and @has_settled_byte() { @shifted().settled() } else { self }
}

// Whether the rest of the file codes just these answers.
spec fn Spot.gives(self, file: [u8], chances: [Answer]) -> Bool {
  opaque

  decreases chances.size
  claim if result { @suits(file) }

  if not @suits(file) { return false }
  first = chances.first() else return @size + 4 == file.size
  @narrowed(first).suits(file) and @narrowed(first).settled().gives(file, chances[1..])
}

spec fn settled_bytes(spot: Spot) -> List<u8> {
  decreases max(0x100_0000 - spot.span, 0)
  claim spot.settled().size == spot.size + result.size

  if not spot.is_valid() or not spot.has_settled_byte() { return [] }
  [u8(spot.low / 0x100_0000)] + settled_bytes(spot.shifted())
}

proof fn suits_before_settling(spot: Spot, file: [u8], written: [u8]) {
  require spot.is_valid(), written.size == spot.size, spot.settled().suits(file)
  require (written + settled_bytes(spot)).is_prefix_of(file)
  decreases max(0x100_0000 - spot.span, 0)
  claim spot.suits(file)

  if spot.has_settled_byte() {
    byte = u8(spot.low / 0x100_0000)
    suits_before_settling(spot.shifted(), file, written + [byte])
  }
}

// A plain encoder, which takes one answer at a time.
pub spec data Coded { spot: Spot, output: List<u8> }

pub spec fn Coded.is_ready(self) -> Bool { @spot.is_ready() and @spot.size == @output.size }

spec fn Interval.coded(self, output: [u8]) -> Coded { Coded { spot: @at(output.size), output } }

spec fn Coded.settled(self) -> Coded {
  Coded { spot: @spot.settled(), output: @output + settled_bytes(@spot) }
}

spec fn Coded.after(self, answer: Answer) -> Coded {
  Coded { ..self, spot: @spot.narrowed(answer) }.settled()
}

pub spec fn Coded.ends_as(self, file: [u8]) -> Bool {
  @output.is_prefix_of(file)
    and file.size == @output.size + 4
    and number_at(file, @output.size) == @spot.low
}

proof fn settles_a_byte(coded: Coded) {
  require coded.spot.is_valid(), coded.spot.has_settled_byte()

  spec output = coded.output + [u8(coded.spot.low / 0x100_0000)]
  claim Coded { spot: coded.spot.shifted(), output }.settled() == coded.settled()
}

pub spec fn Coded.after_all(self, chances: [Answer]) -> Coded {
  opaque

  claim if @is_ready() and are_chances(chances) { result.is_ready() }

  last = chances.last() else return self
  @after_all(chances[..chances.size - 1]).after(last)
}

proof fn gives_what_was_coded(start: Coded, chances: [Answer], file: [u8], rest: [Answer]) {
  spec end = start.after_all(chances)

  require start.is_ready(), are_chances(chances)
  require end.output.is_prefix_of(file), end.spot.gives(file, rest)
  decreases chances.size

  claim start.spot.gives(file, chances + rest)

  if chances.last() is some(last) {
    earlier = chances[..chances.size - 1]
    middle = start.after_all(earlier)
    suits_before_settling(middle.spot.narrowed(last), file, middle.output)
    gives_what_was_coded(start, earlier, file, [last] + rest)
  }
}

pub proof fn finished_file_gives(start: Coded, chances: [Answer], file: [u8]) {
  require start.is_ready(), are_chances(chances), start.after_all(chances).ends_as(file)
  claim start.spot.gives(file, chances)

  gives_what_was_coded(start, chances, file, [])
}

// The span after some yeses that are sure, and settle no byte.
spec fn sure_span(span: Int, count: Int) -> Int {
  decreases count
  claim if span >= 0 { 0 <= result <= span }

  if count <= 0 { span } else { yes_span(sure_span(span, count - 1), sure_yes) }
}

proof fn coded_sure(start: Coded, chances: [Answer]) {
  spec spot = Spot { ..start.spot, span: sure_span(start.spot.span, chances.size) }

  require start.is_ready(), spot.is_ready(), every chance in chances { chance == sure_yes }
  decreases chances.size

  claim start.after_all(chances) == Coded { spot, output: start.output }

  if chances.size > 0 { coded_sure(start, chances[..chances.size - 1]) }
}

spec fn sure_yeses(count: Int) -> List<Answer> {
  decreases count
  claim result.size == max(count, 0) and every chance in result { chance == sure_yes }

  if count <= 0 { [] } else { sure_yeses(count - 1) + [sure_yes] }
}

proof fn more_sure_yeses(start: Coded, count: Int, more: Int) {
  require count >= 0, more >= 0, start.is_ready()
  claim start.after_all(sure_yeses(count)).is_ready()
  claim start.after_all(sure_yeses(count)).after_all(sure_yeses(more))
    == start.after_all(sure_yeses(count + more))
}

proof fn coded_up_to(start: Coded, chances: [Answer], at: Int, end: Int) {
  require 0 <= at <= end <= chances.size, start.is_ready(), are_chances(chances)
  claim start.after_all(chances[..at]).is_ready() and are_chances(chances[at..end])
  claim start.after_all(chances[..at]).after_all(chances[at..end])
    == start.after_all(chances[..end])
}

proof fn between_runs(answers: Answers, done: Int, start: Int, end: Int) {
  spec runs = answers.long_runs

  require answers.has_runs_in_order(), 0 <= done <= runs.size
  require start == if done == 0 { 0 } else { runs[done - 1].end }
  require end == if done == runs.size { answers.size } else { runs[done].start }

  claim start <= end <= answers.size and answers.chances()[start..end] == answers.items[start..end]
}

proof fn both_spans(span: Int, chance: Int) {
  require 0 < span < 1 << 32, 0 <= chance < 65_536
  claim (chance << 48) * span / (1 << 64) == yes_span(span, chance)
  claim ((1 << 64) - 1 - (chance << 48)) * span / (1 << 64) == span - yes_span(span, chance) - 1
}

spec fn Decoder.spot(self) -> Spot { @interval.at(@at - 4) }

spec fn Decoder.is_in_step(self) -> Bool { @offset == number_at(@input, @at - 4) - @interval.low }

spec fn Spot.leads_on(self, file: [u8], chances: [Answer]) -> Bool {
  @suits(file) and @settled().gives(file, chances)
}

// Whether the first `count` answers have the chances that these odds give to a run of yeses.
pub spec fn are_by(chances: [Answer], learned: Int, count: Int) -> Bool {
  count <= chances.size and every k in 0..count {
    value_of(chances[k]) == odds.chance_by(odds.after_yeses(learned, k))
  }
}

// Whether the answers between two states of a decoder, if they were coded by these odds, were
// yeses.
pub spec fn takes_yeses(start: Decoder, learned: Int, count: Size, end: Decoder) -> Bool {
  every chances: List<Answer> {
    if start.will_give(chances) {
      (not are_by(chances, learned, count) or end.will_give(chances[count..]))
        and every k in 0..count { not are_by(chances, learned, k + 1) or chances[k] >= 0 }
    }
  }
}

spec fn span_after_yeses(span: Int, learned: Int, count: Int) -> Int {
  decreases count
  claim if span >= 0 { 0 <= result <= span }

  if count <= 0 { return span }
  yes_span(
    span_after_yeses(span, learned, count - 1),
    odds.chance_by(odds.after_yeses(learned, count - 1)),
  )
}

proof fn spans_shrink(span: Int, learned: Int, fewer: Int, more: Int) {
  require span >= 0, 0 <= fewer <= more
  decreases more
  claim span_after_yeses(span, learned, more) <= span_after_yeses(span, learned, fewer)

  if fewer < more { spans_shrink(span, learned, fewer, more - 1) }
}

proof fn sure_odds_stay(span: Int, learned: Odds, count: Int) {
  require odds.is_sure(learned)
  decreases count
  claim odds.after_yeses(learned, count) == learned
  claim span_after_yeses(span, learned, count) == sure_span(span, count)

  if count > 0 { sure_odds_stay(span, learned, count - 1) }
}

proof fn gives_after_yeses(start: Spot, file: [u8], chances: [Answer], learned: Int, count: Int) {
  spec end = Spot { ..start, span: span_after_yeses(start.span, learned, count) }

  require count >= 0, start.gives(file, chances), are_by(chances, learned, count)
  require end.is_ready(), end.suits(file)
  decreases count

  claim end.gives(file, chances[count..]) and every k in 0..count { chances[k] >= 0 }

  if count > 0 {
    earlier = Spot { ..start, span: span_after_yeses(start.span, learned, count - 1) }
    prove end.span == yes_span(earlier.span, value_of(chances[count - 1]))
    gives_after_yeses(start, file, chances, learned, count - 1)
    unfold earlier.gives(file, chances[count - 1..])
  }
}

proof fn took_yeses(start: Decoder, learned: Int, count: Size, end: Decoder) {
  require end.input == start.input, end.offset == start.offset
  require end.spot()
    == Spot { ..start.spot(), span: span_after_yeses(start.interval.span, learned, count) }
  require count == 0 or (end.interval.span >= end.offset and not end.spot().has_settled_byte())
  claim takes_yeses(start, learned, count, end)

  prove every chances: List<Answer> {
    every k in 0..count {
      if start.will_give(chances) and are_by(chances, learned, k + 1) { chances[k] >= 0 }
    }
  } by {
    spans_shrink(start.interval.span, learned, k + 1, count)
    gives_after_yeses(start.spot(), start.input, chances, learned, k + 1)
  }
}
