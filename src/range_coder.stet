// A binary arithmetic coder. It codes a series of yes-or-no answers, each by its chance, so that
// one that's easy to guess takes a small fraction of a bit.
part proofs/range_coder

import ./odds { Answer, Answers, Mature, Odds, are_chances, least_chance, sure_yes, value_of }

// Each answer takes more than least_chance / 65,536 of a bit, so a byte can't hold this many.
pub const max_answers_per_byte = 8 * 65_536 / least_chance

// Dividing by 2^sure_shift gives the least chance's share.
const sure_shift = 14
expect least_chance << sure_shift == 65_536

type Word = Int where 0 <= it < 1 << 32

// The numbers that the answers so far leave open, from `low` to `low + span`, after the leading
// bytes on which they agree.
pub data Interval { low: Word = 0, span: Word = 0xffff_ffff }

// The top byte is settled once the span is no more than this.
inline fn Interval.settling_span(self) -> Int { 0xff_ffff - (@low & 0xff_ffff) }

inline fn Interval.has_settled_byte(self) -> Bool { (@low & 0xff_ffff) + @span <= 0xff_ffff }

inline fn Interval.drop_settled_byte(edit self) {
  @low = (@low & 0xff_ffff) << 8
  @span = (@span << 8) + 0xff
}

// Takes up to `most` sure yeses, while they leave at least `least_span`. Returns how many it took.
inline fn Interval.take_sure(edit self, most: Size, least_span: Int) -> Size {
  claim result <= most and @low == old @low and @span == sure_span(old @span, result)
  claim result == 0 or @span >= least_span

  // Negated, the span loses its share, rounded up, in just two instructions.
  var negated = 0 - @span, count: Size = 0
  while count < most {
    next = negated - (negated >> sure_shift)
    if next > 0 - least_span { break }
    negated = next
    count += 1
  }

  @span = 0 - negated
  count
}

// Where a coder is, after reading or writing this many bytes.
pub data Position { interval: Interval = Interval {}, size: Size }

pub spec fn Position.gives(self, file: [u8], chances: [Answer]) -> Bool {
  @interval.at(@size).is_ready() and @interval.at(@size).gives(file, chances)
}

pub data Encoder { interval: Interval = Interval {}, output: List<u8> = [] }

const most_bytes_per_answer = 4
const batch_size = 2048

pub spec fn Encoder.coded(self) -> Coded { @interval.coded(@output) }

// The answers have been through `odds.learn`.
pub fn Encoder.put(edit self, answers: Answers) {
  spec chances = answers.chances()
  spec start = (old self).coded()
  spec is_sound = start.is_ready() and answers.has_runs_in_order() and are_chances(chances)

  // With all its shortcuts, it writes what the plain encoder does.
  claim if is_sound { @coded() == start.after_all(chances) }

  var bytes = [u8(0); most_bytes_per_answer * batch_size], at: Size = 0
  for done, run in answers.long_runs {
    invariant if is_sound {
      at <= chances.size and @coded() == start.after_all(chances[..at])
    }

    proof if is_sound {
      between_runs(answers, done, at, run.start)
      coded_up_to(start, chances, at, run.start)
    }

    @put_batches(answers.items[at..run.start], edit bytes)
    proof if is_sound {
      prove chances[run.start..run.end] == sure_yeses(run.end - run.start)
      coded_up_to(start, chances, run.start, run.end)
    }

    @put_sure(run.end - run.start, edit bytes)
    at = run.end
  }

  proof if is_sound {
    between_runs(answers, answers.long_runs.size, at, answers.size)
    coded_up_to(start, chances, at, answers.size)
  }

  @put_batches(answers.items[at..answers.size], edit bytes)
}

inline fn Encoder.put_sure(edit self, count: Size, edit bytes: [u8]) {
  spec start = (old self).coded()
  claim if start.is_ready() { @coded() == start.after_all(sure_yeses(count)) }

  var done: Size = 0
  loop {
    invariant if start.is_ready() { @coded() == start.after_all(sure_yeses(done)) }

    spec before = @coded()
    taken = @interval.take_sure(count - done, @interval.settling_span() + 1)
    proof if start.is_ready() {
      coded_sure(before, sure_yeses(taken))
      more_sure_yeses(start, done, taken)
      more_sure_yeses(start, done + taken, 1)
    }

    done += taken
    if done == count { return }
    @put_batches([sure_yes], edit bytes)
    done += 1
  }
}

fn Encoder.put_batches(edit self, chances: [Answer], edit bytes: [u8]) {
  spec start = (old self).coded()
  spec is_sound = start.is_ready() and are_chances(chances)
  claim if is_sound { @coded() == start.after_all(chances) }

  var at: Size = 0
  while at < chances.size {
    end = min(at + batch_size, chances.size)
    proof if is_sound { coded_up_to(start, chances, at, end) }
    size = @interval.put_each(chances[at..end], edit bytes, proof_only(@output))
    @output.extend(bytes[..size])
    at = end
  }
}

// Returns how many bytes it wrote. Each span waits for the last, so packing can't be faster than
// one product for each answer.
simd fn Interval.put_each(
  edit self,
  chances: [Answer],
  edit bytes: [u8],
  earlier: ProofOnly<List<u8>>,
) -> Size {
  spec start = (old self).coded(earlier)
  spec is_sound = start.is_ready() and are_chances(chances)
  claim result <= bytes.size
  claim if is_sound {
    @coded(earlier + bytes[..result]) == start.after_all(chances)
  }

  var interval = self, size: Size = 0
  for done, chance in chances {
    invariant if is_sound {
      interval.coded(earlier + bytes[..size]) == start.after_all(chances[..done])
    }

    spec next = start.after_all(chances[..done + 1])

    interval.narrow(chance)
    while interval.has_settled_byte() {
      spec now = interval.coded(earlier + bytes[..size])

      invariant if is_sound { now.spot.is_valid() and now.settled() == next }

      spec written = earlier + bytes[..size]
      bytes[size] = u8(interval.low >> 24)
      proof if is_sound { settles_a_byte(interval.coded(written)) }
      size += 1
      interval.drop_settled_byte()
    }
  }

  self = interval
  size
}

inline fn Interval.narrow(edit self, chance: Answer) {
  claim if old @span > 0 and value_of(chance) < 65_536 {
    @at(0) == (old self).at(0).narrowed(chance)
  }

  // A yes keeps span * chance / 65,536, rounded down. A no keeps the numbers above those, and
  // that's the same product with all of the fraction's bits flipped.
  fraction = u64.wrap(Int(chance)).rotate_right(16)
  prove if 0 <= chance < 65_536 { fraction == Int(chance) << 48 } by bits
  span = Int(fraction.mul_high(u64(@span)))
  proof if @span > 0 and value_of(chance) < 65_536 { both_spans(@span, value_of(chance)) }
  @low += (@span - span) & (Int(chance) >> 63)
  @span = span
}

pub fn Encoder.position(self) -> Position { Position { interval: @interval, size: @output.size } }

pub fn Encoder.finish(take self) -> List<u8> {
  claim @coded().ends_as(result)

  @output.put_be32(u32(@interval.low))
  @output
}

// The answers, or a position, need bytes that the input doesn't have.
pub data OutOfInput {}

// `offset` is how far the input's number is above the interval's lowest.
pub type Decoder { interval: Interval, offset: Word, input: [u8], at: Size }

// Whether what's left of its input codes just these answers, by these chances.
pub spec fn Decoder.will_give(self, chances: [Answer]) -> Bool {
  @is_in_step() and @spot().is_ready() and @spot().gives(@input, chances)
}

pub fn Decoder.new(input: [u8], start: Position = Position { size: 0 }) -> Decoder {
  claim every chances: List<Answer> {
    if start.gives(input, chances) { succeeds and result.will_give(chances) }
  }

  var decoder = Decoder { interval: Interval {}, offset: 0, input, at: 0 }
  decoder.jump(start)
  decoder
}

pub fn Decoder.jump(edit self, to: Position) {
  number = @input.be32(to.size) else fail OutOfInput {}
  offset = Word.of(Int(number) - to.interval.low) else fail OutOfInput {}
  (@interval, @offset, @at) = (to.interval, offset, to.size + 4)
}

pub inline fn Decoder.get(edit self, edit learned: Odds) -> Bool {
  // With the odds that the encoder had, it gets the answer that the encoder was given.
  claim every chances: List<Answer> {
    if (old self).will_give(chances) and are_by(chances, old learned, 1) {
      succeeds and result == (chances[0] >= 0) and @will_give(chances[1..])
    }
  }

  claim if succeeds { learned == odds.moved(old learned, result) }

  split = (@interval.span * odds.chance(learned)) >> 16
  spec is_yes = @offset <= split
  spec answer = odds.answer_by(learned, is_yes)
  prove every chances: List<Answer> {
    if @will_give(chances) and are_by(chances, learned, 1) {
      chances[0] == answer and @spot().narrowed(answer).leads_on(@input, chances[1..])
    }
  }

  if @offset <= split {
    @interval.span = split
    learned = odds.after(learned, 0)
    @read_settled()
    return true
  }

  @interval.low += split + 1
  @interval.span -= split + 1
  @offset -= split + 1
  learned = odds.after(learned, -1)
  @read_settled()
  false
}

// Takes up to `most` yeses in one context, and returns how many it took. It leaves to `get` any
// answer that's a no, settles a byte or has young odds.
pub inline fn Decoder.get_yeses(edit self, edit learned: Odds, most: Size) -> Size {
  claim result <= most and learned == odds.after_yeses(old learned, result)
  claim takes_yeses(old self, old learned, result, self)

  if learned >= 0 { return 0 }
  least_span = max(@offset, @interval.settling_span() + 1)
  count = if odds.is_sure(learned) {
    @interval.take_sure(most, least_span)
  } else {
    @interval.take_mature(edit learned, most, least_span)
  }

  proof if odds.is_sure(old learned) { sure_odds_stay(old @interval.span, old learned, count) }
  proof took_yeses(old self, old learned, count, self)
  count
}

inline fn Interval.take_mature(edit self, edit learned: Odds, most: Size, least_span: Int) -> Size {
  claim result <= most and learned == odds.after_yeses(old learned, result)
  claim @low == old @low and @span == span_after_yeses(old @span, old learned, result)
  claim result == 0 or @span >= least_span

  var mature: Mature = learned, count: Size = 0
  while count < most {
    split = (@span * odds.mature_chance(mature)) >> 16
    if split < least_span { break }
    @span = split
    mature = odds.after_yes(mature)
    count += 1
  }

  learned = mature
  count
}

inline fn Decoder.read_settled(edit self) {
  spec end = (old self).spot().settled()
  spec is_sound =
    (old self).is_in_step() and (old self).spot().suits(old @input) and end.suits(old @input)
  claim @input == old @input
  claim if is_sound { succeeds and @is_in_step() and @spot() == end }

  while @interval.has_settled_byte() {
    invariant if is_sound {
      @is_in_step() and @spot().suits(@input) and @spot().settled() == end
    }

    byte = @input.get(@at) else fail OutOfInput {}
    @at += 1
    @offset = (@offset << 8) + byte
    @interval.drop_settled_byte()
  }
}

pub fn Decoder.is_at_end(self) -> Bool {
  claim if @will_give([]) { result }

  @at == @input.size
}
