// A binary arithmetic coder. It codes a series of yes-or-no answers, each by its chance, so that
// one that's easy to guess takes a small fraction of a bit.
import ./odds { Answer, Answers, Mature, Odds, Run, least_chance }

// Each answer takes more than least_chance / 65,536 of a bit, so a byte can't hold this many.
pub const max_answers_per_byte = 8 * 65_536 / least_chance

// Dividing by 2^sure_shift gives the least chance's share.
const sure_shift = 14
expect least_chance << sure_shift == 65_536

type Word = Int where 0 <= it < 1 << 32

// The numbers that the answers so far leave open, from `low` to `low + span`, after the leading
// bytes on which they agree.
pub data Interval { low: Word = 0, span: Word = 0xffff_ffff }

// The top byte is settled once the span is no more than this.
inline fn Interval.settling_span(self) -> Int { 0xff_ffff - (@low & 0xff_ffff) }

inline fn Interval.has_settled_byte(self) -> Bool { (@low & 0xff_ffff) + @span <= 0xff_ffff }

inline fn Interval.drop_settled_byte(edit self) {
  @low = (@low & 0xff_ffff) << 8
  @span = (@span << 8) + 0xff
}

// Takes up to `most` sure yeses, while they leave at least `least_span`. Returns how many it took.
inline fn Interval.take_sure(edit self, most: Size, least_span: Int) -> Size {
  // Negated, the span loses its share, rounded up, in just two instructions.
  var negated = 0 - @span, count: Size = 0
  while count < most {
    next = negated - (negated >> sure_shift)
    if next > 0 - least_span { break }
    negated = next
    count += 1
  }

  @span = 0 - negated
  count
}

// Where a coder is, after reading or writing this many bytes.
pub data Position { interval: Interval = Interval {}, size: Size }

pub data Encoder { interval: Interval = Interval {}, output: List<u8> = [] }

const most_bytes_per_answer = 4
const batch_size = 2048

// The answers have been through `odds.learn`.
pub fn Encoder.put(edit self, answers: Answers) {
  var bytes = [u8(0); most_bytes_per_answer * batch_size], at: Size = 0
  for run in answers.long_runs {
    @put_batches(answers.items[at..run.start], edit bytes)
    at = run.start
    loop {
      at += @interval.take_sure(run.end - at, @interval.settling_span() + 1)
      if at == run.end { break }
      @put_batches([65_536 - least_chance], edit bytes)
      at += 1
    }
  }

  @put_batches(answers.items[at..answers.size], edit bytes)
}

fn Encoder.put_batches(edit self, chances: [Answer], edit bytes: [u8]) {
  for batch in chances.chunks(batch_size) {
    size = @interval.put_each(batch, edit bytes)
    @output.extend(bytes[..size])
  }
}

// Returns how many bytes it wrote. Each span waits for the last, so packing can't be faster than
// one product for each answer.
simd fn Interval.put_each(edit self, chances: [Answer], edit bytes: [u8]) -> Size {
  var interval = self, size: Size = 0
  for chance in chances {
    // A yes keeps span * chance / 65,536, rounded down. A no keeps the numbers above those, and
    // that's the same product with all of the fraction's bits flipped.
    span = Int(u64.wrap(Int(chance)).rotate_right(16).mul_high(u64(interval.span)))
    interval.low += (interval.span - span) & (Int(chance) >> 63)
    interval.span = span
    while interval.has_settled_byte() {
      bytes[size] = u8(interval.low >> 24)
      size += 1
      interval.drop_settled_byte()
    }
  }

  self = interval
  size
}

pub fn Encoder.position(self) -> Position { Position { interval: @interval, size: @output.size } }

pub fn Encoder.finish(take self) -> List<u8> {
  @output.put_be32(u32(@interval.low))
  @output
}

// The answers, or a position, need bytes that the input doesn't have.
pub data OutOfInput {}

// `offset` is how far the input's number is above the interval's lowest.
pub type Decoder { interval: Interval, offset: Word, input: [u8], at: Size }

pub fn Decoder.new(input: [u8], start: Position = Position { size: 0 }) -> Decoder {
  var decoder = Decoder { interval: Interval {}, offset: 0, input, at: 0 }
  decoder.jump(start)
  decoder
}

pub fn Decoder.jump(edit self, to: Position) {
  number = @input.be32(to.size) else fail OutOfInput {}
  offset = Word.of(Int(number) - to.interval.low) else fail OutOfInput {}
  (@interval, @offset, @at) = (to.interval, offset, to.size + 4)
}

pub fn Decoder.position(self) -> Position { Position { interval: @interval, size: @at - 4 } }

pub inline fn Decoder.get(edit self, edit learned: Odds) -> Bool {
  split = (@interval.span * odds.chance(learned)) >> 16
  if @offset <= split {
    @interval.span = split
    learned = odds.after(learned, 0)
    @read_settled()
    return true
  }

  @interval.low += split + 1
  @interval.span -= split + 1
  @offset -= split + 1
  learned = odds.after(learned, -1)
  @read_settled()
  false
}

// Takes up to `most` yeses in one context, and returns how many it took. It leaves to `get` any
// answer that's a no, settles a byte or has young odds.
pub inline fn Decoder.get_yeses(edit self, edit learned: Odds, most: Size) -> Size {
  if learned >= 0 { return 0 }
  least_span = max(@offset, @interval.settling_span() + 1)
  if odds.is_sure(learned) { return @interval.take_sure(most, least_span) }

  var mature: Mature = learned, count: Size = 0
  while count < most {
    split = (@interval.span * odds.mature_chance(mature)) >> 16
    if split < least_span { break }
    @interval.span = split
    mature = odds.after_yes(mature)
    count += 1
  }

  learned = mature
  count
}

inline fn Decoder.read_settled(edit self) {
  while @interval.has_settled_byte() {
    byte = @input.get(@at) else fail OutOfInput {}
    @at += 1
    @offset = (@offset << 8) + byte
    @interval.drop_settled_byte()
  }
}

pub fn Decoder.is_at_end(self) -> Bool { @at == @input.size }
