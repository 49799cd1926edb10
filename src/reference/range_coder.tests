// A binary arithmetic coder. It codes a series of yes-or-no answers, each by odds that learn from
// the earlier answers, so that one that's easy to guess takes a small fraction of a bit.

// Chances are coded in 65,536ths, and no answer's chance is below this.
const least_chance = 4

// Each answer takes more than least_chance / 65,536 of a bit, so a byte can't hold this many.
pub const max_answers_per_byte = 8 * 65_536 / least_chance

// How far the odds move toward an answer, in 65,536ths, by how many they've seen. They begin as a
// plain average, and after 255 answers they start to forget the old ones.
const learning_rates: List<u16> = List.filled_by(256, seen => u16(2 * 65_536 / (2 * seen + 3)))

// The chance of a yes, as a fraction of 2^32.
pub type Odds { yes: u32, seen: u8 }

pub fn Odds.even() -> Odds { Odds { yes: 1 << 31, seen: 0 } }

inline fn Odds.learn(edit self, is_yes: Bool) {
  // The steps round down, so they only reach a chance if they aim for the middle of it.
  goal = ((if is_yes { 65_536 - least_chance } else { least_chance }) << 16) + 0x8000
  @yes = u32(Int(@yes) + (((goal - Int(@yes)) * Int(learning_rates[@seen])) >> 16))
  if @seen < 255 { @seen += 1 }
}

// The numbers that the answers so far leave open, after the leading bytes on which they agree.
type Interval { low: u32 = 0, high: u32 = 0xffff_ffff }

// Returns the highest number that means yes.
inline fn Interval.split(self, odds: Odds) -> u32 {
  @low + u32((u64(@high - @low) * u64(odds.yes >> 16)) >> 16)
}

inline fn Interval.narrow(edit self, split: u32, is_yes: Bool) {
  if is_yes { @high = split } else { @low = split + 1 }
}

inline fn Interval.has_settled_byte(self) -> Bool { (@low >> 24) == (@high >> 24) }

inline fn Interval.drop_settled_byte(edit self) {
  @low = @low <<% 8
  @high = (@high <<% 8) | 0xff
}

pub type Encoder { interval: Interval, output: List<u8> }

pub fn Encoder.new() -> Encoder { Encoder { interval: Interval {}, output: [] } }

pub inline fn Encoder.put(edit self, edit odds: Odds, is_yes: Bool) {
  @interval.narrow(@interval.split(odds), is_yes)
  odds.learn(is_yes)
  while @interval.has_settled_byte() {
    @output.push(u8(@interval.low >> 24))
    @interval.drop_settled_byte()
  }
}

pub fn Encoder.finish(take self) -> List<u8> {
  @output.put_be32(@interval.low)
  @output
}

// The answers need more bytes than there are.
pub data OutOfInput {}

pub type Decoder { interval: Interval, number: u32, input: [u8], at: Size }

pub fn Decoder.new(input: [u8]) -> Decoder {
  number = input.be32(0) else fail OutOfInput {}
  Decoder { interval: Interval {}, number, input, at: 4 }
}

pub inline fn Decoder.get(edit self, edit odds: Odds) -> Bool {
  split = @interval.split(odds)
  is_yes = @number <= split
  @interval.narrow(split, is_yes)
  odds.learn(is_yes)
  while @interval.has_settled_byte() {
    byte = @input.get(@at) else fail OutOfInput {}
    @at += 1
    @number = (@number <<% 8) | u32(byte)
    @interval.drop_settled_byte()
  }

  is_yes
}

pub fn Decoder.is_at_end(self) -> Bool { @at == @input.size }
