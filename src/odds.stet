// The chance of a yes in each context, which is learned from the earlier answers there.
import hint

// In 65,536ths. No answer's chance is below `least_chance`.
pub type Chance = Int where 0 <= it < 65_536

pub const least_chance = 4

// Odds are kept as fractions of 2^32, and each answer moves them toward a goal. The steps round
// down, so they only reach a chance if they aim for the middle of it.
const yes_goal = ((65_536 - least_chance) << 16) + 0x8000
const no_goal = (least_chance << 16) + 0x8000
const half = 1 << 31

// How far the odds move, in 65,536ths, by how many answers they've seen. They begin as a plain
// average. After 255 answers they're *mature*, and start to forget the old ones.
const young_rates: List<u16> = List.filled_by(255, seen => u16(2 * 65_536 / (2 * seen + 3)))
const mature_rate = 255

// Mature odds are the fraction minus `yes_goal`, so that a yes is just a product and a shift.
pub type Mature = Int where 0 - yes_goal <= it < 0

// Young odds have their count of answers above the fraction. Its top bit is flipped, so that a new
// table is all zeros, and only takes memory where it's used.
pub type Odds = Int where 0 - yes_goal <= it < 255 << 32

// It has one spare entry at the end.
pub fn even_table(context_count: Size) -> List<Odds> { List.filled(context_count + 1, 0) }

// The contexts of a table that have seen an answer, and their odds.
pub type SavedOdds = List<(Size, Odds)>

// The table has to be new.
pub fn restore(edit learned: [Odds], saved: SavedOdds) {
  for (context, odds) in saved { learned[context] = odds }
}

pub inline fn mature_chance(odds: Mature) -> Chance { (odds + yes_goal) >> 16 }

pub inline fn chance(odds: Odds) -> Chance {
  if odds < 0 { return mature_chance(odds) }
  hint.cold_path()
  ((odds ^ half) >> 16) & 0xffff
}

pub inline fn after_yes(odds: Mature) -> Mature { (odds * (65_536 - mature_rate)) >> 16 }

// Whether a no has the least chance, and another yes would change nothing.
pub inline fn is_sure(odds: Odds) -> Bool { 0 - 65_536 / mature_rate <= odds < 0 }

// An answer as a mask, which is used in place of a branch that couldn't be predicted.
pub type NoMask = Int where -1 <= it <= 0

pub inline fn after(odds: Odds, if_no: NoMask) -> Odds {
  if odds < 0 {
    return (odds * (65_536 - mature_rate) + if_no * ((yes_goal - no_goal) * mature_rate)) >> 16
  }

  hint.cold_path()
  seen = odds >> 32
  fraction = (odds & 0xffff_ffff) ^ half
  goal = yes_goal + if_no * (yes_goal - no_goal)
  next = fraction + (((goal - fraction) * Int(young_rates[seen])) >> 16)
  if seen + 1 == young_rates.size { next - yes_goal } else { ((seen + 1) << 32) + (next ^ half) }
}

// A context or a chance. All of its bits are flipped if the answer was no.
pub type Answer = i32

pub const block_size = 64

// A run of answers on its way to the coder.
pub data Answers {
  items: List<Answer> = [],  // Those from `size` on are spare room.
  size: Size = 0,
  sure: List<(Size, Size)> = [],  // ranges of sure yeses, whose items aren't turned into chances
}

pub fn Answers.clear(edit self) {
  @size = 0
  @sure.clear()
}

// Replaces each answer's context by its chance, and learns from it.
pub simd fn learn(edit learned: [Odds], edit answers: Answers) {
  var start: Size = 0
  for at in 0..answers.size - block_size + 1 by block_size {
    context = answers.items[at]
    if context < 0 or not is_all(answers.items[at..at + block_size], context) { continue }

    if start < at { learn_each(edit learned, edit answers.items[start..at]) }
    start = at
    if not is_sure(learned[context]) { continue }

    start = at + block_size
    if edit answers.sure.last() is some(range) and range.1 == at {
      range.1 = start
    } else {
      answers.sure.push((at, start))
    }
  }

  learn_each(edit learned, edit answers.items[start..answers.size])
}

inline fn is_all(block: [Answer], answer: Answer) -> Bool {
  require block.size == block_size

  var differences: i32 = 0
  for k in 0..block_size { differences |= block[k] ^ answer }
  differences == 0
}

// Most answers repeat the context of a yes just before them, and reading back what was just stored
// is slow. So they take their odds from a register, and their *source* is the table's spare entry.
simd fn learn_each(edit learned: [Odds], edit answers: [Answer]) {
  hint.no_inline()
  spare = i32(learned.size - 1)
  var sources = [i32(0); 1024]
  for start in 0..answers.size by sources.size {
    edit batch = answers[start..min(start + sources.size, answers.size)]
    sources[0] = max(batch[0], ~batch[0])
    for k in 1..batch.size {
      context = max(batch[k], ~batch[k])
      sources[k] = if context == batch[k - 1] { spare } else { context }
    }

    learn_batch(edit learned, sources[..batch.size], edit batch)
  }
}

fn learn_batch(edit learned: [Odds], sources: [i32], edit batch: [Answer]) {
  require sources.size == batch.size

  hint.no_inline()
  var carried: Odds = 0
  for k in 0..batch.size {
    answer = Int(batch[k])
    if_no = answer >> 63
    stored = learned[sources[k]]
    odds = if sources[k] == learned.size - 1 { carried } else { stored }
    if odds < 0 {
      batch[k] = i32(mature_chance(odds) ^ if_no)
      learned[answer ^ if_no] = after(odds, if_no)
      carried = after_yes(odds)
    } else {
      hint.cold_path()
      batch[k] = i32(chance(odds) ^ if_no)
      carried = after(odds, if_no)
      learned[answer ^ if_no] = carried
    }
  }
}
