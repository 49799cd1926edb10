// The chance of a yes in each context, which is learned from the earlier answers there.
part proofs/odds

// In 65,536ths. No answer's chance is below `least_chance`.
pub type Chance = Int where 0 <= it < 65_536

pub const least_chance = 4

// Odds are kept as fractions of 2^32, and each answer moves them toward a goal. The steps round
// down, so they only reach a chance if they aim for the middle of it.
const yes_goal = ((65_536 - least_chance) << 16) + 0x8000
const no_goal = (least_chance << 16) + 0x8000
const half = 1 << 31

// How far the odds move, in 65,536ths, by how many answers they've seen. They begin as a plain
// average. After 255 answers they're *mature*, and start to forget the old ones.
const young_rates: List<u16> = List.filled_by(255, seen => u16(2 * 65_536 / (2 * seen + 3)))
const mature_rate = 255

// Mature odds are the fraction minus `yes_goal`, so that a yes is just a product and a shift.
pub type Mature = Int where 0 - yes_goal <= it < 0

// Young odds have their count of answers above the fraction. Its top bit is flipped, so that a new
// table is all zeros, and only takes memory where it's used.
pub type Odds = Int where 0 - yes_goal <= it < 255 << 32

// It has one spare entry at the end.
pub fn even_table(context_count: Size) -> List<Odds> { List.filled(context_count + 1, 0) }

// The contexts of a table that have seen an answer, and their odds.
pub type SavedOdds = List<(Size, Odds)>

// The table has to be new.
pub fn restore(edit learned: [Odds], saved: SavedOdds) {
  for (context, odds) in saved { learned[context] = odds }
}

pub inline fn mature_chance(odds: Mature) -> Chance { (odds + yes_goal) >> 16 }

pub inline fn chance(odds: Odds) -> Chance {
  claim result == chance_by(odds)

  if odds < 0 { return mature_chance(odds) }
  ((odds ^ half) >> 16) & 0xffff
}

pub inline fn after_yes(odds: Mature) -> Mature { (odds * (65_536 - mature_rate)) >> 16 }

// Whether a no has the least chance, and another yes would change nothing.
pub inline fn is_sure(odds: Odds) -> Bool { 0 - 65_536 / mature_rate <= odds < 0 }

// An answer as a mask, which is used in place of a branch that couldn't be predicted.
pub type NoMask = Int where -1 <= it <= 0

pub inline fn after(odds: Odds, if_no: NoMask) -> Odds {
  claim result == moved(odds, if_no == 0)

  if odds < 0 {
    return (odds * (65_536 - mature_rate) + if_no * ((yes_goal - no_goal) * mature_rate)) >> 16
  }

  seen = odds >> 32
  fraction = (odds & 0xffff_ffff) ^ half
  goal = yes_goal + if_no * (yes_goal - no_goal)
  next = fraction + (((goal - fraction) * Int(young_rates[seen])) >> 16)
  prove fraction == (odds + half) % (1 << 32)
  prove 0 <= next < 1 << 32
  prove next ^ half == (next + half) % (1 << 32)
  if seen + 1 == young_rates.size { next - yes_goal } else { ((seen + 1) << 32) + (next ^ half) }
}

// The same rules in plain arithmetic, for claims.
pub spec fn chance_by(odds: Int) -> Int {
  claim 0 <= result < 65_536

  (odds + if odds < 0 { yes_goal } else { half }).floor_div(65_536).floor_mod(65_536)
}

pub spec fn moved(odds: Int, is_yes: Bool) -> Int {
  goal = if is_yes { yes_goal } else { no_goal }
  if odds < 0 {
    return odds + ((goal - yes_goal - odds) * mature_rate).floor_div(65_536)
  }

  (seen, fraction) = (odds / (1 << 32), (odds + half) % (1 << 32))
  next = fraction + ((goal - fraction) * (young_rates.get(min(seen, 255)) else 0)).floor_div(65_536)
  if seen == 254 { next - yes_goal } else { (seen + 1) * (1 << 32) + (next + half) % (1 << 32) }
}

pub spec fn after_yeses(odds: Int, count: Int) -> Int {
  decreases count

  if count <= 0 { odds } else { moved(after_yeses(odds, count - 1), true) }
}

// A context or a chance. All of its bits are flipped if the answer was no.
pub type Answer = i32

pub spec fn value_of(answer: Answer) -> Int {
  if answer >= 0 { answer } else { -1 - Int(answer) }
}

pub spec fn are_chances(answers: [Answer]) -> Bool {
  every answer in answers { value_of(answer) < 65_536 }
}

pub spec fn answer_by(odds: Int, is_yes: Bool) -> Answer {
  i32(if is_yes { chance_by(odds) } else { -1 - chance_by(odds) })
}

pub const sure_yes: Answer = 65_536 - least_chance

const block_size = 64

// Some blocks of yeses in the same context as the answer before them.
pub data Run { start: Size, end: Size }

// A series of answers on its way to the coder.
pub data Answers {
  items: List<Answer> = [],  // Those from `size` on are spare room.
  size: Size = 0,
  long_runs: List<Run> = [],
  asked: ProofOnly<List<Answer>> = proof_only([]),  // the items before they were marked
}

pub spec fn Answers.has_runs_in_order(self) -> Bool {
  @size <= @items.size
    and (every run in @long_runs { run.start <= run.end <= @size })
    and every j, later in @long_runs {
      every i in 0..j { @long_runs[i].end <= later.start }
    }
}

pub spec fn is_in_a_run(runs: [Run], at: Int) -> Bool {
  any run in runs { run.start <= at < run.end }
}

// What they stand for, once they've been through `learn`.
pub spec fn Answers.chances(self) -> List<Answer> {
  opaque

  claim result.size == @size
  claim every at, chance in result { chance == @chance_at(at) }

  range_list(0, @size).map(at => @chance_at(at))
}

pub spec fn Answers.chance_at(self, at: Int) -> Answer {
  if is_in_a_run(@long_runs, at) { sure_yes } else { @items.get(at) else 0 }
}

pub fn Answers.clear(edit self) {
  @size = 0
  @long_runs.clear()
}

// Most answers repeat the context of a yes just before them, and reading back odds that were just
// stored is slow. So this gives them the table's spare context, and they use a register instead.
pub simd fn Answers.mark_repeats(edit self, spare: Answer) {
  require @size <= @items.size, @long_runs.is_empty()
  spec asked = (old @items)[..old @size]
  claim @asked == asked and @are_marked(asked, spare, 0)

  @asked = proof_only(asked)
  var end = @size
  while end > block_size {
    end -= block_size
    if mark_block(edit @items, end, spare, proof_only(asked)) {
      add_block(edit @long_runs, end, spare, proof_only(asked))
    }
  }

  for at in reverse 1..end { @items[at] = mark_repeat(@items[at - 1], @items[at], spare) }

  @long_runs.reverse()
}

// Returns true if they're all yeses that repeat.
inline fn mark_block(
  edit items: [Answer],
  start: Size,
  spare: Answer,
  asked: ProofOnly<List<Answer>>,
) -> Bool {
  spec end = start + block_size
  proved require start > 0, end <= asked.size, is_marked_from(items, asked, spare, end)
  claim is_marked_from(items, asked, spare, start)
  claim if result {
    every at in start..end { marked(asked, at, spare) == spare }
  }

  edit block = items[start - 1..start + block_size]
  var changed = [i32(0); block_size], others: i32 = 0
  for k in 0..block_size { changed[k] = mark_repeat(block[k], block[k + 1], spare) }

  block[1..].copy_from(changed)
  for k in 0..block_size {
    invariant if others == 0 {
      every i in 0..k { changed[i] == spare }
    }

    others |= changed[k] ^ spare
  }

  others == 0
}

inline fn add_block(
  edit runs: List<Run>,
  start: Size,
  _spare: Answer,
  asked: ProofOnly<List<Answer>>,
) {
  proved require start + block_size <= asked.size
  proved require are_runs_back_to(runs, asked, _spare, start + block_size)
  proved require every at in start..start + block_size { marked(asked, at, _spare) == _spare }
  claim are_runs_back_to(runs, asked, _spare, start)

  if edit runs.last() is some(run) and run.start == start + block_size {
    run.start = start
  } else {
    runs.push(Run { start, end: start + block_size })
  }
}

inline fn mark_repeat(last: Answer, answer: Answer, spare: Answer) -> Answer {
  claim result
    == if value_of(answer) != last { answer } else if answer >= 0 { spare } else { -1 - spare }

  if_no = answer >> 31
  if answer ^ if_no == last { spare ^ if_no } else { answer }
}

// Replaces each answer's context by its chance, and learns from it. It leaves out the part of each
// long run whose odds are sure, and cuts the run down to that part.
pub fn learn(edit learned: [Odds], edit answers: Answers) {
  spec lesson = Lesson { table: old learned, asked: old answers.asked }
  spec is_sound =
    lesson.fits_table() and (old answers).are_marked(lesson.asked, old learned.size - 1, 0)

  // The odds and the chances are those of learning each answer in turn.
  claim if is_sound {
    learned == lesson.table_at(lesson.asked.size) and answers.are_chances_of(lesson)
  }

  var done: Size = 0, context = 0
  for k in 0..answers.long_runs.size {
    invariant if is_sound {
      lesson.is_at(done, learned, context) and answers.are_learned(lesson, k, done)
    }

    loop {
      invariant if is_sound {
        lesson.is_at(done, learned, context) and answers.are_learned(lesson, k, done)
      }

      Run { start, end } = answers.long_runs[k]
      context =
        learn_each(edit learned, context, edit answers.items[done..start], proof_only(lesson), done)

      if start == end or is_sure(learned[context]) {
        proof if is_sound {
          sure_run_teaches_nothing(lesson, start, end, learned, context)
        }

        break
      }

      done = start
      answers.long_runs[k].start += block_size
    }

    done = answers.long_runs[k].end
  }

  _ = learn_each(
    edit learned,
    context,
    edit answers.items[done..answers.size],
    proof_only(lesson),
    done,
  )
}

// Takes the context before these answers, and returns the last one's.
fn learn_each(
  edit learned: [Odds],
  last_context: Int,
  edit answers: [Answer],
  lesson: ProofOnly<Lesson>,
  _start: Size,
) -> Int {
  require 0 <= last_context < learned.size
  spec is_sound =
    lesson.is_at(_start, old learned, last_context) and lesson.has_marked(_start, old answers)
  claim if is_sound { lesson.is_at(_start + answers.size, learned, result) }
  claim if is_sound {
    every k, answer in answers { answer == lesson.chance(_start + k) }
  }

  var context = last_context, carried: Odds = learned[context]
  for done in 0..answers.size {
    spec at = _start + done

    invariant if is_sound { lesson.is_at(at, learned, context) }
    invariant if is_sound and lesson.answer(at - 1) >= 0 { carried == learned[context] }
    invariant if is_sound {
      every k in 0..done { answers[k] == lesson.chance(_start + k) }
    }

    if_no = Int(answers[done]) >> 63
    source = Int(answers[done]) ^ if_no
    prove source == value_of(answers[done]) and (if_no == 0) == (answers[done] >= 0)
    stored = learned[source]
    is_repeat = source == learned.size - 1
    odds = if is_repeat { carried } else { stored }
    context = if is_repeat { context } else { source }

    if odds < 0 {
      answers[done] = i32(mature_chance(odds) ^ if_no)
      learned[context] = after(odds, if_no)
      carried = after_yes(odds)
    } else {
      answers[done] = i32(chance(odds) ^ if_no)
      carried = after(odds, if_no)
      learned[context] = carried
    }

    prove answers[done] == answer_by(odds, if_no == 0)
  }

  context
}
