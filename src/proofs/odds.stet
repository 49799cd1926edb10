// Why marking repeats and skipping long runs don't change what's learned.
part of odds

// A table of odds, and the answers that it's about to learn from, each with its context.
pub spec data Lesson { table: List<Int>, asked: List<Answer> }

// The table after some of the answers, which are learned one at a time.
pub spec fn Lesson.table_at(self, at: Int) -> List<Int> {
  opaque

  decreases at
  claim result.size == @table.size

  if at <= 0 { return @table }
  (table, context) = (@table_at(at - 1), value_of(@answer(at - 1)))
  if context >= table.size { return table }
  table.with_item_at(context, moved(table[context], @answer(at - 1) >= 0))
}

spec fn Lesson.answer(self, at: Int) -> Answer {
  if 0 <= at < @asked.size { @asked[at] } else { -1 }
}

// An answer, with its chance in place of its context.
pub spec fn Lesson.chance(self, at: Int) -> Answer {
  opaque

  claim value_of(result) < 65_536

  answer_by(@table_at(at).get(value_of(@answer(at))) else 0, @answer(at) >= 0)
}

pub spec fn Lesson.chances(self) -> List<Answer> {
  opaque

  claim result.size == @asked.size
  claim every at, chance in result { chance == @chance(at) }

  range_list(0, @asked.size).map(at => @chance(at))
}

pub spec fn as_table(learned: [Odds]) -> List<Int> { learned }

pub spec fn Lesson.from(self, start: Int) -> Lesson {
  require 0 <= start <= @asked.size

  Lesson { table: @table_at(start), asked: @asked[start..] }
}

pub proof fn rest_of_lesson(lesson: Lesson, start: Int) {
  require 0 <= start <= lesson.asked.size
  claim lesson.from(start).chances() == lesson.chances()[start..]

  prove every k in 0..lesson.asked.size - start {
    lesson.from(start).chance(k) == lesson.chance(start + k)
  } by {
    later_table(lesson, start, k)
  }
}

proof fn later_table(lesson: Lesson, start: Int, count: Int) {
  require 0 <= start <= lesson.asked.size, count >= 0
  decreases count
  claim lesson.from(start).table_at(count) == lesson.table_at(start + count)

  if count > 0 { later_table(lesson, start, count - 1) }
}

spec fn Lesson.spare(self) -> Int { @table.size - 1 }

pub spec fn Lesson.fits_table(self) -> Bool {
  every answer in @asked { value_of(answer) < @spare() }
}

spec fn marked(asked: [Answer], at: Int, spare: Int) -> Int {
  if not (0 <= at < asked.size) { return 0 }
  if at == 0 or value_of(asked[at]) != asked[at - 1] { return asked[at] }
  if asked[at] >= 0 { spare } else { -1 - spare }
}

spec fn Run.is_long(self, asked: [Answer], spare: Int) -> Bool {
  (@end - @start) % block_size == 0
    and every at in @start..@end { marked(asked, at, spare) == spare }
}

// Whether the answers from `start` on are as `mark_repeats` leaves them.
pub spec fn Answers.are_marked(self, asked: [Answer], spare: Int, start: Size) -> Bool {
  @has_runs_in_order()
    and asked.size == @size
    and (every at in start..@size { @items[at] == marked(asked, at, spare) })
    and every run in @long_runs { run.is_long(asked, spare) }
}

spec fn is_marked_from(items: [Answer], asked: [Answer], spare: Int, start: Int) -> Bool {
  asked.size <= items.size and every at, answer in asked {
    items[at] == if at < start { answer } else { marked(asked, at, spare) }
  }
}

spec fn Lesson.has_marked(self, start: Int, items: [Answer]) -> Bool {
  start + items.size <= @asked.size
    and every k, item in items { item == marked(@asked, start + k, @spare()) }
}

pub spec fn Answers.are_chances_of(self, lesson: Lesson) -> Bool {
  @has_runs_in_order()
    and @size == lesson.asked.size
    and every at, chance in @chances() { chance == lesson.chance(at) }
}

// The runs that have been found, working back as far as `end`.
spec fn are_runs_back_to(runs: [Run], asked: [Answer], spare: Int, end: Int) -> Bool {
  (every run in runs {
    end <= run.start <= run.end <= asked.size and run.is_long(asked, spare)
  })
    and every j, later in runs {
      every i in 0..j { later.end <= runs[i].start }
    }
}

spec fn Lesson.is_at(self, at: Int, learned: [Odds], context: Int) -> Bool {
  @fits_table() and learned == @table_at(at) and (at == 0 or context == value_of(@answer(at - 1)))
}

// Whether the answers before `done`, which are past `run_count` runs, have been learned.
spec fn Answers.are_learned(self, lesson: Lesson, run_count: Int, done: Size) -> Bool {
  done <= @size
    and @are_marked(lesson.asked, lesson.spare(), done)
    and (every at in 0..done { @chance_at(at) == lesson.chance(at) })
    and every k, run in @long_runs {
      if k < run_count { run.end <= done } else { done <= run.start }
    }
}

proof fn sure_run_teaches_nothing(
  lesson: Lesson,
  start: Int,
  end: Int,
  learned: [Odds],
  context: Int,
) {
  require 0 <= start <= end <= lesson.asked.size, lesson.is_at(start, learned, context)
  require start == end or (0 <= context < learned.size and is_sure(learned[context]))
  require every at in start..end { marked(lesson.asked, at, lesson.spare()) == lesson.spare() }
  decreases end
  claim lesson.is_at(end, learned, context)
  claim every at in start..end { lesson.chance(at) == sure_yes }

  if start < end {
    sure_run_teaches_nothing(lesson, start, end - 1, learned, context)
  }
}
