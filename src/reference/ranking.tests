// Hands out merges, best first, while keeping every crop within its drift.
//
// A merge that would take a crop too far isn't dropped, since a later merge the other way can make
// room for it. It waits in a line with the others between the same two classes.
import ./buckets { Buckets }
import ../grid { Class, class_count }
import ../rules { Rules }

// The speck that has the cell at index `seed` would change class. The saving is in the units of
// prices.stet.
pub data Merge { seed: Int, saving: i32, size: u8, from: Class, to: Class }

// Of two merges that save the same, the one that changes fewer cells is better.
fn Merge.priority(self) -> Int { Int(@saving) * 256 - @size }

fn is_better(a: Merge, b: Merge) -> Bool { a.priority() > b.priority() }

// A line has its smallest merge first, so that if that one doesn't fit, none does.
pub fn is_smaller(a: Merge, b: Merge) -> Bool {
  if a.size == b.size { is_better(a, b) } else { a.size < b.size }
}

// How many cells a class has gained on balance, and for a crop, how far that may be from 0.
pub data Balance { change: Int = 0, allowance: Size? }

pub fn Balance.has_room(self, gain: Int) -> Bool {
  allowance = @allowance else return true
  (@change + gain).abs() <= allowance
}

pub type Ranking {
  balances: List<Balance>,
  ranked: Buckets<Merge> = Buckets(),
  lines: List<Heap<Merge>> = [],
  line_between: Map<(Class, Class), Size> = Map(),
  lines_by_class: List<List<Size>>,
  changed: List<Class> = [],  // classes whose lines may have room since they were last looked at
}

pub fn Ranking.new(rules: Rules, areas: [Size; class_count]) -> Ranking {
  balances = List.filled_by(class_count, class => Balance {
    allowance: rules.drift(:whole_map, u8(class)).map(drift => drift.allowance(areas[class])),
  })

  Ranking { balances, lines_by_class: List.filled(class_count, []) }
}

pub fn Ranking.add(edit self, merge: Merge) { @ranked.push(merge.priority(), merge) }

// Removes and returns a merge that there's room for, or returns none if there's no such merge.
pub fn Ranking.next(edit self) -> Merge? {
  // The waiting merges have already had their turn, so they go first.
  if @next_waiting() is some(merge) { return merge }
  loop {
    merge = try @ranked.pop()
    if @has_room(merge) { return merge }
    @make_wait(merge)
  }
}

// Counts a merge that `next` has just returned as made.
pub fn Ranking.record(edit self, merge: Merge) {
  @balances[merge.from].change -= merge.size
  @balances[merge.to].change += merge.size
  @changed.push_unique(merge.from)
  @changed.push_unique(merge.to)
}

pub fn Ranking.has_room(self, merge: Merge) -> Bool {
  @balances[merge.from].has_room(-Int(merge.size)) and @balances[merge.to].has_room(merge.size)
}

fn Ranking.next_waiting(edit self) -> Merge? {
  loop {
    if @best_line(try @changed.last()) is some(line) { return @lines[line].pop(is_smaller) }
    _ = @changed.pop()
  }
}

// Returns the line, to or from this class, whose first merge is the best of those with room.
fn Ranking.best_line(self, class: Class) -> Size? {
  var best: (Size, Merge)? = none
  for line in @lines_by_class[class] {
    first = @lines[line].peek() else continue
    if best is some((_, rival)) and is_better(rival, first) { continue }
    if @has_room(first) { best = (line, first) }
  }

  (try best).0
}

fn Ranking.make_wait(edit self, merge: Merge) {
  line: Size = @line_between.get_or_insert((merge.from, merge.to), @lines.size)
  if line == @lines.size {
    @lines.push(Heap())
    @lines_by_class[merge.from].push(line)
    @lines_by_class[merge.to].push(line)
  }

  @lines[line].push(merge, is_smaller)
}
