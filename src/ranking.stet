// Hands out merges, best first, while keeping every crop within its drift.
//
// A merge that would take a crop too far isn't dropped, since a later merge the other way can make
// room for it. It waits in a line with the others between the same two classes.
import ./audit
import ./grid { Areas, Class, class_count }
import ./levels { Levels, Merge, Queue }
import ./rules { Rules }

// A line has its smallest merge first, so that if that one doesn't fit, none does.
fn is_smaller(a: Merge, b: Merge) -> Bool {
  (Int(a.size) << 32) - a.saving < (Int(b.size) << 32) - b.saving
}

// How many more cells a class may lose, and how many it may gain.
data Room { to_lose: Int, to_gain: Int }

// What's needed of the first merge in a line, to choose among the lines. Of two that are as good,
// the later line's ranks higher, since its number is the rank's low 16 bits.
data Front { rank: Int = no_rank, size: u8 = 0, from: Class = 0, to: Class = 0 }

const no_rank = Int.min_value()

pub type Ranking {
  rooms: [Room; class_count],
  queue: Queue,
  lines: List<Heap<Merge>> = [],
  fronts: List<Front> = [],
  // by the two classes, 1 more than the line's number, if there's one
  line_between: List<u16> = [],
  lines_by_class: List<List<Size>>,
  moved_up: Merge? = none,    // a merge that has just come to the front of its line
  changed: List<Class> = [],  // classes whose lines may have room since they were last looked at
  pub readonly ledger: ProofOnly<Ledger>,
}
  // After every merge, each crop is within its drift.
  claim @ledger.is_within_drift()
  claim every class: Class { @rooms[class].suits(@ledger, class) }
  claim @fronts.size == @lines.size <= 65_536
  claim every line, front in @fronts { front.shows(line, @lines[line].peek()) }

// Each class's area at first, and after the merges that have been recorded.
pub spec data Ledger { rules: Rules, before: List<Int>, now: List<Int> }

pub spec fn Ledger.is_within_drift(self) -> Bool {
  @before.size == class_count and @now.size == class_count and every class: Class {
    audit.is_within_drift(@rules, :whole_map, class, @before[class], @now[class])
  }
}

pub spec fn Ledger.after(self, merge: Merge) -> Ledger {
  require @now.size == class_count

  var now = @now
  now[merge.from] -= merge.size
  now[merge.to] += merge.size
  Ledger { ..self, now }
}

spec fn Room.suits(self, ledger: Ledger, class: Class) -> Bool {
  (some(before), some(now)) = (ledger.before.get(class), ledger.now.get(class)) else return false
  min(@to_lose, @to_gain) >= 0
    and audit.is_within_drift(ledger.rules, :whole_map, class, before, now - @to_lose)
    and audit.is_within_drift(ledger.rules, :whole_map, class, before, now + @to_gain)
}

spec fn Front.shows(self, line: Int, first: Merge?) -> Bool {
  merge = first else return @rank == no_rank
  @rank & 0xffff == line and (@size, @from, @to) == (merge.size, merge.from, merge.to)
}

pub spec fn Ranking.has_room_for(self, merge: Merge) -> Bool {
  merge.size <= min(@rooms[merge.from].to_lose, @rooms[merge.to].to_gain)
}

pub fn Ranking.new(rules: Rules, areas: Areas, take parts: List<Levels>) -> Ranking {
  spec ledger = Ledger { rules, before: areas, now: areas }
  claim result.ledger == ledger

  // A class that isn't a crop may lose or gain the whole map.
  whole_map = areas.sum(area => Int(area))
  var rooms = [Room { to_lose: whole_map, to_gain: whole_map }; class_count]
  for class, area in areas {
    drift = rules.drift(:whole_map, u8(class)) else continue
    rooms[class] = Room { to_lose: drift.allowance(area), to_gain: drift.allowance(area) }
  }

  Ranking {
    rooms,
    queue: Queue(parts),
    lines_by_class: List.filled(class_count, []),
    ledger: proof_only(ledger),
  }
}

pub fn Ranking.add(edit self, merge: Merge) { @queue.push(merge) }

// Removes and returns a merge that there's room for, or returns none if there's no such merge.
pub fn Ranking.next(edit self) -> Merge? {
  claim if result is some(merge) { @has_room_for(merge) }

  // The waiting merges have already had their turn, so they go first.
  if @next_waiting() is some(merge) { return merge }
  loop {
    merge = try @queue.pop()
    if @has_room(merge.from, merge.to, merge.size) { return merge }
    @make_wait(merge)
  }
}

// Counts a merge that `next` has just returned as made.
pub fn Ranking.record(edit self, merge: Merge) {
  proved require @has_room_for(merge)
  claim @ledger == (old @ledger).after(merge)

  @rooms[merge.from].grow(0 - Int(merge.size))
  @rooms[merge.to].grow(merge.size)
  @ledger = proof_only(@ledger.after(merge))
  if @lines.is_empty() { return }
  for class in [merge.from, merge.to] { @changed.push_unique(class) }
}

inline fn Room.grow(edit self, gain: Int) {
  @to_lose += gain
  @to_gain -= gain
}

inline fn Ranking.has_room(self, from: Class, to: Class, size: u8) -> Bool {
  size <= min(@rooms[from].to_lose, @rooms[to].to_gain)
}

// Returns a merge that may come soon, so that its cells can be fetched early.
pub inline fn Ranking.take_hint(edit self) -> Merge? { @moved_up.take() else @queue.upcoming() }

fn Ranking.next_waiting(edit self) -> Merge? {
  claim if result is some(merge) { @has_room_for(merge) }

  loop {
    if @best_line(try @changed.last()) is some(line) {
      merge = @lines[line].pop(is_smaller)
      @fronts[line] = front_of(@lines[line], line)
      @moved_up = @lines[line].peek()
      return merge
    }

    _ = @changed.pop()
  }
}

// Returns the line, to or from this class, whose first merge is the best of those with room.
fn Ranking.best_line(self, class: Class) -> Size? {
  claim if result is some(line) { @has_room_at(line) }

  var best = no_rank
  for line in @lines_by_class[class] {
    Front { rank, size, from, to } = @fronts[line]
    best = max(best, if @has_room(from, to, size) { rank } else { no_rank })
  }

  if best == no_rank { none } else { best & 0xffff }
}

spec fn Ranking.has_room_at(self, line: Int) -> Bool {
  0 <= line < @lines.size and @lines[line].peek() is some(first) and @has_room_for(first)
}

fn Ranking.make_wait(edit self, merge: Merge) {
  @line_between.grow_to((Int(merge.from) + 1) * class_count, 0)
  pair = Int(merge.from) * class_count + merge.to
  if @line_between[pair] == 0 {
    for class in [merge.from, merge.to] { @lines_by_class[class].push(@lines.size) }
    @lines.push(Heap())
    @fronts.push(Front {})
    @line_between[pair] = u16(@lines.size)
  }

  line = Int(@line_between[pair]) - 1
  @lines[line].push(merge, is_smaller)
  @fronts[line] = front_of(@lines[line], line)
}

fn front_of(waiting: Heap<Merge>, line: Size) -> Front {
  claim if line < 65_536 { result.shows(line, waiting.peek()) }

  first = waiting.peek() else return Front {}
  Front { rank: first.priority() * 65_536 + line, size: first.size, from: first.from, to: first.to }
}
