// Hands out merges, best first, while keeping every crop within its drift.
//
// A merge that would take a crop too far isn't dropped, since a later merge the other way can make
// room for it. It waits in a line with the others between the same two classes.
import ./grid { Areas, Class, class_count }
import ./levels { Levels, Queue }
import ./merge { Merge }
import ./rooms { Ledger, Rooms }
import ./rules { Rules }

// A line has its smallest merge first, so that if that one doesn't fit, none does.
fn is_smaller(a: Merge, b: Merge) -> Bool {
  (Int(a.size) << 32) - a.saving < (Int(b.size) << 32) - b.saving
}

// What's needed of the first merge in a line, to choose among the lines. Of two that are as good,
// the later line's ranks higher, since its number is the rank's low 16 bits.
data Front { rank: Int = no_rank, size: u8 = 0, from: Class = 0, to: Class = 0 }

const no_rank = Int.min_value()

pub type Ranking {
  pub readonly rooms: Rooms,
  queue: Queue,
  lines: List<Heap<Merge>> = [],
  fronts: List<Front> = [],
  // by the two classes, 1 more than the line's number, if there's one
  line_between: List<u16> = [],
  lines_by_class: List<List<Size>>,
  moved_up: Merge? = none,    // a merge that has just come to the front of its line
  changed: List<Class> = [],  // classes whose lines may have room since they were last looked at
}
  claim @fronts.size == @lines.size <= 65_536
  claim every line, front in @fronts { front.shows(line, @lines[line].peek()) }

spec fn Front.shows(self, line: Int, first: Merge?) -> Bool {
  merge = first else return @rank == no_rank
  @rank & 0xffff == line and (@size, @from, @to) == (merge.size, merge.from, merge.to)
}

pub spec fn Ranking.has_room_for(self, merge: Merge) -> Bool {
  @rooms.allow(merge.from, merge.to, merge.size)
}

pub fn Ranking.new(rules: Rules, areas: Areas, take parts: List<Levels>) -> Ranking {
  claim result.rooms.ledger == Ledger { rules, scope: :whole_map, before: areas, now: areas }

  Ranking {
    rooms: Rooms(rules, :whole_map, areas),
    queue: Queue(parts),
    lines_by_class: List.filled(class_count, []),
  }
}

pub fn Ranking.add(edit self, merge: Merge) { @queue.push(merge) }

// Adds many merges at once, after `next` has run out. Those in the lines go on waiting.
pub fn Ranking.refill(edit self, take parts: List<Levels>) {
  if @queue.pop() is not none { panic("the ranking is only refilled once it has run out") }
  @queue = Queue(parts)
}

// Removes and returns a merge that there's room for, or returns none if there's no such merge.
pub fn Ranking.next(edit self) -> Merge? {
  claim if result is some(merge) { @has_room_for(merge) }

  // The waiting merges have already had their turn, so they go first.
  if @next_waiting() is some(merge) { return merge }
  loop {
    merge = try @queue.pop()
    if @rooms.allow(merge.from, merge.to, merge.size) { return merge }
    @make_wait(merge)
  }
}

// Counts a merge that `next` has just returned as made.
pub fn Ranking.record(edit self, merge: Merge) {
  proved require @has_room_for(merge)
  claim @rooms.ledger == (old @rooms.ledger).after(merge.from, merge.to, merge.size)

  @rooms.record(merge.from, merge.to, merge.size)
  if @lines.is_empty() { return }
  for class in [merge.from, merge.to] { @changed.push_unique(class) }
}

// Returns a merge that may come soon, so that its cells can be fetched early.
pub inline fn Ranking.take_hint(edit self) -> Merge? { @moved_up.take() else @queue.upcoming() }

fn Ranking.next_waiting(edit self) -> Merge? {
  claim if result is some(merge) { @has_room_for(merge) }

  loop {
    if @best_line(try @changed.last()) is some(line) {
      merge = @lines[line].pop(is_smaller)
      @fronts[line] = front_of(@lines[line], line)
      @moved_up = @lines[line].peek()
      return merge
    }

    _ = @changed.pop()
  }
}

// Returns the line, to or from this class, whose first merge is the best of those with room.
fn Ranking.best_line(self, class: Class) -> Size? {
  claim if result is some(line) { @has_room_at(line) }

  var best = no_rank
  for line in @lines_by_class[class] {
    Front { rank, size, from, to } = @fronts[line]
    best = max(best, if @rooms.allow(from, to, size) { rank } else { no_rank })
  }

  if best == no_rank { none } else { best & 0xffff }
}

spec fn Ranking.has_room_at(self, line: Int) -> Bool {
  0 <= line < @lines.size and @lines[line].peek() is some(first) and @has_room_for(first)
}

fn Ranking.make_wait(edit self, merge: Merge) {
  @line_between.grow_to((Int(merge.from) + 1) * class_count, 0)
  pair = Int(merge.from) * class_count + merge.to
  if @line_between[pair] == 0 {
    for class in [merge.from, merge.to] { @lines_by_class[class].push(@lines.size) }
    @lines.push(Heap())
    @fronts.push(Front {})
    @line_between[pair] = u16(@lines.size)
  }

  line = Int(@line_between[pair]) - 1
  @lines[line].push(merge, is_smaller)
  @fronts[line] = front_of(@lines[line], line)
}

fn front_of(waiting: Heap<Merge>, line: Size) -> Front {
  claim if line < 65_536 { result.shows(line, waiting.peek()) }

  first = waiting.peek() else return Front {}
  Front { rank: first.priority() * 65_536 + line, size: first.size, from: first.from, to: first.to }
}
