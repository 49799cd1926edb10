// Hands out merges, best first, while keeping every crop within its drift.
//
// A merge that would take a crop too far isn't dropped, since a later merge the other way can make
// room for it. It waits in a line with the others between the same two classes.
import ./grid { Class, class_count }
import ./levels { Levels, Merge, Queue }
import ./rules { Rules }

fn is_better(a: Merge, b: Merge) -> Bool { a.priority() > b.priority() }

// A line has its smallest merge first, so that if that one doesn't fit, none does.
fn is_smaller(a: Merge, b: Merge) -> Bool {
  if a.size == b.size { is_better(a, b) } else { a.size < b.size }
}

// How many more cells a class may lose, and how many it may gain.
data Room { to_lose: Int, to_gain: Int }

pub type Ranking {
  rooms: [Room; class_count],
  pub readonly queue: Queue,
  lines: List<Heap<Merge>> = [],
  line_between: Map<(Class, Class), Size> = Map(),
  lines_by_class: List<List<Size>>,
  changed: List<Class> = [],  // classes whose lines may have room since they were last looked at
}

pub fn Ranking.new(rules: Rules, areas: [Size; class_count], take parts: List<Levels>) -> Ranking {
  // A class that isn't a crop may lose or gain the whole map.
  whole_map = areas.sum(area => Int(area))
  var rooms = [Room { to_lose: whole_map, to_gain: whole_map }; class_count]
  for class, area in areas {
    drift = rules.drift(u8(class)) else continue
    rooms[class] = Room { to_lose: drift.allowance(area), to_gain: drift.allowance(area) }
  }

  Ranking { rooms, queue: Queue(parts), lines_by_class: List.filled(class_count, []) }
}

pub fn Ranking.add(edit self, merge: Merge) { @queue.push(merge) }

// Removes and returns a merge that there's room for, or returns none if there's no such merge.
pub fn Ranking.next(edit self) -> Merge? {
  // The waiting merges have already had their turn, so they go first.
  if @next_waiting() is some(merge) { return merge }
  loop {
    merge = try @queue.pop()
    if @has_room(merge) { return merge }
    @make_wait(merge)
  }
}

// Counts a merge that `next` has just returned as made.
pub fn Ranking.record(edit self, merge: Merge) {
  @grow(merge.from, 0 - Int(merge.size))
  @grow(merge.to, merge.size)
}

inline fn Ranking.grow(edit self, class: Class, gain: Int) {
  @rooms[class].to_lose += gain
  @rooms[class].to_gain -= gain
  if not @lines.is_empty() { @changed.push_unique(class) }
}

fn Ranking.has_room(self, merge: Merge) -> Bool {
  merge.size <= min(@rooms[merge.from].to_lose, @rooms[merge.to].to_gain)
}

fn Ranking.next_waiting(edit self) -> Merge? {
  loop {
    if @best_line(try @changed.last()) is some(line) { return @lines[line].pop(is_smaller) }
    _ = @changed.pop()
  }
}

// Returns the line, to or from this class, whose first merge is the best of those with room.
fn Ranking.best_line(self, class: Class) -> Size? {
  var best: (Size, Merge)? = none
  for line in @lines_by_class[class] {
    first = @lines[line].peek() else continue
    if best is some((_, rival)) and is_better(rival, first) { continue }
    if @has_room(first) { best = (line, first) }
  }

  (try best).0
}

fn Ranking.make_wait(edit self, merge: Merge) {
  line: Size = @line_between.get_or_insert((merge.from, merge.to), @lines.size)
  if line == @lines.size {
    @lines.push(Heap())
    @lines_by_class[merge.from].push(line)
    @lines_by_class[merge.to].push(line)
  }

  @lines[line].push(merge, is_smaller)
}
