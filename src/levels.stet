// A priority queue for millions of merges. They're filed in order of arrival by their whole bits
// saved, and each such level is sorted only when its turn comes.
import ./merge { Merge }

fn level_of(merge: Merge) -> Int { Int(merge.saving) >> 8 }

// Negative levels take the odd slots in a list.
fn slot_of(level: Int) -> Size {
  if level >= 0 { 2 * level } else { -2 * level - 1 }
}

// A level's merges are packed into a word each. From the lowest byte, that has the size, `from`,
// `to`, the place, the saving's low byte, and three bytes for the distance from the last seed. A
// word with a size of 0 has a whole seed instead, for when that distance won't fit.
data Level { words: List<u64> = [], last_seed: Size = 0 }

fn Level.add(edit self, merge: Merge) {
  if not (0 <= merge.seed - @last_seed < 1 << 24) {
    @words.push(u64(merge.seed) << 8)
    @last_seed = merge.seed
  }

  var word = u64(merge.seed - @last_seed)
  for byte in [u8(merge.saving & 0xff), merge.place, merge.to, merge.from, merge.size] {
    word = (word << 8) | u64(byte)
  }

  @words.push(word)
  @last_seed = merge.seed
}

fn Level.unpack(self, level: Int, edit merges: List<Merge>) {
  var seed: Size = 0
  for word in @words {
    [size, from, to, place, low_saving, ..] = word.le_bytes()
    if size == 0 {
      seed = Int(word >> 8)
    } else {
      seed += Int(word >> 40)
      merges.push(Merge { seed, saving: i32(level * 256 + low_saving), size, from, to, place })
    }
  }
}

// Merges by their level. Each core fills its own.
pub type Levels { by_slot: List<Level> }

pub fn Levels.new() -> Levels { Levels { by_slot: [] } }

pub fn Levels.add(edit self, merge: Merge) {
  slot = slot_of(level_of(merge))
  if slot >= @by_slot.size { @by_slot.grow_to(slot + 1, Level {}) }
  @by_slot[slot].add(merge)
}

// A merge that arrived after its level was sorted.
data Late { merge: Merge, arrival: Size }

fn is_before(a: Late, b: Late) -> Bool {
  a.merge.priority() + Int(a.arrival > b.arrival) > b.merge.priority()
}

pub type Queue {
  parts: List<Levels>,  // the lower levels, oldest part first
  level: Int = Int.max_value(),
  sorted: List<Merge> = [],  // what's left of `level`, with the best last
  scratch: List<Merge> = [],
  late: Heap<Late> = Heap(),
  late_count: Size = 0,
} where parts.size > 0

pub fn Queue.new(take parts: List<Levels>) -> Queue {
  parts.push(Levels())
  Queue { parts }
}

pub fn Queue.push(edit self, merge: Merge) {
  if level_of(merge) < @level {
    @parts[@parts.size - 1].add(merge)
  } else {
    @late_count += 1
    @late.push(Late { merge, arrival: @late_count }, is_before)
  }
}

// Removes the newest merge of the highest priority.
pub inline fn Queue.pop(edit self) -> Merge? {
  if @late.peek() is some(first) {
    if @sorted.last() is some(rival) and rival.priority() > first.merge.priority() {
      return @sorted.pop()
    }

    return @late.pop(is_before)?.merge
  }

  if @sorted.is_empty() { @sort_next_level() }
  @sorted.pop()
}

// Returns a merge that's likely to come after about a dozen others.
pub inline fn Queue.upcoming(self) -> Merge? { @sorted.get(@sorted.size - 12) }

fn Queue.sort_next_level(edit self) {
  var reach: Size = 0
  for part in @parts { reach = max(reach, part.by_slot.size / 2 + 1) }
  @level = min(@level, reach)
  while @sorted.is_empty() and @level > 0 - reach {
    @level -= 1
    for edit part in @parts {
      if edit part.by_slot.get(slot_of(@level)) is some(filed) {
        replace(edit filed, Level {}).unpack(@level, edit @sorted)
      }
    }
  }

  @scratch.clear()
  @scratch.extend(@sorted)
  sort_by_byte(@sorted, edit @scratch, merge => 255 - merge.size)
  sort_by_byte(@scratch, edit @sorted, merge => u8(merge.saving & 0xff))
}

// A stable counting sort.
inline fn sort_by_byte(merges: [Merge], edit sorted: [Merge], key: fn(Merge) -> u8) {
  var starts = [0; 256], total = 0
  for merge in merges { starts[key(merge)] += 1 }
  for edit start in starts { total += replace(edit start, total) }
  for merge in merges {
    edit start = starts[key(merge)]
    sorted[start] = merge
    start += 1
  }
}
