type Few = Int where -2 <= it <= 2

// A step of none is a pop. The merges before the first pop each come in a part of their own.
test "the queue matches a list that's kept sorted" (steps: List<(Few, Few, Bool)?>) {
  merges = List.filled_by(steps.size, seed => steps[seed].map(((bits, extra, is_pair)) => {
    Merge { seed, saving: i32(bits * 512 + extra), size: u8(1 + Int(is_pair)), from: 0, to: 1 }
  }))

  var parts = List<Levels>(), sorted = List<Merge>()
  for step in merges {
    merge = step else break
    var part = Levels()
    part.add(merge)
    parts.push(part)
    sorted.push(merge)
  }

  var queue = Queue(parts)
  for step in merges[sorted.size..] {
    if step is some(merge) {
      queue.push(merge)
      sorted.push(merge)
    } else {
      sorted.sort_by(merge => (merge.saving, 0 - Int(merge.size), merge.seed))
      expect queue.pop() == sorted.pop()
    }
  }
}

test "a merge comes back whole, however far its seed is from the last" (sample: Merge) {
  merges = [0, (1 << 24) - 1, (1 << 25) - 1, 5, 1 << 50].map(seed => {
    Merge { ..sample, seed, size: max(sample.size, 1) }
  })

  var level = Level {}, unpacked = List<Merge>()
  for merge in merges { level.add(merge) }
  level.unpack(level_of(sample), edit unpacked)
  expect unpacked == merges
}
