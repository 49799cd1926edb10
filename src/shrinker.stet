// Merges just enough for the packed map to fit its budget.
//
// Packing is the only way to learn an exact size, and reads the whole map, so it's done sparingly:
// at checkpoints until the map fits, and then to find where between the last two it came to fit.
// Neither the merges nor the checkpoints depend on the budget. So the smallest size that one run
// reports is a budget that another will meet.
import ./audit
import ./bands { BandedMap }
import ./grid { Class, Grid }
import ./history { History, Version }
import ./merger { Merger }
import ./packed
import ./prices
import ./rules { Rules }

// There's a checkpoint each time the estimated savings grow by this part of the original's size.
const checkpoints_per_map = 6

pub data Shrunk { file: List<u8>, grid: Grid, merge_count: Size, unmerged_size: Size }

pub type Refusal =
  | unlisted_class(Class)             // It might be a warning, so no guess is safe.
  | over_budget(smallest_size: Size)  // No permitted merge remains.

// The packed map after some of the merges.
data Attempt { merge_count: Size, file: List<u8> }

fn attempt(original: BandedMap, history: History, merge_count: Size) -> Attempt {
  Attempt { merge_count, file: packed.pack(Version { original, history, merge_count }) }
}

pub fn shrink(rules: Rules, original: Grid, budget: Size) -> Shrunk fails Refusal {
  claim if succeeds { audit.obeys(rules, original.cells, result.grid.cells) }
  claim if succeeds { result.grid.width == original.width }
  claim if succeeds { result.file.size <= budget }
  claim if succeeds { packed.decode(result.file) == result.grid }

  for class, area in original.areas() {
    if area > 0 and rules.classes[class] is none { fail :unlisted_class(u8(class)) }
  }

  unmerged = Attempt { merge_count: 0, file: packed.encode(original) }
  chosen = if unmerged.file.size <= budget {
    unmerged
  } else {
    merge_to_fit(rules, original, unmerged, budget)
  }

  // The audit is of what a phone will see, so it covers the coder as well as the merges.
  grid = packed.decode(chosen.file) catch e { panic("the packed map is unreadable: {e.message}") }
  if grid.width != original.width or not audit.is_acceptable(rules, original.cells, grid.cells) {
    panic("the packed map breaks the rules")
  }

  Shrunk {
    file: chosen.file,
    grid,
    merge_count: chosen.merge_count,
    unmerged_size: unmerged.file.size,
  }
}

fn merge_to_fit(rules: Rules, original: Grid, unmerged: Attempt, budget: Size) -> Attempt
    fails Refusal {
  claim if succeeds { result.file.size <= budget }

  stride = unmerged.file.size * prices.units_per_byte / checkpoints_per_map
  map = BandedMap.of(original)
  var merger = Merger(rules, map), over = copy unmerged, smallest_size: Size = over.file.size
  while merge_to_checkpoint(edit merger, stride) {
    latest = attempt(map, merger.history, merger.history.merge_count())
    if latest.file.size <= budget {
      return narrow(map, merger.into_history(), over, latest, budget)
    }

    smallest_size = min(smallest_size, latest.file.size)
    over = latest
  }

  // The last merges cost more than they save, so the map is likely to be smallest before them.
  history = merger.into_history()
  best = attempt(map, history, most_saving_count(history.savings))
  if best.file.size <= budget { return narrow(map, history, unmerged, best, budget) }
  fail :over_budget(min(smallest_size, best.file.size))
}

// Returns false if no merge remained.
fn merge_to_checkpoint(edit merger: Merger, stride: Int) -> Bool {
  start = merger.history.merge_count()
  goal = merger.history.total_saving + stride
  while merger.merge_next() and merger.history.total_saving < goal {}
  merger.history.merge_count() > start
}

// Returns the number of merges after which the estimated saving is highest.
fn most_saving_count(savings: [i32]) -> Size {
  var best: Size = 0, highest = 0, total = 0
  for at, saving in savings {
    total += saving
    if total > highest { (best, highest) = (at + 1, total) }
  }

  best
}

// Returns an attempt that fills the budget exactly, or that wouldn't fit with one merge fewer.
fn narrow(
  map: BandedMap,
  history: History,
  take over: Attempt,
  take under: Attempt,
  budget: Size,
) -> Attempt {
  require under.file.size <= budget < over.file.size
  claim result.file.size <= budget

  var step = 0
  while under.merge_count - over.merge_count > 1 and under.file.size < budget {
    // The size falls almost in a straight line. Every fourth step halves, in case it doesn't.
    step += 1
    inside = under.merge_count - over.merge_count - 1
    skipped = if step % 4 == 0 {
      inside / 2
    } else {
      Int(i128(inside) * (over.file.size - budget) / (over.file.size - under.file.size))
    }

    middle = attempt(map, history, over.merge_count + 1 + skipped)
    if middle.file.size <= budget { under = middle } else { over = middle }
  }

  under
}
