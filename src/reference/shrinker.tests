// This folder has a plain version of the program: a cell at a time, on one core. The tests
// check that the fast code gives the same bytes. Don't make the two share code.
//
// Makes any sweep, and then merges just enough for the packed map to fit its budget.
//
// Packing is the only way to learn an exact size, and reads the whole map, so it's done sparingly:
// at checkpoints until the map fits, and then to find where between the last two it came to fit.
// Neither the merges nor the checkpoints depend on the budget. So the smallest size that one run
// reports is a budget that another will meet.
import ./draft { Draft }
import ../grid { Class, Grid }
import ./merger { Merger }
import ./packed
import ../plain
import ./prices
import ../rules { Rules }

// There's a checkpoint each time the estimated savings grow by this part of the original's size.
const checkpoints_per_map = 6

// After a sweep, that's at least this part of the swept map's price, by the original's prices.
const most_checkpoints_after_sweep = 24

pub data Shrunk {
  file: List<u8>,
  grid: Grid,
  merge_count: Size,
  swept_count: Size,
  unmerged_size: Size,
}

pub type Refusal =
  | unlisted_class(Class)             // It might be a warning, so no guess is safe.
  | over_budget(smallest_size: Size)  // No permitted merge remains.

// The packed map after some of the merges.
data Attempt { merge_count: Size, file: List<u8> }

fn attempt(draft: Draft) -> Attempt {
  Attempt { merge_count: draft.merge_count, file: packed.encode(draft.grid) }
}

pub fn shrink(rules: Rules, zones: [u8], original: Grid, budget: Size) -> Shrunk fails Refusal {
  for class, area in plain.areas_of(original) {
    if area > 0 and rules.classes[class] is none { fail :unlisted_class(u8(class)) }
  }

  var merger = Merger(rules, original, zones)
  unmerged = attempt(merger.draft)
  var swept = copy unmerged
  var stride = unmerged.file.size * prices.units_per_byte / checkpoints_per_map
  if rules.sweep is not none {
    while merger.merge_next() {}
    merger.end_sweep()
    swept = attempt(merger.draft)
    price = prices.Prices(original).of_whole(merger.draft.grid)
    stride = max(stride, price / most_checkpoints_after_sweep)
  }

  chosen = if swept.file.size <= budget {
    swept
  } else {
    merge_to_fit(merger, stride, swept, budget)
  }

  Shrunk {
    file: chosen.file,
    grid: packed.decode(chosen.file) catch e { panic("{e.message}") },
    merge_count: chosen.merge_count,
    swept_count: swept.merge_count,
    unmerged_size: unmerged.file.size,
  }
}

fn merge_to_fit(take merger: Merger, stride: Int, swept: Attempt, budget: Size) -> Attempt
    fails Refusal {
  var over = copy swept
  var smallest_size: Size = over.file.size
  while merge_to_checkpoint(edit merger, stride) {
    latest = attempt(merger.draft)
    if latest.file.size <= budget { return narrow(merger.into_draft(), over, latest, budget) }
    smallest_size = min(smallest_size, latest.file.size)
    over = latest
  }

  search_tail(merger.into_draft(), swept, smallest_size, budget)
}

// Looks among the merges that seem to cost more than they save, in eighths, ever more closely.
fn search_tail(
  take draft: Draft,
  take over: Attempt,
  take smallest_size: Size,
  budget: Size,
) -> Attempt fails Refusal {
  var low = draft.most_saving_count(over.merge_count), high = draft.merge_count
  loop {
    var seen = List<Attempt>(), best = 0
    for eighths in 0..=8 {
      draft.wind_to(low + (high - low) * eighths / 8)
      if seen.any(earlier => earlier.merge_count == draft.merge_count) { continue }
      latest = attempt(draft)
      if latest.file.size <= budget { return narrow(draft, over, latest, budget) }
      seen.push(latest)
      if latest.file.size < seen[best].file.size { best = seen.size - 1 }
      over = latest
    }

    size = seen[best].file.size
    smallest_size = min(smallest_size, size)
    around = seen[max(best - 1, 0)..min(best + 2, seen.size)]
    if high - low <= 8 or around.all(near => near.file.size * 256 < size * 257) {
      fail :over_budget(smallest_size)
    }

    (low, high) = (around[0].merge_count, around[around.size - 1].merge_count)
  }
}

// Returns false if no merge remained.
fn merge_to_checkpoint(edit merger: Merger, stride: Int) -> Bool {
  start = merger.draft.merge_count
  goal = merger.draft.saving_after(start) + stride
  while merger.merge_next() and merger.draft.saving_after(merger.draft.merge_count) < goal {}
  merger.draft.merge_count > start
}

// Returns an attempt that fills the budget exactly, or that wouldn't fit with one merge fewer.
fn narrow(take draft: Draft, take over: Attempt, take under: Attempt, budget: Size) -> Attempt {
  require under.file.size <= budget < over.file.size

  var step = 0
  while under.merge_count - over.merge_count > 1 and under.file.size < budget {
    // The size falls almost in a straight line. Every fourth step halves, in case it doesn't.
    step += 1
    inside = under.merge_count - over.merge_count - 1
    skipped = if step % 4 == 0 {
      inside / 2
    } else {
      Int(i128(inside) * (over.file.size - budget) / (over.file.size - under.file.size))
    }

    draft.wind_to(over.merge_count + 1 + skipped)
    middle = attempt(draft)
    if middle.file.size <= budget { under = middle } else { over = middle }
  }

  under
}
