// Searches for how many merges it takes for the packed map to fit its budget.
//
// It tries checkpoints as it merges, and then the last merges if none of those fits. Once it has a
// map that fits and an earlier one that doesn't, it narrows the gap between them.
//
// Packing is the only way to learn an exact size, and reads the whole map, so it's done sparingly.
// Neither the merges nor the checkpoints depend on the budget. So the smallest size that one run
// reports is a budget that another will meet. A sweep is never undone, so the search starts there.
//
// Guesses at what will fit only decide which work is done at the same time. They never change the
// answer.
import parallel
import ./appraiser { Appraiser }
import ./bands { BandedMap }
import ./dead_end
import ./history { History, Version }
import ./merger { Merger }
import ./packer { Packed, Packing }
import ./prices { units_per_byte }
import ./rules { Rules, SpeckSize }
import ./zones { Zones }

// There's a checkpoint each time the estimated savings grow by this part of the original's size.
const checkpoints_per_map = 6

// The prices are the original's. So if a sweep turns one pattern into another, later merges can
// seem to save thousands of times the map's size. The checkpoints are then spread over that.
const most_checkpoints_after_sweep = 24

// The last merges are searched in this many parts, until sizes differ by under 1 in `flatness`.
const tail_parts = 8
const flatness = 256

// The packed map after some of the merges, if it fits the budget, and its size if it doesn't.
pub data Under { merge_count: Size, packing: Packing }
data Over { merge_count: Size, size: Size }

pub data Reached { history: History, unmerged_size: Size, swept_count: Size, chosen: Under }

// No permitted merge remains.
pub data OverBudget { smallest_size: Size }

// Whether a version of this map was searched, and has no permitted merge.
pub spec fn has_met_dead_end(rules: Rules, zones: Zones, original: BandedMap) -> Bool {
  any dead_end.is_reached(_, _, last) returned _ {
    identical(last.original, original)
      and last.merge_count == last.history.merge_count()
      and dead_end.draft_of(rules, zones.cells, last).keeps_rules()
      and dead_end.draft_of(rules, zones.cells, last).is_dead_end()
  }
}

// Whether the map was packed after `swept_count` merges, none of them larger than `max_size`, and
// is this file if it fitted the budget.
pub spec fn is_swept_if_that_fits(
  original: BandedMap,
  max_size: SpeckSize,
  swept_count: Size,
  budget: Size,
  file: List<u8>,
) -> Bool {
  any pack_swept(map, history, limit) returned outcome {
    identical(map, original)
      and limit == budget
      and history.merge_count() == swept_count
      and history.largest_merge <= max_size
      and if outcome is :fits(packing) { file == packing.file }
  }
}

pub fn reach(rules: Rules, zones: Zones, original: BandedMap, budget: Size) -> Reached
    fails OverBudget {
  claim if fails { has_met_dead_end(rules, zones, original) }
  claim if succeeds { result.chosen.packing.file.size <= budget }
  claim if succeeds and rules.sweep is some(size) {
    is_swept_if_that_fits(original, size, result.swept_count, budget, result.chosen.packing.file)
  }

  start = if rules.sweep is some(size) {
    start_swept(rules, zones, original, size, budget)
  } else {
    start_unmerged(rules, zones, original, budget)
  }

  Start { unmerged_size, swept_count, standing } = take start
  (history, chosen) = match take standing {
    :fits(merges, packing) => (merges, Under { merge_count: swept_count, packing })
    :over(merger, size, stride) => {
      search = Search { original, budget, start: Over { merge_count: swept_count, size } }
      search.run(rules, zones, merger, stride)
    }
  }

  Reached { history, unmerged_size, swept_count, chosen }
}

// The map before any search. That's the swept map, or the original if there's no sweep.
data Start { unmerged_size: Size, swept_count: Size, standing: Standing }

type Standing = fits(History, Packing) | over(merger: Merger, size: Size, stride: Int)

fn start_unmerged(rules: Rules, zones: Zones, original: BandedMap, budget: Size) -> Start {
  from zones, original

  // Ranking the specks is wasted on a map that already fits, so one that's likely to is packed
  // first. Its price says whether it is. But few maps need a bit for each cell, so with a budget
  // that large even the pricing is put off.
  is_ample = original.width * original.height / 8 <= budget
  priced: Appraiser? = if is_ample { none } else { Appraiser(rules, original) }
  is_likely_to_fit = is_ample or (priced is some(known) and estimated_size(known) <= budget)
  var early: Packed? = if is_likely_to_fit { pack_unmerged(original, budget) } else { none }
  if early is some(:fits(packing)) { return start_that_fits(original, packing) }

  // Any other map is packed while the merges that it's likely to need are made.
  judge = priced else Appraiser(rules, original)
  estimate = estimated_size(judge)
  likely_goal = likely_need(estimate, budget).round_up(stride_for(estimate) + 1)
  var merger = Merger(rules, zones, original, judge)
  (unmerged, _) = parallel.both_complete(
    () => early.take() else pack_unmerged(original, budget),
    () => while merger.history.total_saving < likely_goal and merger.merge_next() {},
  )

  match take unmerged {
    :fits(packing) => start_that_fits(original, packing)
    :over(size) => {
      Start { unmerged_size: size, swept_count: 0, standing: :over(merger, size, stride_for(size)) }
    }
  }
}

fn start_that_fits(original: BandedMap, take unmerged: Packing) -> Start {
  unmerged_size = unmerged.file.size
  Start { unmerged_size, swept_count: 0, standing: :fits(History(original), unmerged) }
}

fn start_swept(
  rules: Rules,
  zones: Zones,
  original: BandedMap,
  max_size: SpeckSize,
  budget: Size,
) -> Start {
  from zones

  var merger = Merger(rules, zones, original, Appraiser(rules, original))
  (unmerged_size, _) = parallel.both_complete(
    () => pack_unmerged(original, budget: 0).size(),
    () => while merger.merge_next() {},
  )

  if merger.history.largest_merge > max_size { panic("the sweep absorbed too large a patch") }

  merger.file_history()
  swept_count = merger.history.merge_count()
  swept = pack_swept(original, merger.history, budget)
  standing: Standing = match take swept {
    :fits(packing) => :fits(merger.into_history(), packing)
    :over(size) => {
      merger.end_sweep(original)
      stride = max(stride_for(unmerged_size), merger.price() / most_checkpoints_after_sweep)
      :over(merger, size, stride)
    }
  }

  Start { unmerged_size, swept_count, standing }
}

fn estimated_size(judge: Appraiser) -> Size { judge.prices.whole_map / units_per_byte }

// The estimated saving from one checkpoint to the next.
fn stride_for(unmerged_size: Size) -> Int { unmerged_size * units_per_byte / checkpoints_per_map }

// Merges save a little more than their estimates, since the coder learns that specks are rarer.
fn likely_need(size: Size, budget: Size) -> Int { max(size - budget, 0) * units_per_byte * 15 / 16 }

fn pack_unmerged(original: BandedMap, budget: Size) -> Packed {
  history = History(original)
  packer.pack(Version { original, history, merge_count: 0 }, budget)
}

fn pack_swept(original: BandedMap, history: History, budget: Size) -> Packed {
  packer.pack(Version { original, history, merge_count: history.merge_count() }, budget)
}

// A search for a map that fits, from one that doesn't.
data Search { original: read BandedMap, budget: Size, start: Over }

// The map comes to fit somewhere between these two.
data Bracket { over: Over, under: Under }

// How a stage of the search ended.
type Finding = fits(Bracket) | over(smallest_size: Size)

fn Search.run(
  self,
  rules: Rules,
  zones: Zones,
  take merger: Merger,
  stride: Int,
) -> (History, Under) fails OverBudget {
  claim if fails { has_met_dead_end(rules, zones, @original) }
  claim if succeeds { result.1.packing.file.size <= @budget }

  var finding = @try_checkpoints(edit merger, stride)
  history = merger.into_history()
  if finding is :over(size) { finding = @try_tail(history, size) }

  match take finding {
    :fits(bracket) => {
      Bracket { over, under } = take bracket
      chosen = @narrow(history, over, under)
      (history, chosen)
    }
    :over(smallest_size) => {
      last = Version { original: @original, history, merge_count: history.merge_count() }
      if not dead_end.is_reached(rules, zones, last) {
        panic("the merges didn't end where the rules do")
      }

      fail OverBudget { smallest_size }
    }
  }
}

// Merges until the map fits at a checkpoint, or no merge remains.
fn Search.try_checkpoints(self, edit merger: Merger, stride: Int) -> Finding {
  var latest = Checkpoint { merge_count: @start.merge_count }, is_last_round = false
  var last_miss = @start, smallest_size = @start.size
  while not is_last_round {
    // All the checkpoints up to the first that's likely to fit are packed at once.
    var counts = List<Size>()
    loop {
      is_last_round = not latest.advance(edit merger, stride)
      if is_last_round { break }
      counts.push(latest.merge_count)
      if latest.saving >= likely_need(@start.size, @budget) { break }
    }

    merger.file_history()
    merger.free_map_if_finished()
    Round { misses, first_fit } = @pack_round(merger.history, counts)
    for miss in misses {
      (last_miss, smallest_size) = (miss, min(smallest_size, miss.size))
    }

    if take first_fit is some(under) { return :fits(Bracket { over: last_miss, under }) }
  }

  :over(smallest_size)
}

// The saving is counted from the start of the search.
data Checkpoint { merge_count: Size, saving: Int = 0 }

// Moves to the next checkpoint, and makes any merges up to it. Returns false if no merge remained.
fn Checkpoint.advance(edit self, edit merger: Merger, stride: Int) -> Bool {
  (start, goal) = (@merge_count, @saving + stride)
  while @saving < goal and (@merge_count < merger.history.merge_count() or merger.merge_next()) {
    @saving += merger.history.savings[@merge_count]
    @merge_count += 1
  }

  @merge_count > start
}

// The last merges seem to cost more than they save, so they have no checkpoint before their end.
// Yet the map can be smallest anywhere among them: taking one tree from an orchard spoils its
// pattern, but taking them all leaves a plain field. So this closes in on the smallest that it
// sees.
fn Search.try_tail(self, history: History, smallest_so_far: Size) -> Finding {
  var low = most_saving_count(history.savings, @start.merge_count), high = history.merge_count()
  var smallest_size = smallest_so_far
  loop {
    var counts = List.filled_by(tail_parts + 1, k => Size(low + (high - low) * k / tail_parts))
    counts.dedup()
    Round { misses, first_fit } = @pack_round(history, counts)
    if take first_fit is some(under) {
      return :fits(Bracket { over: misses.last() else @start, under })
    }

    sizes = misses.map(miss => miss.size)
    best = sizes.find_min_by(size => size) else panic("at least one version was packed")
    smallest_size = min(smallest_size, sizes[best])
    (before, after) = (max(best - 1, 0), min(best + 1, sizes.size - 1))
    rise = max(sizes[before], sizes[after]) - sizes[best]
    if high - low <= tail_parts or rise * flatness < sizes[best] { return :over(smallest_size) }
    (low, high) = (counts[before], counts[after])
  }
}

// Returns the number of merges, from `fewest` up, after which the estimated saving is highest.
fn most_saving_count(savings: [i32], fewest: Size) -> Size {
  var best: Size = fewest, highest = 0, total = 0
  for at in fewest..savings.size {
    total += savings[at]
    if total > highest { (best, highest) = (at + 1, total) }
  }

  best
}

// The first of some maps that fits, and all those before it.
data Round { misses: List<Over>, first_fit: Under? }

// Packs the map after each number of merges, on all cores.
fn Search.pack_round(self, history: History, counts: [Size]) -> Round {
  var results = parallel.map(counts, merge_count => {
    packer.pack(Version { original: @original, history, merge_count }, @budget)
  })

  var misses = List<Over>()
  for merge_count in counts {
    match results.remove(0) {
      :over(size) => misses.push(Over { merge_count, size })
      :fits(packing) => return Round { misses, first_fit: Under { merge_count, packing } }
    }
  }

  Round { misses, first_fit: none }
}

// Returns a map that fills the budget exactly, or that wouldn't fit with one merge fewer.
fn Search.narrow(self, history: History, first_over: Over, take under: Under) -> Under {
  require under.packing.file.size <= @budget < first_over.size
  claim result.packing.file.size <= @budget

  var over = first_over, step = 0, was_under = true
  var ahead: (Size, Packed)? = none
  while under.merge_count - over.merge_count > 1 and under.packing.file.size < @budget {
    // The size falls almost in a straight line. Every fourth step halves, in case it doesn't.
    step += 1
    merge_count = if step % 4 == 0 {
      halfway(over.merge_count, under.merge_count)
    } else {
      inside = under.merge_count - over.merge_count - 1
      skipped = i128(inside) * (over.size - @budget) / (over.size - under.packing.file.size)
      over.merge_count + 1 + Int(skipped)
    }

    // Steps tend to land on the same side, so the next halving can be guessed and packed meanwhile.
    (low, high) = if was_under {
      (over.merge_count, merge_count)
    } else {
      (merge_count, under.merge_count)
    }

    middle = if ahead.take() is some((count, guessed)) and count == merge_count {
      guessed
    } else if step % 4 == 3 and high - low > 1 {
      (current, next) = parallel.both_complete(
        () => @repack(history, under, merge_count),
        () => @repack(history, under, halfway(low, high)),
      )
      ahead = (halfway(low, high), next)
      current
    } else {
      @repack(history, under, merge_count)
    }

    was_under = middle is :fits(_)
    match take middle {
      :fits(packing) => under = Under { merge_count, packing }
      :over(size) => over = Over { merge_count, size }
    }
  }

  under
}

fn halfway(low: Size, high: Size) -> Size { low + 1 + (high - low - 1) / 2 }

fn Search.repack(self, history: History, later: Under, merge_count: Size) -> Packed {
  claim if result is :fits(packing) { packing.file.size <= @budget }

  band = history.first_changed_band(merge_count, later.merge_count)
  later.packing.repack(band, Version { original: @original, history, merge_count }, @budget)
}
