// Merges until the packed map fits its budget at a checkpoint.
//
// Packing is the only way to learn an exact size, and reads the whole map, so it's done sparingly.
// Neither the merges nor the checkpoints depend on the budget. So the smallest size that one run
// reports is a budget that another will meet. A sweep is never undone, so the search starts there.
//
// Guesses at what will fit only decide which work is done at the same time. They never change the
// answer.
import parallel
import ./appraiser { Appraiser }
import ./bands { BandedMap }
import ./dead_end
import ./history { History, Version }
import ./merger { Merger }
import ./packer { Packed, Packing }
import ./prices { units_per_byte }
import ./rules { Rules, SpeckSize }
import ./zones { Zones }

// There's a checkpoint each time the estimated savings grow by this part of the original's size.
const checkpoints_per_map = 6

// The prices are the original's. So if a sweep turns one pattern into another, later merges can
// seem to save thousands of times the map's size. The checkpoints are then spread over that.
const most_checkpoints_after_sweep = 24

// The last merges are searched in this many parts, until sizes differ by under 1 in `flatness`.
const tail_parts = 8
const flatness = 256

// The packed map after some of the merges, if it fits the budget, and its size if it doesn't.
pub data Under { merge_count: Size, packing: Packing }
pub data Over { merge_count: Size, size: Size }

// The map came to fit after `over`, unless it needed no merges beyond the sweep's.
pub data Reached {
  history: History,
  unmerged_size: Size,
  swept_count: Size,
  over: Over?,
  under: Under,
}

// No permitted merge remains.
pub data OverBudget { smallest_size: Size }

// Whether a version of this map was searched, and has no permitted merge.
pub spec fn has_met_dead_end(rules: Rules, zones: Zones, original: BandedMap) -> Bool {
  any dead_end.is_reached(_, _, last) returned _ {
    identical(last.original, original)
      and last.merge_count == last.history.merge_count()
      and dead_end.draft_of(rules, zones.cells, last).keeps_rules()
      and dead_end.draft_of(rules, zones.cells, last).is_dead_end()
  }
}

// Whether the map was packed after `swept_count` merges, none of them larger than `max_size`, and
// is this file if it fitted the budget.
pub spec fn is_swept_if_that_fits(
  original: BandedMap,
  max_size: SpeckSize,
  swept_count: Size,
  budget: Size,
  file: List<u8>?,
) -> Bool {
  any pack_swept(map, history, limit) returned outcome {
    identical(map, original)
      and limit == budget
      and history.merge_count() == swept_count
      and history.largest_merge <= max_size
      and if outcome is :fits(packing) { file == packing.file }
  }
}

// The file, if there's no search left to make.
pub spec fn Reached.settled_file(self) -> List<u8>? {
  if @over is none { @under.packing.file } else { none }
}

pub fn reach(rules: Rules, zones: Zones, original: BandedMap, budget: Size) -> Reached
    fails OverBudget {
  claim if fails { has_met_dead_end(rules, zones, original) }
  claim if succeeds and rules.sweep is some(size) {
    is_swept_if_that_fits(original, size, result.swept_count, budget, result.settled_file())
  }

  if rules.sweep is some(size) { return sweep_and_reach(rules, zones, original, size, budget) }

  // Few maps need a bit for each cell.
  var early = pack_unmerged_if(original.width * original.height / 8 <= budget, original, budget)
  if early is some(:fits(packing)) { return unchanged(original, packing) }

  judge = Appraiser(rules, original)
  estimate = judge.prices.whole_map / units_per_byte
  if early is none {
    early = pack_unmerged_if(estimate <= budget, original, budget)
  }

  if early is some(:fits(packing)) { return unchanged(original, packing) }

  var merger = Merger(rules, zones, original, judge, rules.max_speck)
  likely_goal = likely_need(estimate, budget).round_up(stride(estimate) + 1)
  (unmerged, _) = parallel.both_complete(
    () => early else pack_unmerged(original, budget),
    () => while merger.history.total_saving < likely_goal and merger.merge_next() {},
  )

  match take unmerged {
    :fits(packing) => unchanged(original, packing)
    :over(size) => {
      start = Over { merge_count: 0, size }
      try_checkpoints(merger, rules, zones, original, size, start, stride(size), budget)
    }
  }
}

fn sweep_and_reach(
  rules: Rules,
  zones: Zones,
  original: BandedMap,
  max_size: SpeckSize,
  budget: Size,
) -> Reached fails OverBudget {
  claim if fails { has_met_dead_end(rules, zones, original) }
  claim if succeeds {
    is_swept_if_that_fits(original, max_size, result.swept_count, budget, result.settled_file())
  }

  var merger = Merger(rules, zones, original, Appraiser(rules, original), max_size)
  (unmerged_size, _) = parallel.both_complete(
    () => pack_unmerged(original, budget: 0).size(),
    () => while merger.merge_next() {},
  )

  if merger.history.largest_merge > max_size { panic("the sweep absorbed too large a patch") }

  merger.pause()
  swept_count = merger.history.merge_count()
  swept = pack_swept(original, merger.history, budget)
  match take swept {
    :fits(packing) => {
      under = Under { merge_count: swept_count, packing }
      Reached { history: merger.into_history(), unmerged_size, swept_count, over: none, under }
    }
    :over(size) => {
      merger.admit_larger_specks(original)
      start = Over { merge_count: swept_count, size }
      step = max(stride(unmerged_size), merger.price() / most_checkpoints_after_sweep)
      try_checkpoints(merger, rules, zones, original, unmerged_size, start, step, budget)
    }
  }
}

fn stride(unmerged_size: Size) -> Int { unmerged_size * units_per_byte / checkpoints_per_map }

// Merges save a little more than their estimates, since the coder learns that specks are rarer.
fn likely_need(size: Size, budget: Size) -> Int { max(size - budget, 0) * units_per_byte * 15 / 16 }

fn pack_unmerged(original: BandedMap, budget: Size) -> Packed {
  history = History(original)
  packer.pack(Version { original, history, merge_count: 0 }, budget)
}

fn pack_unmerged_if(is_likely_to_fit: Bool, original: BandedMap, budget: Size) -> Packed? {
  if is_likely_to_fit { pack_unmerged(original, budget) } else { none }
}

fn pack_swept(original: BandedMap, history: History, budget: Size) -> Packed {
  packer.pack(Version { original, history, merge_count: history.merge_count() }, budget)
}

fn unchanged(original: BandedMap, take packing: Packing) -> Reached {
  unmerged_size = packing.file.size
  under = Under { merge_count: 0, packing }
  Reached { history: History(original), unmerged_size, swept_count: 0, over: none, under }
}

// The saving is counted from the start of the search.
data Checkpoint { merge_count: Size, saving: Int = 0 }

// `start` is the swept map, or the original if there's no sweep. `step` is the estimated saving
// from one checkpoint to the next.
fn try_checkpoints(
  take merger: Merger,
  rules: Rules,
  zones: Zones,
  original: BandedMap,
  unmerged_size: Size,
  start: Over,
  step: Int,
  budget: Size,
) -> Reached fails OverBudget {
  claim if fails { has_met_dead_end(rules, zones, original) }

  swept_count = start.merge_count
  var latest = Checkpoint { merge_count: swept_count }
  var misses: List<Over> = [start], is_last_round = false
  while not is_last_round {
    // All the checkpoints up to the first that's likely to fit are packed at once.
    var counts = List<Size>()
    loop {
      is_last_round = not latest.advance(edit merger, step)
      if is_last_round { break }
      counts.push(latest.merge_count)
      if latest.saving >= likely_need(start.size, budget) { break }
    }

    merger.pause()
    if first_to_fit(original, merger.history, counts, budget, edit misses) is some(under) {
      history = merger.into_history()
      return Reached { history, unmerged_size, swept_count, over: misses.last(), under }
    }
  }

  // The search goes back over the merges, from the start.
  misses.push(start)
  if search_tail(original, merger.history, swept_count, budget, edit misses) is some(under) {
    history = merger.into_history()
    return Reached { history, unmerged_size, swept_count, over: misses.last(), under }
  }

  last = Version { original, history: merger.history, merge_count: merger.history.merge_count() }
  if not dead_end.is_reached(rules, zones, last) {
    panic("the merges didn't end where the rules do")
  }

  fail OverBudget { smallest_size: misses.map(over => over.size).min() else start.size }
}

// Packs the map after each number of merges. Those before the first that fits go in `misses`.
fn first_to_fit(
  original: BandedMap,
  history: History,
  counts: [Size],
  budget: Size,
  edit misses: List<Over>,
) -> Under? {
  var results = parallel.map(counts, merge_count => {
    packer.pack(Version { original, history, merge_count }, budget)
  })

  for merge_count in counts {
    match results.remove(0) {
      :over(size) => misses.push(Over { merge_count, size })
      :fits(packing) => return Under { merge_count, packing }
    }
  }

  none
}

// The last merges seem to cost more than they save, so they have no checkpoint before their end.
// Yet the map can be smallest anywhere among them: taking one tree from an orchard spoils its
// pattern, but taking them all leaves a plain field. So this closes in on the smallest that it
// sees.
fn search_tail(
  original: BandedMap,
  history: History,
  swept_count: Size,
  budget: Size,
  edit misses: List<Over>,
) -> Under? {
  var low = most_saving_count(history.savings, swept_count), high = history.merge_count()
  loop {
    var counts = List.filled_by(tail_parts + 1, k => Size(low + (high - low) * k / tail_parts))
    counts.dedup()
    if first_to_fit(original, history, counts, budget, edit misses) is some(under) { return under }

    sizes = misses.last_items(counts.size).map(over => over.size)
    best = sizes.find_min_by(size => size) else panic("at least one version was packed")
    (before, after) = (max(best - 1, 0), min(best + 1, sizes.size - 1))
    rise = max(sizes[before], sizes[after]) - sizes[best]
    if high - low <= tail_parts or rise * flatness < sizes[best] { return none }
    (low, high) = (counts[before], counts[after])
  }
}

// Moves to the next checkpoint, and makes any merges up to it. Returns false if no merge remained.
fn Checkpoint.advance(edit self, edit merger: Merger, step: Int) -> Bool {
  (start, goal) = (@merge_count, @saving + step)
  while @saving < goal and (@merge_count < merger.history.merge_count() or merger.merge_next()) {
    @saving += merger.history.savings[@merge_count]
    @merge_count += 1
  }

  @merge_count > start
}

// Returns the number of merges, from `fewest` up, after which the estimated saving is highest.
fn most_saving_count(savings: [i32], fewest: Size) -> Size {
  var best: Size = fewest, highest = 0, total = 0
  for at in fewest..savings.size {
    total += savings[at]
    if total > highest { (best, highest) = (at + 1, total) }
  }

  best
}
