// Merges until the packed map fits its budget at a checkpoint.
//
// Packing is the only way to learn an exact size, and reads the whole map, so it's done sparingly.
// Neither the merges nor the checkpoints depend on the budget. So the smallest size that one run
// reports is a budget that another will meet.
//
// Guesses at what will fit only decide which work is done at the same time. They never change the
// answer.
import parallel
import ./appraiser { Appraiser }
import ./bands { BandedMap }
import ./dead_end
import ./history { History, Version }
import ./merger { Merger }
import ./packer { Packed, Packing }
import ./prices { units_per_byte }
import ./rules { Rules }

// There's a checkpoint each time the estimated savings grow by this part of the original's size.
const checkpoints_per_map = 6

// The packed map after some of the merges, if it fits the budget, and its size if it doesn't.
pub data Under { merge_count: Size, packing: Packing }
pub data Over { merge_count: Size, size: Size }

// The map came to fit after `over`, unless it needed no merges.
pub data Reached { history: History, unmerged_size: Size, over: Over?, under: Under }

// No permitted merge remains.
pub data OverBudget { smallest_size: Size }

// Whether a version of this map was searched, and has no permitted merge.
pub spec fn has_met_dead_end(rules: Rules, original: BandedMap) -> Bool {
  any dead_end.is_reached(_, last) returned _ {
    identical(last.original, original)
      and last.merge_count == last.history.merge_count()
      and dead_end.draft_of(rules, last).keeps_rules()
      and dead_end.draft_of(rules, last).is_dead_end()
  }
}

pub fn reach(rules: Rules, original: BandedMap, budget: Size) -> Reached fails OverBudget {
  claim if fails { has_met_dead_end(rules, original) }

  // Few maps need a bit for each cell.
  var early = pack_unmerged_if(original.width * original.height / 8 <= budget, original, budget)
  if early is some(:fits(packing)) { return unchanged(original, packing) }

  judge = Appraiser(rules, original)
  estimate = judge.prices.whole_map / units_per_byte
  if early is none {
    early = pack_unmerged_if(estimate <= budget, original, budget)
  }

  if early is some(:fits(packing)) { return unchanged(original, packing) }

  var merger = Merger(rules, original, judge)
  likely_goal = likely_need(estimate, budget).round_up(stride(estimate) + 1)
  (unmerged, _) = parallel.both_complete(
    () => early else pack_unmerged(original, budget),
    () => while merger.history.total_saving < likely_goal and merger.merge_next() {},
  )

  match take unmerged {
    :fits(packing) => unchanged(original, packing)
    :over(size) => try_checkpoints(merger, rules, original, size, budget)
  }
}

fn stride(unmerged_size: Size) -> Int { unmerged_size * units_per_byte / checkpoints_per_map }

// Merges save a little more than their estimates, since the coder learns that specks are rarer.
fn likely_need(unmerged_size: Size, budget: Size) -> Int {
  max(unmerged_size - budget, 0) * units_per_byte * 15 / 16
}

fn pack_unmerged(original: BandedMap, budget: Size) -> Packed {
  history = History(original)
  packer.pack(Version { original, history, merge_count: 0 }, budget)
}

fn pack_unmerged_if(is_likely_to_fit: Bool, original: BandedMap, budget: Size) -> Packed? {
  if is_likely_to_fit { pack_unmerged(original, budget) } else { none }
}

fn unchanged(original: BandedMap, take packing: Packing) -> Reached {
  unmerged_size = packing.file.size
  under = Under { merge_count: 0, packing }
  Reached { history: History(original), unmerged_size, over: none, under }
}

data Checkpoint { merge_count: Size = 0, saving: Int = 0 }

fn try_checkpoints(
  take merger: Merger,
  rules: Rules,
  original: BandedMap,
  unmerged_size: Size,
  budget: Size,
) -> Reached fails OverBudget {
  claim if fails { has_met_dead_end(rules, original) }

  unmerged = Over { merge_count: 0, size: unmerged_size }
  var latest = Checkpoint {}, over = unmerged, smallest_size = unmerged_size, is_last_round = false
  while not is_last_round {
    // All the checkpoints up to the first that's likely to fit are packed at once.
    var counts = List<Size>()
    loop {
      is_last_round = not latest.advance(edit merger, stride(unmerged_size))
      if is_last_round { break }
      counts.push(latest.merge_count)
      if latest.saving >= likely_need(unmerged_size, budget) { break }
    }

    // The last merges cost more than they save, so the map is likely to be smallest before them.
    checkpoint_count = counts.size
    if is_last_round {
      counts.push_unique(most_saving_count(merger.history.savings))
    }

    merger.pause()
    var results = parallel.map(counts, merge_count => {
      packer.pack(Version { original, history: merger.history, merge_count }, budget)
    })

    for at, merge_count in counts {
      if at == checkpoint_count { over = unmerged }
      match results.remove(0) {
        :over(size) => over = Over { merge_count, size }
        :fits(packing) => {
          under = Under { merge_count, packing }
          return Reached { history: merger.into_history(), unmerged_size, over, under }
        }
      }

      smallest_size = min(smallest_size, over.size)
    }
  }

  last = Version { original, history: merger.history, merge_count: merger.history.merge_count() }
  if not dead_end.is_reached(rules, last) { panic("the merges didn't end where the rules do") }
  fail OverBudget { smallest_size }
}

// Moves to the next checkpoint, and makes any merges up to it. Returns false if no merge remained.
fn Checkpoint.advance(edit self, edit merger: Merger, step: Int) -> Bool {
  (start, goal) = (@merge_count, @saving + step)
  while @saving < goal and (@merge_count < merger.history.merge_count() or merger.merge_next()) {
    @saving += merger.history.savings[@merge_count]
    @merge_count += 1
  }

  @merge_count > start
}

// Returns the number of merges after which the estimated saving is highest.
fn most_saving_count(savings: [i32]) -> Size {
  var best: Size = 0, highest = 0, total = 0
  for at, saving in savings {
    total += saving
    if total > highest { (best, highest) = (at + 1, total) }
  }

  best
}
