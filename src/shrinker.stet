// Merges just enough for the packed map to fit its budget.
//
// Packing is the only way to learn an exact size, and reads the whole map, so it's done sparingly:
// at checkpoints until the map fits, and then to find where between the last two it came to fit.
// Neither the merges nor the checkpoints depend on the budget. So the smallest size that one run
// reports is a budget that another will meet.
import parallel
import ./audit { Audit, Tally }
import ./bands { BandedMap }
import ./grid { Class }
import ./history { History, Version }
import ./merger { Merger }
import ./packed
import ./packer { Packed, Packing }
import ./prices
import ./rules { Rules }

// There's a checkpoint each time the estimated savings grow by this part of the original's size.
const checkpoints_per_map = 6

pub data Shrunk { file: List<u8>, tallies: List<Tally>, merge_count: Size, unmerged_size: Size }

pub type Refusal =
  | unlisted_class(Class)             // It might be a warning, so no guess is safe.
  | over_budget(smallest_size: Size)  // No permitted merge remains.

// The packed map after some of the merges, if it fits the budget, and its size if it doesn't.
data Under { merge_count: Size, packing: Packing }
data Over { merge_count: Size, size: Size }

fn pack_unmerged(original: BandedMap, budget: Size) -> Packed {
  claim if result is :fits(packing) { packing.file.size <= budget }

  history = History(original)
  packer.pack(Version { original, history, merge_count: 0 }, budget)
}

pub fn shrink(rules: Rules, original: BandedMap, budget: Size) -> Shrunk fails Refusal {
  claim if succeeds { result.file.size <= budget }
  tested claim if succeeds { is_faithful(rules, original, result) }

  for class, area in original.areas {
    if area > 0 and rules.classes[class] is none { fail :unlisted_class(u8(class)) }
  }

  match pack_unmerged(original, budget) {
    :fits(packing) => audited(
      rules,
      original,
      History(original),
      Under { merge_count: 0, packing },
      packing.file.size,
    )
    :over(size) => {
      (history, over, under) = merge_to_fit(rules, original, Over { merge_count: 0, size }, budget)
      audited(rules, original, history, narrow(original, history, over, under, budget), size)
    }
  }
}

// Whether the file unpacks to a map of the same shape that keeps the rules, and has these tallies.
spec fn is_faithful(rules: Rules, original: BandedMap, shrunk: Shrunk) -> Bool {
  shipped = packed.decode(shrunk.file) catch _ { return false }
  cells = original.whole().cells
  shipped.width == original.width
    and audit.obeys(rules, cells, shipped.cells)
    and (every class: Class {
      audit.is_tally_of(shrunk.tallies[class], class, cells, shipped.cells, cells.size)
    })
}

// The audit is of what a phone will see, so it covers the coder as well as the merges.
fn audited(
  rules: Rules,
  original: BandedMap,
  history: History,
  chosen: Under,
  unmerged_size: Size,
) -> Shrunk {
  claim result.file == chosen.packing.file

  Under { merge_count, packing } = chosen
  parts = parallel.filled_by(packing.section_count(), section => {
    var part = Audit(), before = List<Class>()
    packing.unpack_section(section, Version { original, history, merge_count }, (band, shipped) => {
      original.read_band(band, edit before)
      part.compare(before, shipped)
    }) catch _ {
      panic("the packed map doesn't read back")
    }

    part
  })

  var whole = Audit()
  for part in parts { whole.join(part) }
  if not whole.is_acceptable(rules, original.areas) { panic("the packed map breaks the rules") }
  Shrunk { file: packing.file, tallies: whole.tallies(original.areas), merge_count, unmerged_size }
}

fn merge_to_fit(
  rules: Rules,
  original: BandedMap,
  unmerged: Over,
  budget: Size,
) -> (History, Over, Under) fails Refusal {
  stride = unmerged.size * prices.units_per_byte / checkpoints_per_map
  var merger = Merger(rules, original), over = unmerged, smallest_size = over.size
  while merge_to_checkpoint(edit merger, stride) {
    merge_count = merger.history.merge_count()
    match packer.pack(Version { original, history: merger.history, merge_count }, budget) {
      :fits(packing) => return (merger.into_history(), over, Under { merge_count, packing })
      :over(size) => over = Over { merge_count, size }
    }

    smallest_size = min(smallest_size, over.size)
  }

  // The last merges cost more than they save, so the map is likely to be smallest before them.
  history = merger.into_history()
  merge_count = most_saving_count(history.savings)
  match packer.pack(Version { original, history, merge_count }, budget) {
    :fits(packing) => (history, unmerged, Under { merge_count, packing })
    :over(size) => fail :over_budget(min(smallest_size, size))
  }
}

// Returns false if no merge remained.
fn merge_to_checkpoint(edit merger: Merger, stride: Int) -> Bool {
  start = merger.history.merge_count()
  goal = merger.history.total_saving + stride
  while merger.merge_next() and merger.history.total_saving < goal {}
  merger.history.merge_count() > start
}

// Returns the number of merges after which the estimated saving is highest.
fn most_saving_count(savings: [i32]) -> Size {
  var best: Size = 0, highest = 0, total = 0
  for at, saving in savings {
    total += saving
    if total > highest { (best, highest) = (at + 1, total) }
  }

  best
}

// Returns a map that fills the budget exactly, or that wouldn't fit with one merge fewer.
fn narrow(
  original: BandedMap,
  history: History,
  take over: Over,
  take under: Under,
  budget: Size,
) -> Under {
  require under.packing.file.size <= budget < over.size
  claim result.packing.file.size <= budget

  var step = 0
  while under.merge_count - over.merge_count > 1 and under.packing.file.size < budget {
    // The size falls almost in a straight line. Every fourth step halves, in case it doesn't.
    step += 1
    inside = under.merge_count - over.merge_count - 1
    skipped = if step % 4 == 0 {
      inside / 2
    } else {
      Int(i128(inside) * (over.size - budget) / (over.size - under.packing.file.size))
    }

    merge_count = over.merge_count + 1 + skipped
    band = history.first_changed_band(merge_count, under.merge_count)
    match under.packing.repack(band, Version { original, history, merge_count }, budget) {
      :fits(packing) => under = Under { merge_count, packing }
      :over(size) => over = Over { merge_count, size }
    }
  }

  under
}
