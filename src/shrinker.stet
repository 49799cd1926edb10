// Makes any sweep, and then merges just enough for the packed map to fit its budget.
import parallel
import ./audit { Audit, Tally }
import ./bands { BandedMap }
import ./checkpoints { Over, Reached, Under }
import ./grid { Class }
import ./history { History, Version }
import ./packed
import ./packer { Packed }
import ./readback
import ./rules { Rules }
import ./zone_audit { Survey, ZoneTallies }
import ./zones { Zones }

pub data Shrunk {
  file: List<u8>,
  tallies: List<Tally>,
  zone_tallies: ZoneTallies,
  merge_count: Size,
  swept_count: Size,  // how many of those merges the sweep made
  unmerged_size: Size,
}

pub type Refusal =
  | unlisted_class(Class)             // It might be a warning, so no guess is safe.
  | over_budget(smallest_size: Size)  // No permitted merge remains.

// Whether the file unpacks, from its start, to a map of the original's shape that keeps the three
// rules and every zone's drifts, and that has these tallies.
pub spec fn is_faithful(rules: Rules, zones: [u8], original: BandedMap, shrunk: Shrunk) -> Bool {
  (width, shipped) = packed.unpacked(shrunk.file) else return false
  survey = Survey { zones, original: original.cells, shipped }
  width == original.width
    and audit.obeys(rules, original.cells, shipped)
    and audit.are_tallies_of(shrunk.tallies, original.cells, shipped)
    and survey.keeps_zones(rules)
    and survey.has_tallies(shrunk.zone_tallies)
}

pub fn shrink(rules: Rules, zones: Zones, original: BandedMap, budget: Size) -> Shrunk
    fails Refusal {
  require zones.cells.is_empty() or zones.cells.size == original.width * original.height
  claim if succeeds { result.file.size <= budget }

  claim if succeeds { is_faithful(rules, zones.cells, original, result) }

  // If the swept map fits, it's the answer, and no larger patch was absorbed.
  claim if succeeds and rules.sweep is some(size) {
    checkpoints.is_swept_if_that_fits(original, size, result.swept_count, budget, result.file)
  }

  // It only gives up once its merges have left a map in which no permitted merge remains.
  claim if fails :over_budget(_) { checkpoints.has_met_dead_end(rules, zones, original) }
  claim if fails :unlisted_class(class) {
    original.cells.has(class) and rules.classes[class] is none
  } else {
    every class in original.cells { rules.classes[class] is not none }
  }

  prove every class: Class { (original.areas[class] > 0) == original.cells.has(class) }
  for class, area in original.areas {
    invariant every each: Class {
      each >= class or original.areas[each] == 0 or rules.classes[each] is not none
    }

    if area > 0 and rules.classes[class] is none { fail :unlisted_class(u8(class)) }
  }

  reached = checkpoints.reach(rules, zones, original, budget) catch e {
    fail :over_budget(e.smallest_size)
  }

  Reached { history, unmerged_size, swept_count, over, under } = take reached
  chosen = if over is some(last) { narrow(original, history, last, under, budget) } else { under }
  audited(rules, zones, original, history, chosen, swept_count, unmerged_size)
}

// The audit is of what a phone will see, so it covers the coder as well as the merges.
fn audited(
  rules: Rules,
  zones: Zones,
  original: BandedMap,
  history: History,
  take chosen: Under,
  swept_count: Size,
  unmerged_size: Size,
) -> Shrunk {
  claim result.file == old chosen.packing.file
  claim is_faithful(rules, zones.cells, original, result)

  Under { merge_count, packing } = take chosen
  version = Version { original, history, merge_count }
  whole = readback.audit_file(packing, version) else { panic("the packed map doesn't read back") }

  if not whole.is_acceptable(rules, original.areas) { panic("the packed map breaks the rules") }
  zone_tallies = zone_audit.tally(zones, version)
  if not zone_audit.is_acceptable(rules, zone_tallies) {
    panic("the packed map breaks a zone's drift")
  }

  Shrunk {
    file: packing.file,
    tallies: whole.tallies(original.areas),
    zone_tallies,
    merge_count,
    swept_count,
    unmerged_size,
  }
}

// Returns a map that fills the budget exactly, or that wouldn't fit with one merge fewer.
fn narrow(
  original: BandedMap,
  history: History,
  first_over: Over,
  take under: Under,
  budget: Size,
) -> Under {
  require under.packing.file.size <= budget < first_over.size
  claim result.packing.file.size <= budget

  var over = first_over, step = 0, was_under = true
  var ahead: (Size, Packed)? = none
  while under.merge_count - over.merge_count > 1 and under.packing.file.size < budget {
    // The size falls almost in a straight line. Every fourth step halves, in case it doesn't.
    step += 1
    merge_count = if step % 4 == 0 {
      halfway(over.merge_count, under.merge_count)
    } else {
      inside = under.merge_count - over.merge_count - 1
      skipped = i128(inside) * (over.size - budget) / (over.size - under.packing.file.size)
      over.merge_count + 1 + Int(skipped)
    }

    // Steps tend to land on the same side, so the next halving can be guessed and packed meanwhile.
    (low, high) = if was_under {
      (over.merge_count, merge_count)
    } else {
      (merge_count, under.merge_count)
    }

    middle = if ahead.take() is some((count, guessed)) and count == merge_count {
      guessed
    } else if step % 4 == 3 and high - low > 1 {
      (current, next) = parallel.both_complete(
        () => repack(original, history, under, merge_count, budget),
        () => repack(original, history, under, halfway(low, high), budget),
      )
      ahead = (halfway(low, high), next)
      current
    } else {
      repack(original, history, under, merge_count, budget)
    }

    was_under = middle is :fits(_)
    match take middle {
      :fits(packing) => under = Under { merge_count, packing }
      :over(size) => over = Over { merge_count, size }
    }
  }

  under
}

fn halfway(low: Size, high: Size) -> Size { low + 1 + (high - low - 1) / 2 }

fn repack(
  original: BandedMap,
  history: History,
  later: Under,
  merge_count: Size,
  budget: Size,
) -> Packed {
  claim if result is :fits(packing) { packing.file.size <= budget }

  band = history.first_changed_band(merge_count, later.merge_count)
  later.packing.repack(band, Version { original, history, merge_count }, budget)
}
