// Makes any sweep, and then merges just enough for the packed map to fit its budget.
import ./audit { Audit, Tally }
import ./bands { BandedMap }
import ./checkpoints { Reached, Under }
import ./grid { Class }
import ./history { Version }
import ./packed
import ./readback
import ./rules { Rules }
import ./zone_audit { Survey, ZoneTallies }
import ./zones { Zones }

pub data Shrunk {
  file: List<u8>,
  tallies: List<Tally>,
  zone_tallies: ZoneTallies,
  merge_count: Size,
  swept_count: Size,  // how many of those merges the sweep made
  unmerged_size: Size,
}

pub type Refusal =
  | unlisted_class(Class)             // It might be a warning, so no guess is safe.
  | over_budget(smallest_size: Size)  // No permitted merge remains.

// Whether the file unpacks, from its start, to a map of the original's shape that keeps the three
// rules and every zone's drifts, and that has these tallies.
pub spec fn is_faithful(rules: Rules, zones: [u8], original: BandedMap, shrunk: Shrunk) -> Bool {
  (width, shipped) = packed.unpacked(shrunk.file) else return false
  survey = Survey { zones, original: original.cells, shipped }
  width == original.width
    and audit.obeys(rules, original.cells, shipped)
    and audit.are_tallies_of(shrunk.tallies, original.cells, shipped)
    and survey.keeps_zones(rules)
    and survey.has_tallies(shrunk.zone_tallies)
}

pub fn shrink(rules: Rules, zones: Zones, original: BandedMap, budget: Size) -> Shrunk
    fails Refusal {
  require zones.suit(original)
  claim if succeeds { result.file.size <= budget }

  claim if succeeds { is_faithful(rules, zones.cells, original, result) }

  // If the swept map fits, it's the answer, and no larger patch was absorbed.
  claim if succeeds and rules.sweep is some(size) {
    checkpoints.is_swept_if_that_fits(original, size, result.swept_count, budget, result.file)
  }

  // It only gives up once its merges have left a map in which no permitted merge remains.
  claim if fails :over_budget(_) { checkpoints.has_met_dead_end(rules, zones, original) }
  claim if fails :unlisted_class(class) {
    original.cells.has(class) and rules.classes[class] is none
  } else {
    every class in original.cells { rules.classes[class] is not none }
  }

  prove every class: Class { (original.areas[class] > 0) == original.cells.has(class) }
  for class, area in original.areas {
    invariant every each: Class {
      each >= class or original.areas[each] == 0 or rules.classes[each] is not none
    }

    if area > 0 and rules.classes[class] is none { fail :unlisted_class(u8(class)) }
  }

  reached = checkpoints.reach(rules, zones, original, budget) catch e {
    fail :over_budget(e.smallest_size)
  }

  audited(rules, zones, original, reached)
}

// The audit is of what a phone will see, so it covers the coder as well as the merges.
fn audited(rules: Rules, zones: Zones, original: BandedMap, take reached: Reached) -> Shrunk {
  claim result.file == old reached.chosen.packing.file
  claim is_faithful(rules, zones.cells, original, result)

  Reached { history, unmerged_size, swept_count, chosen } = take reached
  Under { merge_count, packing } = take chosen
  version = Version { original, history, merge_count }
  whole = readback.audit_file(packing, version) else { panic("the packed map doesn't read back") }

  if not whole.is_acceptable(rules, original.areas) { panic("the packed map breaks the rules") }
  zone_tallies = zone_audit.tally(zones, version)
  if not zone_audit.is_acceptable(rules, zone_tallies) {
    panic("the packed map breaks a zone's drift")
  }

  Shrunk {
    file: packing.file,
    tallies: whole.tallies(original.areas),
    zone_tallies,
    merge_count,
    swept_count,
    unmerged_size,
  }
}
