// Compares a map with its original in each zone. Like audit.stet, it knows nothing of merges.
import ./audit { Tally }
import ./grid { Class, class_count }
import ./history { Version }
import ./rules { Rules }
import ./zones { Zones }

// A tally for each class, by the zone's number. The first are for the cells that are in no zone.
pub type ZoneTallies = List<[Tally; class_count]>

pub fn tally(zones: Zones, version: Version) -> ZoneTallies {
  if zones.is_empty() { return [] }

  map = version.original
  var tallies = List.filled(Int(zones.highest) + 1, [Tally {}; class_count])
  var original = List<Class>()
  for band in 0..map.band_count() {
    map.read_band(band, edit original)
    shipped = version.band(band) else panic("the original has this band")
    count_band(
      edit tallies,
      zones.cells[map.first_cell(band)..][..original.size],
      original,
      shipped,
    )
  }

  tallies
}

fn count_band(edit tallies: ZoneTallies, zones: [u8], original: [Class], shipped: [Class]) {
  require original.size == zones.size, shipped.size == zones.size

  for at, zone in zones { count(edit tallies[zone], original[at], shipped[at]) }
}

inline fn count(edit tallies: [Tally; class_count], from: Class, to: Class) {
  tallies[from].before += 1
  tallies[to].after += 1
  if from == to { return }
  tallies[from].lost += 1
  tallies[to].gained += 1
}

pub fn is_acceptable(rules: Rules, tallies: ZoneTallies) -> Bool {
  for zone in 1..tallies.size {
    if not keeps_drifts(rules, tallies[zone]) { return false }
  }

  true
}

fn keeps_drifts(rules: Rules, tallies: [Tally; class_count]) -> Bool {
  for class, counts in tallies {
    drift = rules.drift(:zone, u8(class)) else continue
    if (counts.after - counts.before).abs() > drift.allowance(counts.before) { return false }
  }

  true
}
