// Compares a map with its original in each zone. Like audit.stet, it knows nothing of merges.
import ./audit { Tally }
import ./grid { Class, Zone, class_count }
import ./history { Version }
import ./rules { Rules }
import ./zones { Zones }

// A tally for each class, by the zone's number. Those of the other cells are at `no_zone`.
pub type ZoneTallies = List<[Tally; class_count]>

pub fn tally(zones: Zones, version: Version) -> ZoneTallies {
  spec survey = Survey {
    zones: zones.cells,
    original: version.original.cells,
    shipped: version.all_cells(),
  }

  claim survey.has_tallies(result)

  if not zones.cover_any_cell() { return [] }

  map = version.original
  var tallies = List.filled(Int(zones.highest) + 1, [Tally {}; class_count])
  var original = List<Class>()
  for band in 0..map.band_count() {
    invariant tallies.size == Int(zones.highest) + 1
    invariant survey.is_tallied(tallies, map.start_of(band))

    map.read_band(band, edit original)
    shipped = version.band(band) else panic("the original has this band")
    proof history.cells_join(version, 0, band + 1, map.band_count())
    count_band(
      edit tallies,
      zones.cells[map.first_cell(band)..][..original.size],
      original,
      shipped,
      proof_only(survey),
      proof_only(map.start_of(band)),
    )
  }

  tallies
}

fn count_band(
  edit tallies: ZoneTallies,
  zones: [u8],
  original: [Class],
  shipped: [Class],
  survey: ProofOnly<Survey>,
  start: ProofOnly<Int>,
) {
  require original.size == zones.size, shipped.size == zones.size
  proved require start >= 0, survey.is_tallied(tallies, start)
  proved require every at in 0..zones.size {
    survey.has_cell(start + at, zones[at], original[at], shipped[at])
  }

  claim survey.is_tallied(tallies, start + zones.size) and tallies.size == old tallies.size

  for at, zone in zones {
    invariant survey.is_tallied(tallies, start + at) and tallies.size == old tallies.size

    count(edit tallies[zone], original[at], shipped[at])
  }
}

inline fn count(edit tallies: [Tally; class_count], from: Class, to: Class) {
  claim every class: Class {
    is_one_more((old tallies)[class], tallies[class], from == class, to == class)
  }

  tallies[from].before += 1
  tallies[to].after += 1
  if from == to { return }
  tallies[from].lost += 1
  tallies[to].gained += 1
}

pub fn is_acceptable(rules: Rules, tallies: ZoneTallies) -> Bool {
  claim every survey: Survey {
    if survey.has_tallies(tallies) { result == survey.keeps_zones(rules) }
  }

  for zone in 1..tallies.size {
    if not keeps_drifts(rules, tallies[zone]) { return false }
  }

  true
}

fn keeps_drifts(rules: Rules, tallies: [Tally; class_count]) -> Bool {
  claim result == every class: Class {
    audit.is_within_drift(rules, :zone, class, tallies[class].before, tallies[class].after)
  }

  for class, counts in tallies {
    drift = rules.drift(:zone, u8(class)) else continue
    if (counts.after - counts.before).abs() > drift.allowance(counts.before) { return false }
  }

  true
}

// Each cell's zone, its original class and the one that's shipped.
pub spec data Survey { zones: List<u8>, original: List<Class>, shipped: List<Class> }

// Whether each crop is within its drift in every zone. It shares no code with the check.
pub spec fn Survey.keeps_zones(self, rules: Rules) -> Bool {
  every zone: Zone {
    every class: Class { @keeps_area(rules, zone, class) }
  }
}

pub spec fn Survey.keeps_area(self, rules: Rules, zone: Int, class: Class) -> Bool {
  before = area_in(@zones, zone, @original, class, @original.size)
  after = area_in(@zones, zone, @shipped, class, @original.size)
  audit.is_within_drift(rules, :zone, class, before, after)
}

// How many of the cells before `end` are in this zone and class.
pub spec fn area_in(zones: [u8], zone: Int, cells: [Class], class: Class, end: Int) -> Int {
  range_list(0, end).count(at => is_in(zones, zone, at) and cells.get(at) == class)
}

pub spec fn is_in(zones: [u8], zone: Int, at: Int) -> Bool {
  0 <= at < zones.size and zones[at] == zone
}

// Whether the tallies are exact, and leave out no zone that has cells.
pub spec fn Survey.has_tallies(self, tallies: ZoneTallies) -> Bool {
  @is_tallied(tallies, @original.size) and every zone in @zones { zone == 0 or zone < tallies.size }
}

// Whether the tallies are right for the cells before `end`.
pub spec fn Survey.is_tallied(self, tallies: ZoneTallies, end: Int) -> Bool {
  every zone in 0..tallies.size {
    every class: Class { @is_tally(tallies[zone][class], zone, class, end) }
  }
}

pub spec fn Survey.is_tally(self, counts: Tally, zone: Int, class: Class, end: Int) -> Bool {
  counts.before == area_in(@zones, zone, @original, class, end)
    and counts.after == area_in(@zones, zone, @shipped, class, end)
    and counts.lost == range_list(0, end).count(
      at => is_in(@zones, zone, at) and @original.get(at) == class and @shipped.get(at) != class
    )
    and counts.gained == counts.after - counts.before + counts.lost
}

// Whether a class's tally has counted one more cell.
spec fn is_one_more(earlier: Tally, later: Tally, was_class: Bool, is_class: Bool) -> Bool {
  later.before == earlier.before + Int(was_class)
    and later.after == earlier.after + Int(is_class)
    and later.lost == earlier.lost + Int(was_class and not is_class)
    and later.gained == earlier.gained + Int(is_class and not was_class)
}

spec fn Survey.has_cell(self, at: Int, zone: u8, from: Class, to: Class) -> Bool {
  is_in(@zones, zone, at) and @original.get(at) == from and @shipped.get(at) == to
}
