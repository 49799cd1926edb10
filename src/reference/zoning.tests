// Keeps every crop within its drift in each zone. The merges that lack room wait in one list.
import ../grid { Class, Grid, Point }
import ./ranking { Balance, Merge, Ranking, is_smaller }
import ../rules { Rules }

pub type Zoning {
  rules: read Rules,
  zones: Grid?,
  // These two are by zone and class.
  before: Map<(u8, Class), Int>,
  change: Map<(u8, Class), Int> = Map(),
  held: List<(Merge, Map<u8, Int>)> = [],  // smallest first, each with its cells in each zone
}

pub fn Zoning.new(rules: Rules, original: Grid, zones: [u8]) -> Zoning {
  if zones.is_empty() { return Zoning { rules, zones: none, before: Map() } }
  var before = Map<(u8, Class), Int>()
  for at, zone in zones { before.increment((zone, original.cells[at])) }
  Zoning { rules, zones: Grid { ..original, cells: zones }, before }
}

fn Zoning.sizes(self, speck: [Point]) -> Map<u8, Int> {
  var sizes = Map<u8, Int>()
  zones = @zones else return sizes
  for point in speck {
    if zones.class_at(point) != 0 { sizes.increment(zones.class_at(point)) }
  }

  sizes
}

fn Zoning.balance(self, zone: u8, class: Class) -> Balance {
  before = @before.get((zone, class)) else 0
  Balance {
    change: @change.get((zone, class)) else 0,
    allowance: @rules.drift(:zone, class).map(drift => drift.allowance(before)),
  }
}

fn Zoning.has_room(self, merge: Merge, sizes: Map<u8, Int>) -> Bool {
  sizes.all((zone, size) => {
    @balance(zone, merge.from).has_room(-size) and @balance(zone, merge.to).has_room(size)
  })
}

pub fn Zoning.hold_back(edit self, merge: Merge, speck: [Point]) -> Bool {
  sizes = @sizes(speck)
  if @has_room(merge, sizes) { return false }
  at = @held.find_where(((other, _)) => is_smaller(merge, other)) else @held.size
  @held.insert(at, (merge, sizes))
  true
}

// Returns the first merge that now has room in its zones and in the whole map.
pub fn Zoning.release(edit self, whole_map: Ranking) -> Merge? {
  at = try @held.find_where(
    ((merge, sizes)) => whole_map.has_room(merge) and @has_room(merge, sizes)
  )
  @held.remove(at).0
}

pub fn Zoning.record(edit self, merge: Merge, speck: [Point]) {
  for zone, size in @sizes(speck) {
    @change.get_or_insert((zone, merge.from), 0) -= size
    @change.get_or_insert((zone, merge.to), 0) += size
  }
}
