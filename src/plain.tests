// Slow and obvious versions of SPEC.md's ideas, for the other tests to compare with.
import ./canvas { Canvas }
import ./grid { Areas, Class, Grid }
import ./rules { Rules, Scope }

pub fn grid_of(map: Canvas) -> Grid {
  cells =
    List.filled_by(map.width * map.height, at => map.palette.classes[map.code_at(map.point(at))])
  Grid { width: map.width, height: map.height, cells }
}

pub fn areas_of(grid: Grid) -> Areas {
  var areas: Areas = [0; 256]
  for class in grid.cells { areas[class] += 1 }
  areas
}

pub fn highest_class(grid: Grid) -> Class { grid.cells.max() else panic("a grid has a cell") }

pub fn cells_beside(grid: Grid, at: Int) -> List<Int> {
  (x, y) = (at % grid.width, at / grid.width)
  [(x - 1, y), (x + 1, y), (x, y - 1), (x, y + 1)]
    .filter(((column, row)) => 0 <= column < grid.width and 0 <= row < grid.height)
    .map(((column, row)) => row * grid.width + column)
}

// Returns each patch as its cells' indexes. The patches and the indexes are in rising order.
pub fn patches(grid: Grid) -> List<List<Int>> {
  // Each cell takes the lowest label beside it in its class, until nothing changes.
  var labels = List.filled_by(grid.cells.size, at => at), is_settled = false
  while not is_settled {
    is_settled = true
    for at, class in grid.cells {
      for other in cells_beside(grid, at) {
        if grid.cells[other] == class and labels[other] < labels[at] {
          labels[at] = labels[other]
          is_settled = false
        }
      }
    }
  }

  var by_label = Map<Int, List<Int>>()
  for at, label in labels { by_label.get_or_insert(label, []).push(at) }
  by_label.values()
}

pub data Merge { patch: List<Int>, to: Class }

pub fn Merge.applied_to(self, take grid: Grid) -> Grid {
  for at in @patch { grid.cells[at] = @to }
  grid
}

// Returns each merge that keeps the rules, by trying them all.
pub fn permitted_merges(farm: Rules, zones: [u8], original: Grid, grid: Grid) -> List<Merge> {
  (before, now) = (areas_of(original), areas_of(grid))
  patches(grid).flat_map(patch => merges_of(farm, zones, original, grid, before, now, patch))
}

// Whether one permitted merge turns `grid` into `merged`.
pub fn is_one_merge(farm: Rules, zones: [u8], original: Grid, grid: Grid, merged: Grid) -> Bool {
  for at, class in grid.cells {
    if class == merged.cells[at] { continue }
    merges =
      merges_of(farm, zones, original, grid, areas_of(original), areas_of(grid), patch_at(grid, at))
    return merges.any(merge => merge.applied_to(grid) == merged)
  }

  false
}

fn patch_at(grid: Grid, seed: Int) -> List<Int> {
  var patch: List<Int> = [seed], done = 0
  while done < patch.size {
    for other in cells_beside(grid, patch[done]) {
      if grid.cells[other] == grid.cells[seed] { patch.push_unique(other) }
    }

    done += 1
  }

  patch
}

fn merges_of(
  farm: Rules,
  zones: [u8],
  original: Grid,
  grid: Grid,
  before: Areas,
  now: Areas,
  patch: [Int],
) -> List<Merge> {
  if patch.size > farm.max_speck { return [] }
  from = grid.cells[patch[0]]
  beside = patch.flat_map(at => cells_beside(grid, at))
  var merges = List<Merge>()
  for to in Set.of(beside.map(at => grid.cells[at])) {
    if to != from
        and patch.all(at => may_change(farm, original.cells[at], to))
        and is_within_drift(farm, :whole_map, from, before[from], now[from] - patch.size)
        and is_within_drift(farm, :whole_map, to, before[to], now[to] + patch.size)
        and suits_zones(farm, zones, original, grid, Merge { patch, to }) {
      merges.push(Merge { patch, to })
    }
  }

  merges
}

fn suits_zones(farm: Rules, zones: [u8], original: Grid, grid: Grid, merge: Merge) -> Bool {
  if zones.is_empty() { return true }
  merged = merge.applied_to(grid)
  Set.of(merge.patch.map(at => zones[at]))
    .all(zone => keeps_zone(farm, zones, zone, original, merged))
}

// Whether each crop is within its drift in one zone.
pub fn keeps_zone(farm: Rules, zones: [u8], zone: u8, original: Grid, grid: Grid) -> Bool {
  if zone == 0 { return true }
  (before, after) = (areas_in(zones, zone, original), areas_in(zones, zone, grid))
  for class, area in before {
    if after[class] == area { continue }
    if not is_within_drift(farm, :zone, u8(class), area, after[class]) { return false }
  }

  true
}

pub fn areas_in(zones: [u8], zone: u8, grid: Grid) -> Areas {
  var areas: Areas = [0; 256]
  for at, each in zones {
    if each == zone { areas[grid.cells[at]] += 1 }
  }

  areas
}

// These two read the table directly, and share no code with the program.
fn may_change(farm: Rules, from: Class, to: Class) -> Bool {
  (some(source), some(target)) = (farm.classes[from], farm.classes[to]) else return false
  from == to or (source.kind != :warning and target.kind != :warning and source.may_become.has(to))
}

fn is_within_drift(farm: Rules, scope: Scope, class: Class, before: Int, after: Int) -> Bool {
  some(:crop(whole_map, zone)) = farm.classes[class]?.kind else return true
  match (if scope == :whole_map { whole_map } else { zone }) {
    :cells(cells) => (after - before).abs() <= cells
    :share(points) => (after - before).abs() * 10_000 <= before * points
  }
}
