import random
import ./grid { Grid }
import ./packer
import ./plain
import ./reference/merger { Merger }
import ./reference/shrinker as reference
import ./samples { Blotches, Farm, drawn, rules_of }

type Percent = Int where 0 <= it <= 100

// The bands are low, so that even a small map has several.
fn shrink_grid(rules: Rules, original: Grid, budget: Size, zones: [u8] = []) -> Shrunk
    fails Refusal {
  require zones.is_empty() or zones.size == original.cells.size
  tested claim if succeeds { unpacks_faithfully(rules, original, result) }

  shrink(rules, Zones(zones), BandedMap.of(original, 4), budget)
}

// Whether the file unpacks to a map of the same shape that keeps the rules, and has these tallies.
spec fn unpacks_faithfully(rules: Rules, original: Grid, shrunk: Shrunk) -> Bool {
  shipped = packed.decode(shrunk.file) catch _ { return false }
  cells = original.cells
  shipped.width == original.width
    and audit.obeys(rules, cells, shipped.cells)
    and (every class: Class {
      audit.is_tally_of(shrunk.tallies[class], class, cells, shipped.cells, cells.size)
    })
}

fn smallest_size(farm: Rules, original: Grid, zones: [u8] = []) -> Size {
  _ = shrink_grid(farm, original, 0, zones) catch :over_budget(size) { return size }
  panic("a map can't fit in no bytes")
}

// This is written from SPEC.md, apart from the audit.
fn expect_rules_kept(recipe: Farm, original: Grid, shipped: Grid) {
  farm = recipe.rules()
  for at, from in original.cells {
    to = shipped.cells[at]
    expect (from == 4) == (to == 4)
    expect from == to or (farm.classes[from] is some(rule) and rule.may_become.has(to))
  }

  (before, after) = (plain.areas_of(original), plain.areas_of(shipped))
  expect (after[1] - before[1]).abs() * 10_000 <= before[1] * recipe.rice_drift
  expect (after[2] - before[2]).abs() <= recipe.cotton_drift
}

test "every budget from the smallest reported is met, within the rules" (
  blotches: Blotches,
  recipe: Farm,
  slack: Percent,
) {
  (farm, original) = (recipe.rules(), blotches.grid(5))
  smallest = smallest_size(farm, original)
  budget = smallest + (packer.encode(original).size - smallest) * slack / 100
  shrunk = shrink_grid(farm, original, budget)
  expect shrunk.file.size <= budget
  expect_rules_kept(recipe, original, packed.decode(shrunk.file))
  expect shrink_grid(farm, original, smallest - 1) fails :over_budget(_)
}

test "with zones, every budget from the smallest reported is met, within each zone's drifts" (
  blotches: Blotches,
  recipe: Farm,
  slack: Percent,
) {
  (farm, original) = (recipe.rules(), blotches.grid(5))
  zones = samples.zoning(original, 3, recipe.seed)
  smallest = smallest_size(farm, original, zones)
  budget = smallest + (packer.encode(original).size - smallest) * slack / 100
  shrunk = shrink_grid(farm, original, budget, zones)
  expect shrunk.file.size <= budget

  shipped = packed.decode(shrunk.file)
  expect_rules_kept(recipe, original, shipped)
  for zone in Set.of(zones.filter(zone => zone != 0)) {
    (before, after) = (plain.areas_in(zones, zone, original), plain.areas_in(zones, zone, shipped))
    expect (after[1] - before[1]).abs() <= recipe.rice_zone_drift
    expect (after[2] - before[2]).abs() * 10_000 <= before[2] * recipe.cotton_zone_drift
    for class, tally in shrunk.zone_tallies[zone] {
      expect tally.before == before[class] and tally.after == after[class]
    }
  }
}

test "one zone over the whole map, with no second drifts, changes no file or refusal" (
  seed: u32,
  slack: Percent,
) {
  set_time_limit(120s)
  (farm, original) = (samples.district_rules(6, 8, 100, seed), samples.district(40, 30, 6, seed))
  zones = List.filled(original.cells.size, u8(1 + seed % 255))
  smallest = smallest_size(farm, original)
  expect smallest_size(farm, original, zones) == smallest
  budget = smallest + (packer.encode(original).size - smallest) * slack / 100
  expect shrink_grid(farm, original, budget, zones).file == shrink_grid(farm, original, budget).file
}

const loose = Farm { rice_drift: 100, cotton_drift: 10, max_speck: 8, seed: 2 }

test "a map that already fits isn't changed" {
  original = samples.speckled_fields(40)
  shrunk = shrink_grid(loose.rules(), original, packer.encode(original).size)
  expect packed.decode(shrunk.file) == original and shrunk.merge_count == 0
}

test "merging stops once the budget is met" {
  (farm, original) = (loose.rules(), samples.speckled_fields(120))
  budget = packer.encode(original).size - each(1, 2, 3, 50, 51, 52, 300)
  shrunk = shrink_grid(farm, original, budget)
  expect_rules_kept(loose, original, packed.decode(shrunk.file))

  var merger = Merger(farm, original)
  for _ in 1..shrunk.merge_count { expect merger.merge_next() }
  expect shrunk.file.size == budget or packer.encode(merger.draft.grid).size > budget
  expect merger.merge_next() and merger.draft.grid == packed.decode(shrunk.file)
}

// A checkerboard is cheap to code, and each merge spoils its pattern.
test "merges that only make the file larger don't count against the smallest size" {
  farm = rules_of("crop 0 rice 12; other 1 fallow; allow fallow -> rice")
  cells = List.filled_by(61 * 61, at => u8(if at < 61 * 30 { 0 } else { at % 2 }))
  clean = Grid { width: 61, height: 61, cells }
  var speckled = copy clean
  speckled.cells[500] = 1

  size = packer.encode(clean).size
  expect smallest_size(farm, speckled) == size
  expect packed.decode(shrink_grid(farm, speckled, size).file) == clean
}

fn orchard_rules(seed: Int) -> Rules {
  Farm { rice_drift: 3000, cotton_drift: 14, max_speck: 1, seed: u32(seed) }.rules()
}

test "a budget is met if clearing an orchard meets it, though later merges add to the size" {
  expect shrink_grid(orchard_rules(13), samples.orchards(60, 13), 110).file.size <= 110
}

// The size wobbles by a byte from one merge to the next, and no search is asked to follow that.
test "a budget is met if the map is under it after any of the merges" {
  set_time_limit(120s)
  seed = each(0..60)
  (farm, original) = (orchard_rules(seed), samples.orchards(60, seed))
  var merger = Merger(farm, original), least = packer.encode(original).size
  while merger.merge_next() { least = min(least, packer.encode(merger.draft.grid).size) }
  expect shrink_grid(farm, original, least + 1).file.size <= least + 1
}

test "a class that the rules don't list is refused, even if the map fits" {
  expect shrink_grid(loose.rules(), drawn("107"), 1000) fails :unlisted_class(7)
}

fn expect_same_as_reference(farm: Rules, original: Grid, budget: Size, zones: [u8] = []) {
  expected = reference.shrink(farm, zones, original, budget) catch :over_budget(size) {
    _ = shrink_grid(farm, original, budget, zones) catch :over_budget(smallest) {
      expect smallest == size
      return
    }

    panic("the budget should have been missed")
  }

  shrunk = shrink_grid(farm, original, budget, zones)
  expect shrunk.file == expected.file
  expect shrunk.merge_count == expected.merge_count
  expect shrunk.swept_count == expected.swept_count
  expect shrunk.unmerged_size == expected.unmerged_size
}

test "the file or the refusal is the reference's" (blotches: Blotches, recipe: Farm, cut: Percent) {
  original = blotches.grid(5)
  budget = packer.encode(original).size * (300 - cut) / 300
  expect_same_as_reference(
    recipe.rules(),
    original,
    budget,
    samples.zoning(original, each(0, 3), recipe.seed),
  )
}

test "a long search ends where the reference's does" {
  set_time_limit(120s)
  original = samples.speckled_fields(120)
  budget = packer.encode(original).size * each(0, 80, 85, 90, 97) / 100
  expect_same_as_reference(loose.rules(), original, budget)
}

test "a swept map that fits is what merging to the end leaves, if a speck has the sweep's size" (
  blotches: Blotches,
  recipe: Farm,
) {
  set_time_limit(120s)
  (farm, original) = (samples.with_sweep(recipe.rules(), blotches.seed), blotches.grid(5))
  zones = samples.zoning(original, each(0, 3), recipe.seed)
  small = Rules { ..recipe.rules(), max_speck: farm.sweep else panic("it has a sweep") }
  var merger = Merger(small, original, zones)
  while merger.merge_next() {}

  budget = packer.encode(merger.draft.grid).size + each(0, 1000)
  shrunk = shrink_grid(farm, original, budget, zones)
  expect packed.decode(shrunk.file) == merger.draft.grid
  expect shrunk.merge_count == merger.draft.merge_count and shrunk.swept_count == shrunk.merge_count
  expect shrunk.unmerged_size == packer.encode(original).size
}

test "a sweep never takes a cell from a larger field, and leaves no speck that it could take" (
  blotches: Blotches,
  recipe: Farm,
) {
  (farm, original) = (samples.with_sweep(recipe.rules(), blotches.seed), blotches.grid(5))
  zones = samples.zoning(original, each(0, 3), recipe.seed)
  max_speck = farm.sweep else panic("it has a sweep")
  shipped = packed.decode(shrink_grid(farm, original, 1000, zones).file)
  for patch in plain.patches(original) {
    expect patch.size <= max_speck or patch.all(at => shipped.cells[at] == original.cells[at])
  }

  expect_rules_kept(recipe, original, shipped)
  expect plain.permitted_merges(Rules { ..farm, max_speck }, zones, original, shipped) == []
}

test "a sweep that spoils a pattern isn't undone, though the map would have fitted without it" {
  farm = rules_of("crop 0 rice 12; other 1 fallow; allow fallow -> rice; sweep 1")
  board = Grid { width: 61, height: 61, cells: List.filled_by(61 * 61, at => u8(at % 2)) }
  expect shrink_grid(farm, board, packer.encode(board).size) fails :over_budget(_)
  shrunk = shrink_grid(farm, board, smallest_size(farm, board))
  expect shrunk.merge_count == 12 and shrunk.swept_count == 12
}

test "with a sweep, the size in a refusal is met, and the answers are the reference's" (
  blotches: Blotches,
  recipe: Farm,
  slack: Percent,
) {
  set_time_limit(120s)
  (farm, original) = (samples.with_sweep(recipe.rules(), blotches.seed), blotches.grid(5))
  zones = samples.zoning(original, each(0, 3), recipe.seed)
  smallest = smallest_size(farm, original, zones)
  expect shrink_grid(farm, original, smallest, zones).file.size <= smallest
  for budget in [smallest - 1, smallest + smallest * slack / 400] {
    expect_same_as_reference(farm, original, budget, zones)
  }
}

test "a long search after a sweep ends where the reference's does" {
  set_time_limit(120s)
  farm = Rules { ..samples.district_rules(6, 8), sweep: 1 }
  original = samples.district(120, 90, 6, 1)
  smallest = smallest_size(farm, original)
  budget = smallest * each(100, 103, 110) / 100
  shrunk = shrink_grid(farm, original, budget)
  expect 0 < shrunk.swept_count < shrunk.merge_count
  expect_same_as_reference(farm, original, budget)
}

// Returns the file's size, or the size in a refusal.
fn size_found_quickly(farm: Rules, original: Grid, budget: Size) -> Size {
  // Each packing reads the whole map, so their number mustn't grow with its merges.
  tested claim packer.pack_rest.calls.size <= 120

  shrunk = shrink(farm, Zones(), BandedMap.of(original), budget) catch :over_budget(size) {
    return size
  }

  shrunk.file.size
}

fn pattern_rules(third: Str, sweep: Int) -> Rules {
  classes = "other 0 a; other 1 b; {third}; allow a -> b c; allow b -> a c; allow c -> a b"
  rules_of("{classes}; sweep {sweep}")
}

fn expect_quick_search(farm: Rules, original: Grid) {
  smallest = size_found_quickly(farm, original, 0)
  expect size_found_quickly(farm, original, smallest) <= smallest
}

test "after a sweep, no pattern of 2 by 2 cells takes many packings" {
  set_time_limit(120s)
  tile = Grid { width: 2, height: 2, cells: [1, u8(each(0..3)), u8(each(0..3)), u8(each(0..3))] }
  expect_quick_search(pattern_rules("other 2 c", 1), samples.tiled(tile, 128))
}

test "after any sweep, no pattern of up to 5 by 3 cells takes many packings" (seed: u32) {
  set_time_limit(120s)
  var rng = random.new(seed)
  (width, height) = (2 + rng.below(4), 2 + rng.below(2))
  tile = Grid { width, height, cells: List.filled_by(width * height, _ => u8(rng.below(3))) }
  third = ["other 2 c", "crop 2 c 2%"][rng.below(2)]
  expect_quick_search(pattern_rules(third, [1, 1, 2, 3, 7][rng.below(5)]), samples.tiled(tile, 96))
}

test "a search with checkpoints that are spread out ends where the reference's does" {
  set_time_limit(120s)
  farm = pattern_rules(each("other 2 c", "crop 2 c 2%"), 1)
  original = samples.tiled(drawn(each("12 00", "12220 21202")), 128)
  smallest = smallest_size(farm, original)
  for budget in [0, smallest, smallest * 3 / 2] { expect_same_as_reference(farm, original, budget) }
}
