import random
import ./grid { Grid }
import ./plain
import ./reference/merger as reference
import ./reference/prices as reference_prices
import ./samples { Blotches, Farm, drawn, rules_of }

fn merger_of(farm: Rules, zones: Zones, original: Grid) -> Merger {
  banded = BandedMap.of(original, 4)
  Merger(farm, zones, banded, Appraiser(farm, banded))
}

fn fully_merged(rules_text: Str, picture: Str, zoning: Str = "") -> Grid {
  farm = rules_of(rules_text)
  original = drawn(picture)
  zones = if zoning.is_empty() { Zones() } else { Zones(drawn(zoning).cells) }
  var merger = merger_of(farm, zones, original)
  while merger.merge_next() {}
  merger.end_sweep(BandedMap.of(original, 4))
  while merger.merge_next() {}
  plain.grid_of(merger.map)
}

const abc = "other 1 a; other 2 b; other 3 c; warning 9 pest"

test "a speck is absorbed, but not a warning, a speck inside one, or a larger patch" {
  expect fully_merged("{abc}; allow b -> a; speck 2", "1111111999 1219122929 1111112999")
    == drawn("1111111999 1119122929 1111112999")
}

test "a cell doesn't reach a forbidden class by way of a permitted one" {
  farm = "{abc}; allow a -> b; allow b -> c"
  expect fully_merged(farm, "1233").cells[0] != 3
  expect fully_merged("{farm}; allow a -> c", "1233") == drawn("3333")
}

test "each merge can open the way for the next" {
  expect fully_merged("{abc}; allow a -> c; allow b -> c", "121212123") == drawn("333333333")
}

test "losses and gains take turns within a tight drift" {
  farm = "crop 1 a 1; crop 2 b 1; allow a -> b; allow b -> a; speck 1"
  expect fully_merged(farm, "11111112222222 12121212121212 11111112222222")
    == drawn("11111112222222 11111112222222 11111112222222")
}

test "losses in one zone aren't made up for by gains in another" {
  farm = "crop 1 a 9 zone 1; other 2 b; allow a -> b; allow b -> a; speck 2"
  picture = "11112222 12212112 11112222"
  expect fully_merged(farm, picture) == drawn("11112222 11112222 11112222")
  expect fully_merged(farm, picture, "11112222 11112222 11112222") == drawn(picture)
  expect fully_merged(farm, picture, "11110000 11110000 11110000")
    == drawn("11112222 12212222 11112222")
}

test "borders don't split patches, and a speck's neighbor may be in any zone" {
  farm = "other 1 a; crop 2 b 9 zone 1; allow b -> a; speck 3"
  expect fully_merged(farm, "1222", "1234") == drawn("1111")
  expect fully_merged(farm, "1222", "1233") == drawn("1222")
  expect fully_merged(farm, "12222", "12345") == drawn("12222")
}

test "a crop with a percent doesn't enter a zone that had none of it" {
  expect fully_merged("crop 1 a 100%; other 2 b; allow b -> a", "112", "112") == drawn("112")
  expect fully_merged("crop 1 a 1; other 2 b; allow b -> a", "112", "112") == drawn("111")
}

test "a patch that outgrows the sweep remembers what its cells may become" {
  farm = "{abc}; allow a -> b; allow b -> c; sweep 1"
  expect fully_merged(farm, each("122233", "212233")) == drawn("222233")
  expect fully_merged("{farm}; allow a -> c", "12233") == drawn("33333")
}

test "a speck that the sweep had no room for is absorbed once a larger one makes room" {
  farm = "other 1 a; crop 2 b {each("1 zone 9", "9 zone 1")}; other 3 c; warning 9 pest"
  changes = "allow b -> a; allow c -> b; speck 2; sweep 1"
  expect fully_merged("{farm}; {changes}", "212933222", "111111111") == drawn("111922222")
}

// Returns each map that one permitted merge could make, by trying them all.
fn possible_merges(farm: Rules, zones: Zones, original: Grid, grid: Grid) -> List<Grid> {
  plain.permitted_merges(farm, zones.cells, original, grid).map(merge => merge.applied_to(grid))
}

// Makes all the merges that there are. Before each, it searches the whole map for those that the
// rules permit, so it only suits small maps.
fn check_merges_with_a_search_each(edit merger: Merger, farm: Rules, zones: Zones, original: Grid) {
  loop {
    possible = possible_merges(farm, zones, original, plain.grid_of(merger.map))
    expect merger.merge_next() == not possible.is_empty()
    if possible.is_empty() { break }
    expect possible.has(plain.grid_of(merger.map))
  }
}

// Makes all the merges that there are, and checks each by itself. Only the last map is searched for
// one that was overlooked, so this suits larger maps.
fn check_merges_with_one_last_search(
  edit merger: Merger,
  farm: Rules,
  zones: Zones,
  original: Grid,
) {
  var before = plain.grid_of(merger.map)
  while merger.merge_next() {
    after = plain.grid_of(merger.map)
    expect plain.is_one_merge(farm, zones.cells, original, before, after)
    before = after
  }

  expect plain.permitted_merges(farm, zones.cells, original, before) == []
}

test "every step is a permitted merge, and they end only when none remains" (
  blotches: Blotches,
  recipe: Farm,
) {
  set_time_limit(120s)
  farm = recipe.rules()
  original = blotches.grid(5)
  zones = Zones(samples.zoning(original, each(0, 3), recipe.seed))
  var merger = merger_of(farm, zones, original)
  check_merges_with_a_search_each(edit merger, farm, zones, original)
}

// Sizes come from the seed, since generated ones would mostly be small.
test "a district's merges are permitted and none is left, with any classes and specks" (seed: u32) {
  set_time_limit(120s)
  var rng = random.new(seed)
  class_count = [5, 15, 16, 40, 255][rng.below(5)]
  farm = samples.district_rules(
    class_count,
    u8([1, 8, 30, 255][rng.below(4)]),
    [100, 1000, 10_000][rng.below(3)],
    seed,
  )
  original = samples.district(20 + rng.below(60), 10 + rng.below(15), class_count, seed)
  zones = Zones(samples.zoning(original, each(0, 3), seed))
  var merger = merger_of(farm, zones, original)
  check_merges_with_one_last_search(edit merger, farm, zones, original)
}

test "a sweep makes every permitted merge of its size, and then all the others are made" (
  blotches: Blotches,
  recipe: Farm,
) {
  set_time_limit(120s)
  farm = samples.with_sweep(recipe.rules(), blotches.seed)
  original = blotches.grid(5)
  zones = Zones(samples.zoning(original, each(0, 3), recipe.seed))
  var merger = merger_of(farm, zones, original)
  max_speck = farm.sweep else panic("it has a sweep")
  check_merges_with_a_search_each(edit merger, Rules { ..farm, max_speck }, zones, original)

  // It mustn't free the map while specks wait.
  if max_speck < farm.max_speck { merger.free_map_if_finished() }
  merger.end_sweep(BandedMap.of(original, 4))
  check_merges_with_a_search_each(edit merger, farm, zones, original)
}

// In noise, most specks are absorbed several times, during the sweep and after it.
test "around a sweep of noise, merges are permitted and none is left, with any table" (seed: u32) {
  set_time_limit(120s)
  var rng = random.new(seed)
  (class_count, width) = (3 + rng.below(14), [1, 2, 20, 400][rng.below(4)])
  sweep = u8(each(1, 2, 3, 5))
  farm = Rules { ..samples.uneven_rules(class_count, seed), max_speck: 4 * sweep, sweep }
  cells = List.filled_by(400, _ => u8(rng.below(class_count)))
  original = Grid { width, height: cells.size / width, cells }
  var merger = merger_of(farm, Zones(), original)
  check_merges_with_one_last_search(
    edit merger,
    Rules { ..farm, max_speck: sweep },
    Zones(),
    original,
  )
  merger.end_sweep(BandedMap.of(original, 4))
  check_merges_with_one_last_search(edit merger, farm, Zones(), original)
}

fn saving_of(prices: reference_prices.Prices, original: Grid, merged: Grid) -> Int {
  changed = List
    .filled_by(original.cells.size, at => original.point(at))
    .filter(point => merged.class_at(point) != original.class_at(point))
  var trial = prices.trial(original, changed)
  trial.saving(prices, merged.class_at(changed[0]))
}

test "the first merge saves as much as any could" (blotches: Blotches, recipe: Farm) {
  farm = recipe.rules()
  original = blotches.grid(5)
  zones = Zones(samples.zoning(original, each(0, 3), recipe.seed))
  prices = reference_prices.Prices(original)
  savings =
    possible_merges(farm, zones, original, original).map(grid => saving_of(prices, original, grid))
  var merger = merger_of(farm, zones, original)
  if merger.merge_next() {
    expect savings.max() == saving_of(prices, original, plain.grid_of(merger.map))
  }
}

fn expect_same_merges(farm: Rules, zones: Zones, original: Grid) {
  var merger = merger_of(farm, zones, original)
  var expected = reference.Merger(farm, original, zones.cells)
  expect_in_step(edit merger, edit expected)
  merger.end_sweep(BandedMap.of(original, 4))
  expected.end_sweep()
  expect_in_step(edit merger, edit expected)
}

fn expect_in_step(edit merger: Merger, edit expected: reference.Merger) {
  while expected.merge_next() {
    expect merger.merge_next()
    expect merger.history.total_saving == expected.draft.saving_after(expected.draft.merge_count)
    expect plain.grid_of(merger.map) == expected.draft.grid
  }

  expect not merger.merge_next()
}

test "the merges are the reference's, with ties in the same order" (
  blotches: Blotches,
  recipe: Farm,
) {
  original = blotches.grid(5)
  zones = Zones(samples.zoning(original, each(0, 3), recipe.seed))
  expect_same_merges(recipe.rules(), zones, original)
}

test "a district's merges are the reference's, with few classes or many, and any specks" {
  set_time_limit(120s)
  class_count = each(3, 14, 40)
  farm = samples.district_rules(class_count, u8(each(8, 30, 255)))
  original = samples.district(70, 40, class_count, 1)
  expect_same_merges(
    farm,
    Zones(samples.zoning(original, each(0, 2, 255), u32(class_count))),
    original,
  )
}

test "the merges of a sweep, and those after it, are the reference's" (seed: u32) {
  set_time_limit(120s)
  var rng = random.new(seed)
  class_count = [3, 14, 40][rng.below(3)]
  farm = samples.district_rules(class_count, u8([8, 30, 255][rng.below(3)]), seed: seed)
  original = samples.district(20 + rng.below(60), 10 + rng.below(15), class_count, seed)
  zones = Zones(samples.zoning(original, each(0, 3), seed))
  expect_same_merges(samples.with_sweep(farm, seed), zones, original)
}
