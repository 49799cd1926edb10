// Absorbs specks into their neighbors, one at a time.
//
// Every merge that the table permits is always in the ranking, because a speck is ranked again
// whenever it grows or a cell beside it changes. Merges that are out of date stay there too, and
// are dropped when their turn comes. The ranking only knows the whole map's drifts, so a merge that
// it hands out may yet be held back by a zone, and then it's in the zones' lines instead.
//
// For a sweep, it begins with only the smaller specks, and treats the rest as large patches until
// the sweep ends. Ranking those again for every lone cell beside them would be slow.
import ./appraiser { Appraiser, Sizes }
import ./bands { BandedMap }
import ./blocks { Block, Shape }
import ./canvas { Canvas }
import ./grid { Point }
import ./history { History, Version }
import ./merge { Merge }
import ./permissions { Permissions }
import ./prices { Scene }
import ./ranking { Ranking }
import ./rules { Rules, SpeckSize }
import ./specks { Tracer }
import ./zone_lines { ZoneLines }
import ./zones { Shares, Zones }

type Stage =
  | sweeping(Sweep)  // Larger specks wait.
  | merging
  | finished  // No merge remains, of any size.

data Sweep { max_size: SpeckSize, merges: List<Merge> = [] }

pub type Merger {
  pub readonly map: Canvas,
  pub readonly history: History,
  appraiser: Appraiser,
  permissions: Permissions,
  tracer: Tracer,
  ranking: Ranking,
  zones: read Zones,
  zone_lines: ZoneLines,
  stage: Stage,
  speck: List<Point> = [],    // the cells of the merge in hand
  rim: List<Point> = [],      // the cells beside those, some more than once
  shares: Shares = Shares(),  // how many of the speck's cells are in each zone
  offers: List<Merge> = [],
}

// If the rules have a sweep, the specks that are too large for it wait for `end_sweep`.
pub fn Merger.new(
  rules: Rules,
  zones: Zones,
  original: BandedMap,
  take judge: Appraiser,
) -> Merger {
  from zones

  max_size = rules.sweep else rules.max_speck
  (map, history) = (Canvas(original), History(original))
  permissions = Permissions(rules, map.palette)
  unmerged = Version { original, history, merge_count: 0 }
  merges = judge.all_merges(unmerged, map, Sizes { up_to: max_size }, permissions)
  Merger {
    ranking: Ranking(rules, original.areas, merges),
    zones,
    zone_lines: ZoneLines(rules, zones.areas(original)),
    map,
    history,
    appraiser: judge,
    permissions,
    tracer: Tracer(max_size),
    stage: if max_size < rules.max_speck { :sweeping(Sweep { max_size }) } else { :merging },
  }
}

// The estimate for the map as it now is. All later merges together can't save more.
pub fn Merger.price(self) -> Int { @appraiser.prices.whole_map - @history.total_saving }

// Ranks any specks that have waited, as they now are. No smaller one may have a merge left.
pub fn Merger.end_sweep(edit self, original: BandedMap) {
  :sweeping(sweep) = @stage else return
  sizes = Sizes { above: sweep.max_size, up_to: @appraiser.max_speck }
  @tracer = Tracer(sizes.up_to)
  for merge in sweep.merges { note_late(edit @permissions, edit @tracer, @map, merge) }
  @stage = :merging

  @history.file_recent()
  latest = Version { original, history: @history, merge_count: @history.merge_count() }
  @ranking.refill(@appraiser.all_merges(latest, @map, sizes, @permissions))
}

// `rank_rim` passes over a speck that has outgrown the sweep, so what it absorbed is noted when the
// sweep ends. For speed, a merge is skipped if it would take no more from the speck's permissions.
fn note_late(edit permissions: Permissions, edit tracer: Tracer, map: Canvas, merge: Merge) {
  (seed, from) = (map.point(merge.seed), map.palette.codes[merge.from])
  (code, limit) = (map.code_at(seed), permissions.of_code(from))
  if limit.has_all(permissions.of_code(code)) { return }

  tracer.each_speck_at(map, [seed], cells => {
    if limit.has_all(permissions.of_speck(code, map.first_index(cells))) { return }
    permissions.absorb(map, cells, from)
  })
}

// Makes the best permitted merge. Returns false if none remains, apart from the specks that wait.
pub fn Merger.merge_next(edit self) -> Bool {
  while @next_with_room() is some(merge) {
    // The best merges are all over the map, so their cells are fetched some turns early.
    if @ranking.take_hint() is some(later) {
      @map.prefetch(blocks.corner_for(@map.point(later.seed), later.place))
    }

    seed = @map.point(merge.seed)
    if @map.code_at(seed) != @map.palette.codes[merge.from] { continue }
    if (if merge.is_compact() { @try_compact(merge, seed) } else { @try_traced(merge, seed) }) {
      return true
    }
  }

  if @stage is :merging { @stage = :finished }
  false
}

inline fn Merger.next_with_room(edit self) -> Merge? {
  if @zones.cover_any_cell() and @zone_lines.next(@ranking.rooms) is some(merge) { return merge }
  @ranking.next()
}

// Makes a merge, unless it's out of date or a zone has no room for it.
fn Merger.try_traced(edit self, merge: Merge, seed: Point) -> Bool {
  proved require @ranking.has_room_for(merge)

  to = @map.palette.codes[merge.to]
  @trace(seed)

  // A patch grows whenever it changes, so one of the same size still has the same cells.
  if @speck.size != merge.size or not @rim.any(point => @map.code_at(point) == to) { return false }
  if @hold_back_for_zones(merge) { return false }

  saving = i32(@appraiser.prices.trial(@map, @speck).saving(@appraiser.prices, to))
  if @put_back_if_worse(merge, saving) { return false }

  @make(merge, saving)
  @rank_rim(merge)
  true
}

// Does the same in one block.
simd fn Merger.try_compact(edit self, merge: Merge, seed: Point) -> Bool {
  proved require @ranking.has_room_for(merge)

  (from, to) = (@map.palette.codes[merge.from], @map.palette.codes[merge.to])
  corner = blocks.corner_for(seed, merge.place)
  scene = Scene(@map, corner)
  inside = @map.inside(corner)
  region = blocks.matching(scene.cells, from) & inside
  shape = blocks.flood(blocks.only(merge.place), region, merge.size)
  rim = blocks.grown(shape) & ~shape & inside
  if shape.count_ones() != merge.size or rim & blocks.matching(scene.cells, to) == 0 {
    return false
  }

  @speck.clear()
  blocks.each_place(shape, place => @speck.push(blocks.point_at(corner, place)))
  if @hold_back_for_zones(merge) { return false }

  covers = prices.covers_of(shape)
  affected = prices.affected_by(covers) & inside
  after = scene.painted(covers, to)
  saving = i32(@appraiser.prices.total(scene, affected) - @appraiser.prices.total(after, affected))
  if @put_back_if_worse(merge, saving) { return false }

  // Usually all the patches beside it are large. Otherwise tracing gives the order to rank them in.
  unsure = @maybe_in_specks(corner, after.cells, inside, rim)
  if unsure != 0 {
    @trace(seed)
    @rim.retain(point => unsure & blocks.only(blocks.place_of(corner, point)) != 0)
  }

  @make(merge, saving)
  if unsure != 0 { @rank_rim(merge) }
  true
}

// Returns the cells of a rim, apart from those that the block shows to be in a large patch.
inline fn Merger.maybe_in_specks(
  self,
  corner: Point,
  cells: Block,
  inside: Shape,
  rim: Shape,
) -> Shape {
  limit = @appraiser.max_speck
  var left = rim, unsure: Shape = 0
  while left != 0 {
    place = left.trailing_zeros()
    patch = blocks.flood(blocks.only(place), blocks.matching(cells, cells[place]) & inside, 64)
    left &= ~patch

    // The canvas doesn't have this merge yet, but a patch that's large stays large.
    if patch.count_ones() <= limit
        and not specks.is_plainly_large(@map, blocks.point_at(corner, place), limit) {
      unsure |= patch & rim
    }
  }

  unsure
}

// Fills in `speck` and `rim`. They're empty if the patch is large.
fn Merger.trace(edit self, seed: Point) {
  @speck.clear()
  @tracer.each_speck_at(@map, [seed], cells => @speck.extend(cells))

  @rim.clear()
  code = @map.code_at(seed)
  for point in @speck {
    @map.each_beside(point, beside => {
      if @map.code_at(beside) != code { @rim.push(beside) }
    })
  }
}

// Fills in `shares` from `speck`. Returns true if the merge has to wait for room in a zone.
inline fn Merger.hold_back_for_zones(edit self, merge: Merge) -> Bool {
  if not @zones.cover_any_cell() { return false }

  @shares.clear()
  for point in @speck { @shares.add(@zones.cells[@map.index(point)]) }
  @zone_lines.hold_back(merge, @shares)
}

// Merges nearby may have made this one worth less than when it was ranked.
inline fn Merger.put_back_if_worse(edit self, merge: Merge, saving: i32) -> Bool {
  if saving < merge.saving { @ranking.add(Merge { ..merge, saving }) }
  saving < merge.saving
}

// Changes the cells in `speck`, and counts the merge as made.
inline fn Merger.make(edit self, merge: Merge, saving: i32) {
  proved require @ranking.has_room_for(merge)
  proved require not @zones.cover_any_cell() or @zone_lines.has_room_for(merge, @shares)

  (from, to) = (@map.palette.codes[merge.from], @map.palette.codes[merge.to])
  for point in @speck {
    @map.change(point, from, to)
    @history.change(point, merge.to)
  }

  @history.end_merge(merge.from, merge.to, merge.size, saving)
  if edit @stage is :sweeping(sweep) { sweep.merges.push(merge) }
  @ranking.record(merge)
  if @zones.cover_any_cell() { @zone_lines.record(merge, @shares, @ranking.rooms) }
}

// Ranks the specks in `rim` again, after a merge.
fn Merger.rank_rim(edit self, merge: Merge) {
  (from, to) = (@map.palette.codes[merge.from], @map.palette.codes[merge.to])
  @offers.clear()
  @tracer.each_speck_at(@map, @rim, cells => {
    code = @map.code_at(cells[0])
    has_just_grown = code == to
    if has_just_grown { @permissions.absorb(@map, cells, from) }
    allowed = @permissions.of_speck(code, @map.first_index(cells))
    @appraiser.add_merges(@map, cells, allowed, edit @offers)
  })

  for offer in @offers { @ranking.add(offer) }
}

// Lets the versions so far be read.
pub fn Merger.file_history(edit self) { @history.file_recent() }

// Only merging needs the canvas, so after the last merge its memory can go to packing.
pub fn Merger.free_map_if_finished(edit self) {
  if @stage is :finished { @map.discard_cells() }
}

pub fn Merger.into_history(take self) -> History { @history }
