// Decides which merges a speck may make, and what each is worth.
import parallel
import ./bands { BandedMap }
import ./blocks
import ./canvas { Canvas, Code, Palette }
import ./grid { Class, Point }
import ./history { Version }
import ./levels { Levels }
import ./merge { Merge }
import ./permissions { CodeSet, Permissions }
import ./prices { Prices, Scene }
import ./rules { Rules, SpeckSize }
import ./specks { Compact, Tracer }

const scanning_parts = 16

// The sizes of speck to look for.
pub data Sizes { above: u8 = 0, up_to: SpeckSize }

// None of this changes, so all cores share it.
pub type Appraiser { pub readonly max_speck: SpeckSize, pub readonly prices: Prices }

pub fn Appraiser.new(rules: Rules, original: BandedMap) -> Appraiser {
  Appraiser { max_speck: rules.max_speck, prices: Prices(original, Palette(original)) }
}

// Returns the merges of every speck of these sizes, in reading order. `map` shows this version.
pub fn Appraiser.all_merges(
  self,
  version: Version,
  map: Canvas,
  sizes: Sizes,
  permissions: Permissions,
) -> List<Levels> {
  parallel.map(version.original.sections(scanning_parts), ((first, end)) => {
    var found = Levels(), tracer = Tracer(sizes.up_to)
    var firsts = List<Size>(), merges = List<Merge>()
    var cells = List<Class>(), above = List<Class>(), y = first * version.original.band_height
    if first > 0 { version.read_band(first - 1, edit cells) }
    above.extend(cells.last_items(map.width))
    for band in first..end {
      version.read_band(band, edit cells)
      for row in cells.chunks(map.width) {
        if y % 8 == 0 { map.prefetch_rows(y + 16) }
        specks.list_firsts(above, row, edit firsts)
        merges.clear()
        @add_for_row(map, y, firsts, permissions, edit tracer, edit merges)
        for merge in merges {
          if merge.size > sizes.above { found.add(merge) }
        }

        above.clear()
        above.extend(row)
        y += 1
      }
    }

    found
  })
}

simd fn Appraiser.add_for_row(
  self,
  map: Canvas,
  y: Size,
  firsts: [Size],
  permissions: Permissions,
  edit tracer: Tracer,
  edit merges: List<Merge>,
) {
  for x in firsts {
    first = Point { x, y }
    glance = specks.glance(map, first, tracer.max_size)
    if glance is :no_new_speck { continue }

    allowed = permissions.of_speck(map.code_at(first), map.index(first))
    if glance is :compact(speck) and @add_for_compact(map, first, speck, allowed, edit merges) {
      continue
    }

    tracer.speck_from(map, first, cells => @add_merges(map, cells, allowed, edit merges))
  }
}

// Adds a merge for each allowed class that's beside a speck.
pub fn Appraiser.add_merges(
  self,
  map: Canvas,
  cells: [Point],
  allowed: CodeSet,
  edit merges: List<Merge>,
) {
  seed = cells[0]
  if specks.compact(cells) is some(speck)
      and @add_for_compact(map, seed, speck, allowed, edit merges) {
    return
  }

  from = map.code_at(seed)
  var targets = List<Code>()
  for point in cells {
    map.each_beside(point, beside => {
      to = map.code_at(beside)
      if to != from and allowed.has(to) { targets.push_unique(to) }
    })
  }

  if targets.is_empty() { return }
  trial = @prices.trial(map, cells)
  for to in targets {
    merges.push(Merge {
      seed: map.index(seed),
      saving: i32(trial.saving(@prices, to)),
      size: u8(cells.size),
      from: map.palette.classes[from],
      to: map.palette.classes[to],
    })
  }
}

// Does the same in one block. But if two merges save the same, it adds none and returns false,
// since that tie is broken by the order in which tracing comes to their classes.
simd fn Appraiser.add_for_compact(
  self,
  map: Canvas,
  seed: Point,
  speck: Compact,
  allowed: CodeSet,
  edit merges: List<Merge>,
) -> Bool {
  scene = Scene(map, speck.corner)
  inside = map.inside(speck.corner)
  covers = prices.covers_of(speck.shape)
  affected = prices.affected_by(covers) & inside
  price_before = @prices.total(scene, affected)
  place = blocks.place_of(speck.corner, seed)

  start = merges.size
  var rim = blocks.grown(speck.shape) & ~speck.shape & inside
  while rim != 0 {
    to = scene.cells[rim.trailing_zeros()]
    rim &= ~blocks.matching(scene.cells, to)
    if not allowed.has(to) { continue }

    saving = i32(price_before - @prices.total(scene.painted(covers, to), affected))
    if merges[start..].any(other => other.saving == saving) {
      merges.truncate(start)
      return false
    }

    merges.push(Merge {
      seed: map.index(seed),
      saving,
      size: u8(speck.shape.count_ones()),
      from: map.palette.classes[scene.cells[place]],
      to: map.palette.classes[to],
      place: u8(place),
    })
  }

  true
}
