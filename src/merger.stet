// Absorbs specks into their neighbors, one at a time.
//
// Every merge that the table permits is always in the ranking, because a speck is ranked again
// whenever it grows or a cell beside it changes. Merges that are out of date stay there too, and
// are dropped when their turn comes.
import ./bands { BandedMap }
import ./canvas { Canvas }
import ./grid { Class, Grid, Point }
import ./history { History }
import ./levels { Merge }
import ./prices { Prices }
import ./ranking { Ranking }
import ./rules { Rules }
import ./specks { Finder }

// What decides whether a merge is permitted, and what it's worth. None of it changes.
type Appraiser { rules: read Rules, original: read Grid, prices: Prices }

// Returns the classes beside a speck that all of its cells may become.
fn Appraiser.targets(self, grid: Grid, speck: [Point]) -> List<Class> {
  from = grid.class_at(speck[0])
  var targets = List<Class>()
  for point in speck {
    grid.each_beside(point, beside => {
      if grid.class_at(beside) != from { targets.push_unique(grid.class_at(beside)) }
    })
  }

  // A speck that has absorbed others has cells of several original classes.
  targets.retain(to => speck.all(point => @rules.permits(@original.class_at(point), to)))
  targets
}

fn Appraiser.each_merge(self, map: Canvas, grid: Grid, speck: [Point], offer: fn(Merge)) {
  targets = @targets(grid, speck)
  if targets.is_empty() { return }

  seed = grid.index(speck[0])
  trial = @prices.trial(map, speck)
  for to in targets {
    saving = i32(trial.saving(@prices, map.palette.codes[to]))
    offer(Merge { seed, saving, size: u8(speck.size), from: grid.cells[seed], to })
  }
}

pub type Merger {
  pub readonly grid: Grid,
  pub readonly history: History,
  map: Canvas,
  appraiser: Appraiser,
  finder: Finder,
  ranking: Ranking,
  speck: List<Point> = [],  // the cells of the merge in hand
  rim: List<Point> = [],    // the cells beside those, some more than once
}

pub fn Merger.new(rules: Rules, original: Grid) -> Merger {
  banded = BandedMap.of(original)
  map = Canvas(banded)
  appraiser = Appraiser { rules, original, prices: Prices(banded, map.palette) }
  var finder = Finder(original, rules.max_speck), ranking = Ranking(rules, original.areas(), [])
  finder.each_speck(
    original,
    speck => appraiser.each_merge(map, original, speck, merge => ranking.add(merge)),
  )
  Merger { grid: original, history: History(banded), map, appraiser, finder, ranking }
}

// Makes the best permitted merge. Returns false if none remains.
pub fn Merger.merge_next(edit self) -> Bool {
  while @ranking.next() is some(merge) {
    if not @load(merge) { continue }

    // Merges nearby may have made this one worth less than when it was ranked.
    trial = @appraiser.prices.trial(@map, @speck)
    saving = i32(trial.saving(@appraiser.prices, @map.palette.codes[merge.to]))
    if saving < merge.saving {
      @ranking.add(Merge { ..merge, saving })
      continue
    }

    for point in @speck {
      @grid.cells[@grid.index(point)] = merge.to
      @map.change(point, @map.palette.codes[merge.from], @map.palette.codes[merge.to])
      @history.change(point, merge.to)
    }

    @history.end_merge(merge.from, merge.to, merge.size, saving)
    @ranking.record(merge)
    @finder.each_speck_at(@grid, @rim, speck => {
      @appraiser.each_merge(@map, @grid, speck, next => @ranking.add(next))
    })

    return true
  }

  false
}

// Fills in `speck` and `rim`. Returns false if the merge is out of date.
fn Merger.load(edit self, merge: Merge) -> Bool {
  grid = @grid
  if grid.cells[merge.seed] != merge.from { return false }

  // A patch grows whenever it changes, so one of the same size still has the same cells.
  @speck.clear()
  @finder.each_speck_at(grid, [grid.point(merge.seed)], speck => @speck.extend(speck))
  if @speck.size != merge.size { return false }

  @rim.clear()
  for point in @speck {
    grid.each_beside(point, beside => {
      if grid.class_at(beside) != merge.from { @rim.push(beside) }
    })
  }

  @rim.any(point => grid.class_at(point) == merge.to)
}

pub fn Merger.into_history(take self) -> History { @history }
