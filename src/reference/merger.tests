// Absorbs specks into their neighbors, one at a time.
//
// Every merge that the table permits is always in the ranking, because a speck is ranked again
// whenever it grows or a cell beside it changes. Merges that are out of date stay there too, and
// are dropped when their turn comes.
import ./draft { Draft }
import ../grid { Class, Grid, Point }
import ../plain
import ./prices { Prices }
import ./ranking { Merge, Ranking }
import ../rules { Rules }
import ./specks { Finder }
import ./zoning { Zoning }

// What decides whether a merge is permitted, and what it's worth. None of it changes.
type Appraiser { rules: read Rules, original: read Grid, prices: Prices }

// Returns the classes beside a speck that all of its cells may become.
fn Appraiser.targets(self, grid: Grid, speck: [Point]) -> List<Class> {
  from = grid.class_at(speck[0])
  var targets = List<Class>()
  for point in speck {
    specks.each_beside(grid, point, beside => {
      if grid.class_at(beside) != from { targets.push_unique(grid.class_at(beside)) }
    })
  }

  // A speck that has absorbed others has cells of several original classes.
  targets.retain(to => speck.all(point => @rules.permits(@original.class_at(point), to)))
  targets
}

fn Appraiser.each_merge(self, grid: Grid, speck: [Point], offer: fn(Merge)) {
  targets = @targets(grid, speck)
  if targets.is_empty() { return }

  seed = grid.index(speck[0])
  var trial = @prices.trial(grid, speck)
  for to in targets {
    saving = i32(trial.saving(@prices, to))
    offer(Merge { seed, saving, size: u8(speck.size), from: grid.cells[seed], to })
  }
}

pub type Merger {
  pub readonly draft: Draft,
  appraiser: Appraiser,
  finder: Finder,
  ranking: Ranking,
  zoning: Zoning,
  speck: List<Point> = [],  // the cells of the merge in hand
  rim: List<Point> = [],    // the cells beside those, some more than once
}

pub fn Merger.new(rules: Rules, original: Grid, zones: [u8] = []) -> Merger {
  appraiser = Appraiser { rules, original, prices: Prices(original) }
  var finder = Finder(original, rules.sweep else rules.max_speck)
  var ranking = Ranking(rules, plain.areas_of(original))
  finder.each_speck(
    original,
    speck => appraiser.each_merge(original, speck, merge => ranking.add(merge)),
  )
  Merger {
    draft: Draft(original),
    appraiser,
    finder,
    ranking,
    zoning: Zoning(rules, original, zones),
  }
}

// Until this is called, only the specks that the sweep takes are ranked.
pub fn Merger.end_sweep(edit self) {
  swept_size = @appraiser.rules.sweep else return
  @finder = Finder(@draft.grid, @appraiser.rules.max_speck)
  @finder.each_speck(@draft.grid, speck => {
    if speck.size <= swept_size { return }
    @appraiser.each_merge(@draft.grid, speck, merge => @ranking.add(merge))
  })
}

// Makes the best permitted merge. Returns false if none remains.
pub fn Merger.merge_next(edit self) -> Bool {
  while (@zoning.release(@ranking) else @ranking.next()) is some(merge) {
    if not @load(merge) or @zoning.hold_back(merge, @speck) { continue }

    // Merges nearby may have made this one worth less than when it was ranked.
    var trial = @appraiser.prices.trial(@draft.grid, @speck)
    saving = i32(trial.saving(@appraiser.prices, merge.to))
    if saving < merge.saving {
      @ranking.add(Merge { ..merge, saving })
      continue
    }

    @draft.absorb(@speck, merge.to, saving)
    @ranking.record(merge)
    @zoning.record(merge, @speck)
    @finder.each_speck_at(@draft.grid, @rim, speck => {
      @appraiser.each_merge(@draft.grid, speck, next => @ranking.add(next))
    })

    return true
  }

  false
}

// Fills in `speck` and `rim`. Returns false if the merge is out of date.
fn Merger.load(edit self, merge: Merge) -> Bool {
  grid = @draft.grid
  if grid.cells[merge.seed] != merge.from { return false }

  // A patch grows whenever it changes, so one of the same size still has the same cells.
  @speck.clear()
  @finder.each_speck_at(grid, [grid.point(merge.seed)], speck => @speck.extend(speck))
  if @speck.size != merge.size { return false }

  @rim.clear()
  for point in @speck {
    specks.each_beside(grid, point, beside => {
      if grid.class_at(beside) != merge.from { @rim.push(beside) }
    })
  }

  @rim.any(point => grid.class_at(point) == merge.to)
}

pub fn Merger.into_draft(take self) -> Draft { @draft }
