// A map that remembers its merges, so that it can be wound to just after any of them.
import ../grid { Class, Grid, Point }

data Step {
  from: Class,
  to: Class,
  size: u8,
  start: Size,        // where its cells begin in the draft's `changed`
  total_saving: Int,  // the estimate for this merge and all those before it
}

pub type Draft {
  pub readonly grid: Grid,
  pub readonly merge_count: Size = 0,  // how many of the steps the grid shows
  steps: List<Step> = [],
  changed: List<Int> = [],
}

pub fn Draft.new(take grid: Grid) -> Draft { Draft { grid } }

pub fn Draft.absorb(edit self, speck: [Point], to: Class, saving: Int) {
  require @merge_count == @steps.size

  from = @grid.class_at(speck[0])
  total_saving = @saving_after(@merge_count) + saving
  @steps.push(Step { from, to, size: u8(speck.size), start: @changed.size, total_saving })
  for point in speck { @changed.push(@grid.index(point)) }
  @wind_to(@steps.size)
}

// Returns the estimated saving of the first merges, in the units of prices.stet.
pub fn Draft.saving_after(self, merge_count: Size) -> Int {
  if merge_count == 0 { 0 } else { @steps[merge_count - 1].total_saving }
}

// Returns the number of merges, from `fewest` up, after which the estimated saving is highest.
pub fn Draft.most_saving_count(self, fewest: Size) -> Size {
  var best: Size = fewest
  for merge_count in fewest..=@steps.size {
    if @saving_after(merge_count) > @saving_after(best) { best = merge_count }
  }

  best
}

pub fn Draft.wind_to(edit self, merge_count: Size) {
  while @merge_count < merge_count {
    step = @steps[@merge_count]
    @paint(step, step.to)
    @merge_count += 1
  }

  while @merge_count > merge_count {
    @merge_count -= 1
    step = @steps[@merge_count]
    @paint(step, step.from)
  }
}

fn Draft.paint(edit self, step: Step, class: Class) {
  for at in @changed[step.start..step.start + step.size] { @grid.cells[at] = class }
}
