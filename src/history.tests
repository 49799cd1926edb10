import ./grid { Grid }

fn Version.cells(self) -> List<Class> {
  var all = List<Class>(), cells = List<Class>()
  for band in 0..@original.band_count() {
    @read_band(band, edit cells)
    all.extend(cells)
  }

  all
}

test "any version can be read, through a cell that changed twice" {
  original = BandedMap.of(Grid { width: 1, height: 3, cells: [1, 2, 3] }, 2)
  var history = History(original)
  history.change(Point { x: 0, y: 2 }, 2)
  history.end_merge(3, 2, 1, 10)
  for y in [1, 2] { history.change(Point { x: 0, y }, 1) }
  history.end_merge(2, 1, 2, 5)
  history.file_recent()
  expect history.total_saving == 15 and history.largest_merge == 2

  stages: List<List<Class>> = [[1, 2, 3], [1, 2, 2], [1, 1, 1]]
  for merge_count in [2, 0, 1] {
    version = Version { original, history, merge_count }
    expect version.cells() == stages[merge_count]
    expect version.highest_class() == stages[merge_count].max()
  }
}

test "a very wide band has several pages" {
  var cells = List.filled(3 * 40_000, u8(1))
  original = BandedMap.of(Grid { width: 40_000, height: 3, cells })
  var history = History(original)
  for at in [0, 65_535, 65_536, 79_999, 80_000, 119_999] {
    history.change(Point { x: at % 40_000, y: at / 40_000 }, 0)
    cells[at] = 0
  }

  history.end_merge(1, 0, 6, 0)
  history.file_recent()
  expect Version { original, history, merge_count: 1 }.cells() == cells
}

test "versions on both sides of a segment's end can be read and compared" {
  count = merges_per_segment + 2
  original = BandedMap.of(Grid { width: 1, height: count, cells: List.filled(count, u8(1)) }, 4096)
  var history = History(original)
  for y in reverse 0..count {
    history.change(Point { x: 0, y }, 0)
    history.end_merge(1, 0, 1, 0)
  }

  history.file_recent()
  for merge_count in count - 3..=count {
    expect Version { original, history, merge_count }.cells()
      == List.filled_by(count, y => u8(Int(y < count - merge_count)))
  }

  expect history.first_changed_band(0, 2) == 4 and history.first_changed_band(0, 3) == 3
  expect history.first_changed_band(count - 1, count) == 0
}
