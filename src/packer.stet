// Packs a version of a map, and leaves bookmarks from which the file can be read on several cores.
import parallel
import ./bands { BandedMap }
import ./grid { Class, Grid }
import ./history { History, Version }
import ./model { Model, contexts_per_class }
import ./odds { Answers, Odds, SavedOdds }
import ./packed
import ./range_coder { Encoder, Position }
import ./rows { Rows }

const most_sections = 16

// The state of packing as it comes to a band.
pub data Bookmark { band: Size, learned: SavedOdds, position: Position }

pub type Packing {
  pub readonly file: List<u8>,
  model: Model,
  pub readonly bookmarks: List<Bookmark>,
}

// A file that's over the budget is only measured.
pub type Packed = fits(Packing) | over(Size)

pub fn Packed.size(self) -> Size {
  match self {
    :fits(packing) => packing.file.size
    :over(size) => size
  }
}

pub fn encode(whole: Grid) -> List<u8> {
  original = BandedMap.of(whole)
  history = History(original)
  :fits(packing) = pack(Version { original, history, merge_count: 0 }, Int.max_value()) else {
    panic("there's no budget")
  }

  packing.file
}

pub fn pack(version: Version, budget: Int) -> Packed {
  claim if result is :fits(packing) { packing.file.size <= budget }

  cell_model = Model { highest_class: version.highest_class() }
  file = packed.header(version.original.width, version.original.height, cell_model)
  start = Bookmark { band: 0, learned: [], position: Position { size: file.size } }
  pack_rest(Packing { file, model: cell_model, bookmarks: [start] }, version, budget)
}

// Packs another version, which is the same as this one above a band, without repeating that part.
pub fn Packing.repack(self, first_changed_band: Size, version: Version, budget: Int) -> Packed {
  claim if result is :fits(packing) { packing.file.size <= budget }

  if version.highest_class() != @model.highest_class { return pack(version, budget) }
  bookmarks = @bookmarks.filter(bookmark => bookmark.band <= first_changed_band)
  file = @file[..bookmarks[bookmarks.size - 1].position.size]
  pack_rest(Packing { file, model: @model, bookmarks }, version, budget)
}

// Carries on from the last bookmark, where the file ends. The three passes work on three bands at
// once, if there are cores for them.
fn pack_rest(take begun: Packing, version: Version, budget: Int) -> Packed {
  claim if result is :fits(packing) { packing.file.size <= budget }

  map = version.original
  var bookmarks = take begun.bookmarks
  first = copy bookmarks[bookmarks.size - 1]
  starts = map.sections(most_sections).map(section => section.0).filter(band => band > first.band)

  var cells = List<Class>(), window = Rows(begun.model, map.width)
  if first.band > 0 { version.read_band(first.band - 1, edit cells) }
  window.skip(cells)
  var learned = odds.even_table(begun.model.context_count()), saved = List<SavedOdds>()
  odds.restore(edit learned, first.learned)
  var encoder = Encoder { interval: first.position.interval, output: take begun.file }
  var dropped_size: Size = 0

  spare = i32(learned.size - 1)
  var to_describe = Answers {}, to_learn = Answers {}, to_code = Answers {}
  for band in first.band..map.band_count() + 2 {
    if dropped_size == 0 and starts.any(start => start == band - 1) {
      saved.push(save(learned, map))
    }

    if dropped_size == 0 and starts.any(start => start == band - 2) {
      bookmarks.push(Bookmark {
        band: band - 2,
        learned: saved.remove(0),
        position: encoder.position(),
      })
    }

    _ = parallel.both_complete(
      () => parallel.both_complete(
        () => odds.learn(edit learned, edit to_learn),
        () => {
          to_describe.clear()
          if band >= map.band_count() { return }
          version.read_band(band, edit cells)
          window.describe(cells, edit to_describe)
          to_describe.mark_repeats(spare)
        },
      ),
      () => encoder.put(to_code),
    )
    swap(edit to_code, edit to_learn)
    swap(edit to_learn, edit to_describe)

    if dropped_size + encoder.output.size > budget {
      dropped_size += encoder.output.size
      encoder.output.clear()
    }
  }

  file = packed.with_checksum(encoder.finish())
  if dropped_size + file.size > budget { return :over(dropped_size + file.size) }
  :fits(Packing { file, model: begun.model, bookmarks })
}

// Only the contexts of the map's own classes, and of class 0, can have seen an answer.
fn save(learned: [Odds], map: BandedMap) -> SavedOdds {
  var saved: SavedOdds = []
  for class in 0..learned.size / contexts_per_class {
    if class != 0 and map.areas[class] == 0 { continue }
    for at, context_odds in learned.chunk(class, contexts_per_class) {
      if context_odds != 0 { saved.push((class * contexts_per_class + at, context_odds)) }
    }
  }

  saved.shrink_to_fit()
  saved
}
