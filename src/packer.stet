// Packs a version of a map, and leaves bookmarks from which the file can be read on several cores.
import parallel
import ./bands { BandedMap }
import ./grid { Class, Grid }
import ./history { History, Version }
import ./model { Model, contexts_per_class }
import ./odds { Answers, Odds, SavedOdds }
import ./packed { Unpacker }
import ./range_coder { Encoder, Position }
import ./rows { Rows }

const most_sections = 16

// The state of packing as it comes to a band.
data Bookmark { band: Size, learned: SavedOdds, position: Position }

pub type Packing { pub readonly file: List<u8>, bookmarks: List<Bookmark> }

pub fn Packing.section_count(self) -> Size { @bookmarks.size }

pub fn encode(whole: Grid) -> List<u8> {
  original = BandedMap.of(whole)
  history = History(original)
  pack(Version { original, history, merge_count: 0 }).file
}

// The three passes work on three bands at once, if there are cores for them.
pub fn pack(version: Version) -> Packing {
  map = version.original
  cell_model = Model { highest_class: version.highest_class() }
  starts = map.sections(most_sections).map(section => section.0)
  var cells = List<Class>(), window = Rows(cell_model, map.width)
  var learned = odds.even_table(cell_model.context_count()), saved = List<SavedOdds>()
  var encoder = Encoder { output: packed.header(map.width, map.height, cell_model) }
  var positions = List<Position>()
  var to_describe = Answers {}, to_learn = Answers {}, to_code = Answers {}
  for band in 0..map.band_count() + 2 {
    if starts.any(start => start == band - 1) { saved.push(save(learned, map)) }
    if starts.any(start => start == band - 2) { positions.push(encoder.position()) }
    _ = parallel.both_complete(
      () => parallel.both_complete(
        () => odds.learn(edit learned, edit to_learn),
        () => {
          to_describe.clear()
          if band >= map.band_count() { return }
          version.read_band(band, edit cells)
          window.describe(cells, edit to_describe)
        },
      ),
      () => encoder.put(to_code),
    )
    swap(edit to_code, edit to_learn)
    swap(edit to_learn, edit to_describe)
  }

  bookmarks = List.filled_by(starts.size, k => {
    Bookmark { band: starts[k], learned: saved[k].take(), position: positions[k] }
  })

  Packing { file: packed.with_checksum(encoder.finish()), bookmarks }
}

// Only the contexts of the map's own classes, and of class 0, can have seen an answer.
fn save(learned: [Odds], map: BandedMap) -> SavedOdds {
  var saved: SavedOdds = []
  for class in 0..learned.size / contexts_per_class {
    if class != 0 and map.areas[class] == 0 { continue }
    for at, context_odds in learned.chunk(class, contexts_per_class) {
      if context_odds != 0 { saved.push((class * contexts_per_class + at, context_odds)) }
    }
  }

  saved.shrink_to_fit()
  saved
}

// The file doesn't unpack to the version that was packed.
pub data Mismatch {}

// Unpacks a section from its bookmark, and visits each band. It fails unless they're the version's
// and it ends at the next bookmark. So if no section fails, the whole file unpacks to those bands.
pub fn Packing.unpack_section(self, section: Size, version: Version, visit: fn(Size, [Class])) {
  map = version.original
  start = @bookmarks[section]
  next: read Bookmark? = @bookmarks.get(section + 1)
  var unpacker = Unpacker(@file), cells = List<Class>(), expected = List<Class>()
  if unpacker.width != map.width or unpacker.height != map.height { fail Mismatch {} }
  if section > 0 {
    version.read_band(start.band - 1, edit expected)
    unpacker.jump(start.band * map.band_height, expected, start.position, start.learned)
  }

  for band in start.band..(next?.band else map.band_count()) {
    version.read_band(band, edit expected)
    if not unpacker.next_band(map.band_height, edit cells) or cells != expected { fail Mismatch {} }
    visit(band, cells)
  }

  end = next else return
  if unpacker.decoder.position() != end.position or save(unpacker.learned, map) != end.learned {
    fail Mismatch {}
  }
}
