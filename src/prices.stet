// Estimates the bits that absorbing a speck would save, without packing the map again.
//
// Each answer has a fixed price, from how often the original map gives it in that context. The real
// coder learns as it goes, so only packing gives an exact size.
import masks
import parallel
import ./bands { BandedMap }
import ./blocks { Block, Shape }
import ./canvas { Canvas, Code, Palette }
import ./grid { Point, class_count }
import ./model { Model, Neighbors, dependents }
import ./odds { Answer, Answers }
import ./rows { Rows }

// Prices are in 256ths of a bit.
pub const units_per_byte = 8 * units_per_bit
const units_per_bit = 256

const counting_parts = 12

// The contexts here are made from the canvas's codes, and not from classes.
pub type Prices {
  pub readonly whole_map: Size,
  guesses: List<u16>,    // by `slot`, with 0 for a guess that's never made
  spellings: List<u32>,  // by w and then the cell's own code, the price of all of its class's bits
}

inline fn slot(context: i32, is_no: Bool) -> Int { 2 * Int(context) + Int(is_no) }

inline fn slot_of(answer: Answer) -> Int { (2 * Int(answer)) ^ (Int(answer) >> 63) }

pub fn Prices.new(map: BandedMap, palette: Palette) -> Prices {
  code_model = Model { highest_class: u8(palette.classes.size - 1) }
  var counts = count_answers(map, palette, code_model)
  add_inside_fields(map, palette, code_model, edit counts)
  guesses = List.filled_by(counts.size, at => {
    if model.is_guess_made(i32(at / 2)) { price(counts[at], counts[at ^ 1]) } else { 0 }
  })

  class_bits = Model { highest_class: bands.highest_class(map.areas) }.class_bits()
  var spellings = List.filled(palette.classes.size * class_count, u32(0))
  var whole_map = 0
  for at, count in counts { whole_map += count * guesses[at] }
  for w in 0..palette.classes.size {
    spelled =
      List.filled_by(palette.classes.size, code => counts[spelling_slot(code_model, w, code)])
    price_spellings(palette, class_bits, spelled, edit spellings.chunk(w, class_count))
    for code, count in spelled { whole_map += count * spellings[w * class_count + code] }
  }

  Prices { whole_map, guesses, spellings }
}

fn count_answers(map: BandedMap, palette: Palette, code_model: Model) -> List<Int> {
  parts = map.sections(counting_parts)
  parallel.fold(
    parts.size,
    counting_parts,
    List.filled(2 * code_model.context_count(), 0),
    (edit counts, part) => {
      (first, end) = parts[part]
      var window = Rows(code_model, map.width), codes = List<Code>(), answers = Answers {}
      for band in max(first - 1, 0)..end {
        map.read_band_as(band, palette.codes, edit codes)
        if band < first {
          window.skip(codes)
          continue
        }

        answers.clear()
        window.describe(codes, edit answers)
        add_counts(answers.items[..answers.size], edit counts)
      }
    },
    (edit counts, take more) => {
      for at, count in more { counts[at] += count }
    },
  )
}

// It leaves out each yes inside a field, where the pattern is 0. Those are most of the answers, and
// can be worked out from the rest.
simd fn add_counts(answers: [Answer], edit counts: [Int]) {
  whole_blocks = answers.size - answers.size % 64
  for at in 0..whole_blocks by 64 {
    block = answers[at..at + 64]
    counted = masks.bitmask_x64(k => not is_inside_field(block[k]))
    blocks.each_place(counted, k => { counts[slot_of(block[k])] += 1 })
  }

  for answer in answers[whole_blocks..] {
    counts[slot_of(answer)] += Int(not is_inside_field(answer))
  }
}

inline fn is_inside_field(answer: Answer) -> Bool { answer & (i32.min_value() + 0xff) == 0 }

// Every cell is either guessed or spelled, so those that haven't been counted were inside a field.
fn add_inside_fields(map: BandedMap, palette: Palette, code_model: Model, edit counts: [Int]) {
  for code, class in palette.classes {
    var left = map.areas[class]
    for w in 0..palette.classes.size { left -= counts[spelling_slot(code_model, w, code)] }
    for turn in 0..4 {
      for pattern in 0..256 {
        left -= counts[slot(model.guess_context(turn, u8(code), u8(pattern)), false)]
      }
    }

    counts[slot(model.guess_context(0, u8(code), 0), false)] = left
  }
}

// The count for a code's last bit says how often it was spelled.
fn spelling_slot(code_model: Model, w: Int, code: Int) -> Int {
  prefix = ((1 << code_model.class_bits()) + code) / 2
  slot(model.bit_context(u8(w), u8(prefix)), code % 2 == 0)
}

fn price_spellings(palette: Palette, class_bits: Int, spelled: [Int], edit prices: [u32]) {
  // How many spellings begin with some bits, which are written after a 1.
  var counts = [0; 2 * class_count]
  for code, class in palette.classes {
    for shift in 0..class_bits {
      counts[((1 << class_bits) + Int(class)) >> shift] += spelled[code]
    }
  }

  for code, class in palette.classes {
    for shift in 0..class_bits {
      bits = ((1 << class_bits) + Int(class)) >> shift
      prices[code] += u32(price(counts[bits], counts[bits ^ 1]))
    }
  }
}

// Half a count is added to each answer, so that one that was never given still has a price.
fn price(count: Int, opposite_count: Int) -> u16 {
  if count == opposite_count { return units_per_bit }
  bits = (F64(count + opposite_count + 1) / (F64(count) + 0.5)).log2()
  u16((bits * F64(units_per_bit)).round().to_int() else panic("a price is finite"))
}

// A block's cells, and each one's neighbors at the same place, in the order of `dependents`.
pub data Scene { cells: Block, w: Block, ww: Block, ne: Block, n: Block, nw: Block, nn: Block }

// Where each of a scene's blocks shows a speck.
pub type Covers = [Shape; 7]

pub inline fn Scene.new(map: Canvas, corner: Point) -> Scene {
  Point { x, y } = corner
  here = map.wide(Point { x: x - 2, y })
  above = map.wide(Point { x: x - 2, y: y - 1 })
  Scene {
    cells: here.block(2),
    w: here.block(1),
    ww: here.block(0),
    ne: above.block(3),
    n: above.block(2),
    nw: above.block(1),
    nn: map.wide(Point { x: x - 2, y: y - 2 }).block(2),
  }
}

pub inline fn Scene.painted(self, covers: Covers, code: Code) -> Scene {
  Scene {
    cells: blocks.painted(@cells, covers[0], code),
    w: blocks.painted(@w, covers[1], code),
    ww: blocks.painted(@ww, covers[2], code),
    ne: blocks.painted(@ne, covers[3], code),
    n: blocks.painted(@n, covers[4], code),
    nw: blocks.painted(@nw, covers[5], code),
    nn: blocks.painted(@nn, covers[6], code),
  }
}

// A speck in this part of a block has its dependents, and the cells beside it, in the block too.
pub const core: Shape = 0x0000_3e3e_3e3e_3e00

pub inline fn covers_of(speck: Shape) -> Covers {
  require speck & ~core == 0

  [speck, speck << 1, speck << 2, speck << 7, speck << 8, speck << 9, speck << 16]
}

// The cells whose questions or answers depend on the speck.
pub inline fn affected_by(covers: Covers) -> Shape {
  covers[0] | covers[1] | covers[2] | covers[3] | covers[4] | covers[5] | covers[6]
}

// Returns the price of some of a scene's cells.
pub inline fn Prices.total(self, scene: Scene, shape: Shape) -> Int {
  Scene { cells, w, ww, ne, n, nw, nn } = scene
  var patterns = [u8(0); 64]
  for k in 0..64 {
    patterns[k] =
      Neighbors { w: w[k], n: n[k], ne: ne[k], nw: nw[k], ww: ww[k], nn: nn[k] }.pattern()
  }

  missed = masks.bitmask_x64(k => cells[k] != w[k])
  var total = 0
  blocks.each_place(shape & ~missed, k => { total += @of_guess(0, w[k], patterns[k], false) })
  blocks.each_place(shape & missed, k => {
    // From the last question back to the first, each counts only if the one before it was missed.
    (code, pattern) = (cells[k], patterns[k])
    var rest = Int(@spellings[Int(w[k]) * class_count + code])
    rest = @of_guess(3, nw[k], pattern, nw[k] != code) + rest * Int(nw[k] != code)
    rest = @of_guess(2, ne[k], pattern, ne[k] != code) + rest * Int(ne[k] != code)
    rest = @of_guess(1, n[k], pattern, n[k] != code) + rest * Int(n[k] != code)
    total += @of_guess(0, w[k], pattern, true) + rest
  })

  total
}

inline fn Prices.of_guess(
  self,
  turn: model.GuessTurn,
  guess: Code,
  pattern: u8,
  is_no: Bool,
) -> Int {
  @guesses[slot(model.guess_context(turn, guess, pattern), is_no)]
}

// Copies of the blocks around a speck of any shape, on which to try out merges.
pub type Trial { tiles: List<Tile>, price_before: Int }

data Tile { scene: Scene, covers: Covers, affected: Shape }

pub simd fn Prices.trial(self, map: Canvas, speck: [Point]) -> Trial {
  (low, high) = grid.bounds(speck)
  origin = Point { x: low.x - 1, y: low.y }
  across = (high.x + 2 - origin.x) / blocks.side + 1
  down = (high.y + 2 - origin.y) / blocks.side + 1
  var covers_by_tile = List.filled(across * down, [u64(0); 7])
  for point in speck {
    for k, (right, below) in dependents {
      x: Size = point.x + right - origin.x
      y: Size = point.y + below - origin.y
      covers_by_tile[y / 8 * across + x / 8][k] |= blocks.only(y % 8 * 8 + x % 8)
    }
  }

  var tiles = List<Tile>(), price_before = 0
  for at, covers in covers_by_tile {
    corner = Point { x: origin.x + at % across * 8, y: origin.y + at / across * 8 }
    affected = affected_by(covers) & map.inside(corner)
    if affected == 0 { continue }

    scene = Scene(map, corner)
    price_before += @total(scene, affected)
    tiles.push(Tile { scene, covers, affected })
  }

  Trial { tiles, price_before }
}

// Returns how much cheaper the map is if the speck takes this code. It may be negative.
pub simd fn Trial.saving(self, prices: Prices, code: Code) -> Int {
  var saving = @price_before
  for tile in @tiles {
    saving -= prices.total(tile.scene.painted(tile.covers, code), tile.affected)
  }

  saving
}
