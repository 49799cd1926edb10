// A merge gives a whole speck the class of a cell beside it. This is one that might be made.
import ./grid { Class }

// In the units of prices.stet. A speck has up to 255 cells, each of which affects 7. Each of those
// takes up to 12 answers, and no answer is priced at 64 bits.
const most_saving = 255 * 7 * 12 * 64 * 256
pub type Saving = i32 where 0 - most_saving <= it <= most_saving

// The speck that has the cell at index `seed` would change class.
pub data Merge {
  seed: Size,
  saving: Saving,
  size: u8,
  from: Class,
  to: Class,
  place: u8 = 0,  // the seed's place in the block that has the speck in its core, if it fits one
}

pub fn Merge.is_compact(self) -> Bool { @place != 0 }

// Of two merges that save the same, the one that changes fewer cells is better.
pub fn Merge.priority(self) -> Int { Int(@saving) * 256 - @size }
