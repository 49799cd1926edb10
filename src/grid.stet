// A map in which every cell is a class, such as rice or a pest warning.

// The number that stands for a class. It's only a label, so arithmetic on it means nothing.
pub type Class = u8

pub const class_count = 256

// The cells go row by row, from the top left.
pub data Grid { width: Size, height: Size, cells: List<Class> }
  where width > 0, height > 0, cells.size == width * height

pub fn Grid.highest_class(self) -> Class { @cells.max() else panic("a grid has a cell") }
