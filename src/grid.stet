// A map in which every cell is a class, such as rice or a pest warning.

// The number that stands for a class. It's only a label, so arithmetic on it means nothing.
pub type Class = u8

pub const class_count = 256

// A zone's number.
pub type Zone = u8 where it >= 1, "zones are numbered from 1 to 255"

// In a map of zones, this marks a cell that's in none.
pub const no_zone = 0

// The cells go row by row, from the top left.
pub data Grid { width: Size, height: Size, cells: List<Class> }
  where width > 0, height > 0, cells.size == width * height

// A map is worked on in bands of whole rows, which are small enough to stay in the cache. A band's
// height is a power of two, and at least 2, so it has all the neighbors that the next one needs.
pub fn band_height(width: Size) -> Size {
  require width > 0
  claim 2 <= result <= 65_536 and result * width <= max(65_536, 2 * width)

  1 << max(u64(65_536 / width).bit_width() - 1, 1)
}

expect [1, 7000, 65_536, 99_999].map(width => band_height(width)) == [65_536, 8, 2, 2]

pub data Point { x: Int, y: Int }

// Returns the top left and bottom right corners of the smallest rectangle that has all the points.
pub fn bounds(points: [Point]) -> (Point, Point) {
  var low = points[0], high = points[0]
  for point in points[1..] {
    low = Point { x: min(low.x, point.x), y: min(low.y, point.y) }
    high = Point { x: max(high.x, point.x), y: max(high.y, point.y) }
  }

  (low, high)
}

pub fn Grid.index(self, point: Point) -> Int { point.y * @width + point.x }

pub fn Grid.point(self, index: Int) -> Point { Point { x: index % @width, y: index / @width } }

pub fn Grid.class_at(self, point: Point) -> Class { @cells[@index(point)] }

pub fn Grid.row(self, y: Size) -> [Class] { @cells.chunk(y, @width) }

// How many cells each class has.
pub type Areas = [Size; class_count]

pub spec fn are_areas_of(areas: Areas, cells: [Class]) -> Bool {
  every class: Class { areas[class] == area(cells, class) }
}

pub spec fn area(cells: [Class], class: Class) -> Int { cells.count(cell => cell == class) }
