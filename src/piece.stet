// Cuts one zone's rectangle out of a district, and packs it as a map of its own.
import ./grid { Class, Grid, Zone }
import ./packed
import ./packer

// The columns from `left` up to `right`, in the rows from `top` up to `bottom`.
pub data Frame { left: Size, top: Size, right: Size, bottom: Size } where left < right, top < bottom

pub fn Frame.width(self) -> Size { @right - @left }

pub fn Frame.height(self) -> Size { @bottom - @top }

pub data Piece { frame: Frame, file: List<u8> }

// Returns none if the zone has no cells.
pub fn cut(district: Grid, zones: Grid, zone: Zone) -> Piece? {
  require zones.width == district.width, zones.height == district.height
  claim if result is some(part) {
    part.is_cut_from(district, zones, zone)
  } else {
    is_absent(zones, zone)
  }

  frame = try frame_of(zones, zone)
  part = inside(district, frame)
  file = packer.encode(part)
  shipped = packed.decode(file) catch _ { panic("the piece doesn't unpack") }
  if shipped != part { panic("the piece unpacks to other cells") }
  Piece { frame, file }
}

// Returns the smallest frame that holds all of a zone.
fn frame_of(zones: Grid, zone: Zone) -> Frame? {
  claim if result is some(frame) { frame.holds(zones, zone) } else { is_absent(zones, zone) }

  var left = zones.width, top = zones.height, right: Size = 0, bottom: Size = 0
  for y in 0..zones.height {
    invariant every above in 0..y {
      every x, each in zones.row(above) {
        if each == zone { left <= x < right and top <= above < bottom }
      }
    }

    row = zones.row(y)
    (some(first), some(last)) = (row.find(zone), row.find_last(zone)) else continue
    (left, top) = (min(left, first), min(top, y))
    (right, bottom) = (max(right, last + 1), y + 1)
  }

  if bottom == 0 { none } else { Frame { left, top, right, bottom } }
}

fn inside(district: Grid, frame: Frame) -> Grid {
  claim frame.shows(district, result)

  var cells = List<Class>()
  cells.reserve(frame.width() * frame.height())
  for y in frame.top..frame.bottom {
    invariant cells.size == (y - frame.top) * frame.width()

    // The rows that have been copied are the district's.
    invariant every k in 0..y - frame.top { frame.shows_row(district, cells, k) }

    cells.extend(district.row(y)[frame.left..frame.right])
  }

  Grid { width: frame.width(), height: frame.height(), cells }
}

// Whether the frame has all of the zone, and the file unpacks to the district's cells in the frame.
pub spec fn Piece.is_cut_from(self, district: Grid, zones: Grid, zone: Zone) -> Bool {
  @frame.holds(zones, zone) and packed.decode(@file) returns part and @frame.shows(district, part)
}

spec fn Frame.holds(self, zones: Grid, zone: Zone) -> Bool {
  every y in 0..zones.height {
    every x, each in zones.row(y) {
      if each == zone { @left <= x < @right and @top <= y < @bottom }
    }
  }
}

spec fn is_absent(zones: Grid, zone: Zone) -> Bool {
  every y in 0..zones.height { not zones.row(y).has(zone) }
}

spec fn Frame.shows(self, district: Grid, part: Grid) -> Bool {
  part.width == @right - @left
    and part.height == @bottom - @top
    and every y in 0..part.height { @shows_row(district, part.cells, y) }
}

spec fn Frame.shows_row(self, district: Grid, cells: [Class], y: Int) -> Bool {
  width = @right - @left
  every x in 0..width {
    cells.get(y * width + x) is some(class)
      and district.cells.get((@top + y) * district.width + @left + x) == class
  }
}
