// Cuts one zone's rectangle out of a district, and packs it as a map of its own.
import ./grid { Class, Grid, Zone }
import ./packed
import ./packer

// The columns from `left` up to `right`, in the rows from `top` up to `bottom`.
pub data Frame { left: Size, top: Size, right: Size, bottom: Size } where left < right, top < bottom

pub fn Frame.width(self) -> Size { @right - @left }

pub fn Frame.height(self) -> Size { @bottom - @top }

pub data Piece { frame: Frame, file: List<u8> }

// Returns none if the zone has no cells.
pub fn cut(district: Grid, zones: Grid, zone: Zone) -> Piece? {
  require zones.width == district.width, zones.height == district.height

  frame = try frame_of(zones, zone)
  part = inside(district, frame)
  file = packer.encode(part)
  shipped = packed.decode(file) catch _ { panic("the piece doesn't unpack") }
  if shipped != part { panic("the piece unpacks to other cells") }
  Piece { frame, file }
}

// Returns the smallest frame that holds all of a zone.
fn frame_of(zones: Grid, zone: Zone) -> Frame? {
  var left = zones.width, top = zones.height, right: Size = 0, bottom: Size = 0
  for y in 0..zones.height {
    row = zones.row(y)
    (some(first), some(last)) = (row.find(zone), row.find_last(zone)) else continue
    (left, top) = (min(left, first), min(top, y))
    (right, bottom) = (max(right, last + 1), y + 1)
  }

  if bottom == 0 { none } else { Frame { left, top, right, bottom } }
}

fn inside(district: Grid, frame: Frame) -> Grid {
  var cells = List<Class>()
  cells.reserve(frame.width() * frame.height())
  for y in frame.top..frame.bottom { cells.extend(district.row(y)[frame.left..frame.right]) }
  Grid { width: frame.width(), height: frame.height(), cells }
}
