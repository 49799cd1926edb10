import ./reference/packed as reference
import ./samples { Blotches, drawn }

test "a zone in two parts brings the cells between them, and not the district's highest class" {
  found = cut(drawn("1239 4567 8123"), drawn("0000 0120 0201"), 1)
  expect found?.frame == Frame { left: 1, top: 1, right: 4, bottom: 3 }
  expect found?.file == reference.encode(drawn("567 123"))
}

test "a piece is the smallest rectangle around its zone, as the reference packs it" (
  blotches: Blotches,
  seed: u32,
) {
  (district, zones) = (blotches.grid(10), Blotches { ..blotches, seed }.grid(12))
  for zone in 1..=12 {
    points = List
      .filled_by(zones.cells.size, at => zones.point(at))
      .filter(point => zones.class_at(point) == zone)
    found = cut(district, zones, u8(zone))
    expect (found is none) == points.is_empty()
    Piece { frame, file } = found else continue

    (low, high) = grid.bounds(points)
    expect frame == Frame { left: low.x, top: low.y, right: high.x + 1, bottom: high.y + 1 }
    var cells = List<Class>()
    for at, class in district.cells {
      point = district.point(at)
      if low.x <= point.x <= high.x and low.y <= point.y <= high.y { cells.push(class) }
    }

    expect file == reference.encode(Grid { width: frame.width(), height: frame.height(), cells })
  }
}
