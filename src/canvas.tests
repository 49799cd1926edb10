import ./samples { Blotches }

test "every block has the map's cells, and 0 off it, with rows paired or not" (
  blotches: Blotches,
  place: blocks.Place,
) {
  var whole = blotches.grid(each(16, 17, 256)), canvas = Canvas(BandedMap.of(whole, 4))
  last = whole.point(whole.cells.size - 1)
  canvas.change(last, canvas.code_at(last), canvas.palette.codes[whole.cells[0]])
  whole.cells[whole.index(last)] = whole.cells[0]

  for at in 0..whole.cells.size {
    corner = blocks.corner_for(whole.point(at), place)
    inside = canvas.inside(corner)
    for other, code in canvas.block(corner) {
      point = blocks.point_at(corner, other)
      is_inside = 0 <= point.x < whole.width and 0 <= point.y < whole.height
      expect (inside & blocks.only(other) != 0) == is_inside
      expect canvas.palette.classes[code] == (if is_inside { whole.class_at(point) } else { 0 })
    }
  }
}
