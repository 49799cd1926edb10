// Maps and rules for the other tests.
import random
import ./bands { BandedMap }
import ./grid { Class, Grid, Point }
import ./history { History, Version }
import ./rules { BasisPoints, ClassRule, Kind, Rules }
import ./rules_file

// Makes a map from rows of digits, with blanks between the rows.
pub fn drawn(picture: Str) -> Grid {
  rows = picture.words().list()
  cells = rows.flat_map(row => row.bytes.map(digit => digit - '0'))
  Grid { width: rows[0].size, height: rows.size, cells }
}

// Makes a rules file from lines that have `;` between them.
pub fn rules_text(lines: Str) -> Text { lines.replace(";", "\n") }

pub fn rules_of(lines: Str) -> Rules { rules_file.parse(rules_text(lines)) }

// A map and its history, for a Version to borrow.
pub type Edited { original: BandedMap, history: History }

// Each change is a merge of one cell.
pub fn Edited.new(whole: Grid, band_height: Size, changes: [(Point, Class)] = []) -> Edited {
  original = BandedMap.of(whole, band_height)
  var history = History(original)
  for (point, to) in changes {
    history.change(point, to)
    history.end_merge(whole.class_at(point), to, 1, 0)
  }

  history.file_recent()
  Edited { original, history }
}

pub fn Edited.after(self, merge_count: Size) -> Version {
  Version { original: @original, history: @history, merge_count }
}

pub fn Edited.latest(self) -> Version { @after(@history.merge_count()) }

pub type Side = Int where 1 <= it <= 14

// The recipe for a map. Each cell copies the one above or to its left, or else is random.
pub data Blotches { width: Side, height: Side, noise: u8, seed: u32 }

pub fn Blotches.grid(self, class_count: Int) -> Grid {
  var rng = random.new(@seed), cells = List<u8>()
  for at in 0..@width * @height {
    source = at - (if rng.below(2) == 0 { 1 } else { @width })
    is_random = source < 0 or rng.below(300) < Int(@noise) + 45
    class = if is_random { u8(rng.below(class_count)) } else { cells[source] }
    cells.push(class)
  }

  Grid { width: @width, height: @height, cells }
}

// Puts a map's cells in some zones or in none, by tiles that may be as small as a cell. With a
// count of 0, the map is given no zones at all.
pub fn zoning(map: Grid, zone_count: Int, seed: u32) -> List<u8> {
  if zone_count == 0 { return [] }
  var rng = random.new(seed)
  (across, down) = (1 << rng.below(5), 1 << rng.below(5))
  tiles = List.filled_by(997, _ => u8(rng.below(zone_count + 1)))
  List.filled_by(map.cells.size, at => {
    point = map.point(at)
    tiles[(point.x / across + 41 * (point.y / down)) % tiles.size]
  })
}

// A square of slanted fields of the classes 0 to 3, in which one cell in 12 is any of 0 to 4.
pub fn speckled_fields(side: Size) -> Grid {
  var rng = random.new(1), cells = List<u8>()
  for y in 0..side {
    for x in 0..side {
      field = ((x + y / 3) / 11 + 2 * (y / 8)) % 4
      cells.push(u8(if rng.below(12) == 0 { rng.below(5) } else { field }))
    }
  }

  Grid { width: side, height: side, cells }
}

// Four square fields of the classes 0 to 3. Most have a second class planted in a pattern.
pub fn orchards(side: Size, seed: Int) -> Grid {
  var rng = random.new(seed), cells = List<u8>()
  fields = List.filled_by(4, _ => (u8(rng.below(4)), u8(rng.below(4)), rng.below(4)))
  for y in 0..side {
    for x in 0..side {
      (ground, tree, pattern) = fields[2 * (2 * y / side) + 2 * x / side]
      has_tree = [false, (x + y) % 2 == 0, x % 2 + y % 2 == 0, x % 3 + y % 3 == 0][pattern]
      cells.push(if has_tree != (rng.below(100) == 0) { tree } else { ground })
    }
  }

  Grid { width: side, height: side, cells }
}

// A square in which a tile repeats.
pub fn tiled(tile: Grid, side: Size) -> Grid {
  cells = List.filled_by(side * side, at => {
    tile.class_at(Point { x: at % side % tile.width, y: at / side % tile.height })
  })

  Grid { width: side, height: side, cells }
}

// Ragged fields with specks of all shapes. Class 255 fills the left quarter.
pub fn district(width: Size, height: Size, class_count: Int, seed: u32) -> Grid {
  var rng = random.new(seed), cells = List<u8>()
  fields = List.filled_by(997, _ => u8(rng.below(class_count)))
  for y in 0..height {
    for x in 0..width {
      field = (x + rng.below(9) / 8) / 13 + 41 * ((y + rng.below(9) / 8) / 9)
      cells.push(if x < width / 4 { 255 } else { fields[field % fields.size] })
    }
  }

  for _ in 0..cells.size / 30 {
    var at = rng.below(cells.size)
    class = u8(rng.below(class_count))
    for _ in 0..=rng.below(2) * rng.below(14) {
      if at % width >= width / 4 { cells[at] = class }
      at = (at + [-1, 1, 1, 0 - width, width, width][rng.below(6)]).floor_mod(cells.size)
    }
  }

  Grid { width, height, cells }
}

// The recipe for rules about the classes 0 to 4, of which 1 and 2 are crops and 4 is a warning.
pub data Farm {
  rice_drift: BasisPoints,
  cotton_drift: Side,
  max_speck: Side,
  seed: u32,
  rice_zone_drift: Side = 2,
  cotton_zone_drift: BasisPoints = 1000,
}

// Two changes in three are allowed, even to and from the warning, which no rules file can say.
pub fn Farm.rules(self) -> Rules {
  kinds: List<Kind> = [
    :other,
    :crop(:share(@rice_drift), :cells(@rice_zone_drift)),
    :crop(:cells(@cotton_drift), :share(@cotton_zone_drift)),
    :other,
    :warning,
  ]
  var rng = random.new(@seed), classes: List<ClassRule?> = List.filled(256, none)
  for class, kind in kinds {
    may_become = List.filled_by(kinds.size, to => u8(to)).filter(_ => rng.below(3) > 0)
    classes[class] = ClassRule { name: "class{class}", kind, may_become }
  }

  Rules { classes, max_speck: u8(@max_speck) }
}

// Adds a sweep, more often a small one than not, if a speck may be that large.
pub fn with_sweep(take farm: Rules, seed: u32) -> Rules {
  farm.sweep = min(u8([1, 2, 1, 3, 9, 255][seed % 6]), farm.max_speck)
  farm
}

// Rules for `district`, in which every fifth class is a warning, and the other odd ones are crops.
// Five changes in six are allowed, even to and from the warnings.
pub fn district_rules(
  class_count: Size,
  max_speck: u8,
  drift: BasisPoints = 500,
  seed: u32 = 1,
) -> Rules {
  var rng = random.new(seed), classes: List<ClassRule?> = List.filled(256, none)
  for class in 0..class_count {
    may_become = List.filled_by(class_count, to => u8(to)).filter(_ => rng.below(6) > 0)
    kind: Kind = if class % 5 == 4 {
      :warning
    } else if class % 2 == 1 {
      :crop(:share(drift), :share(drift))
    } else {
      :other
    }

    classes[class] = ClassRule { name: "class{class}", kind, may_become }
  }

  classes[255] = ClassRule { name: "outside", kind: :other }
  Rules { classes, max_speck }
}

// Rules in which no area is protected, and each class may make no changes, some of them or all.
pub fn uneven_rules(class_count: Size, seed: u32) -> Rules {
  var rng = random.new(seed), classes: List<ClassRule?> = List.filled(256, none)
  for class in 0..class_count {
    thirds = rng.below(4)
    may_become = List.filled_by(class_count, to => u8(to)).filter(_ => rng.below(3) < thirds)
    classes[class] = ClassRule { name: "class{class}", kind: :other, may_become }
  }

  Rules { classes }
}
