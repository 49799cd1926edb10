// What SPEC.md means by a patch and a permitted merge, for claims. A cell is named by its index.
import ./audit
import ./grid { Class }
import ./rules { Rules }
import ./zone_audit { Survey }

// Whether two cells share a side.
pub spec fn is_beside(width: Int, a: Int, b: Int) -> Bool {
  width > 0
    and (a == b + width
      or b == a + width
      or (a == b + 1 and a % width != 0)
      or (b == a + 1 and b % width != 0))
}

// Whether these are different cells of one class, each of which is beside an earlier one.
pub spec fn is_joined(width: Int, cells: [Class], patch: [Size]) -> Bool {
  patch.size > 0
    and (every at in patch { at < cells.size })
    and (every at in patch { cells[at] == cells[patch[0]] })
    and patch.all_distinct(at => at)
    and every k in 1..patch.size { touches(width, patch[..k], patch[k]) }
}

pub spec fn includes(patch: [Size], at: Int) -> Bool {
  Size.of(at) is some(index) and patch.has(index)
}

pub spec fn touches(width: Int, patch: [Size], other: Int) -> Bool {
  any at in patch { is_beside(width, at, other) }
}

// Whether no cell beside these has their class.
pub spec fn is_whole(width: Int, cells: [Class], patch: [Size]) -> Bool {
  every at in patch {
    every other in 0..cells.size {
      if is_beside(width, at, other) and cells.get(at) == cells[other] { includes(patch, other) }
    }
  }
}

pub spec fn painted(cells: [Class], patch: [Size], to: Class) -> List<Class> {
  claim result.size == cells.size
  claim every at, class in result {
    class == if includes(patch, at) { to } else { cells[at] }
  }

  last = patch.last() else return cells
  rest = painted(cells, patch[..patch.size - 1], to)
  if last < rest.size { rest.with_item_at(last, to) } else { rest }
}

// A map after some merges.
pub spec data Draft {
  rules: Rules,
  width: Int,
  zones: List<u8>,
  original: List<Class>,
  cells: List<Class>,
}

pub spec fn Draft.keeps_rules(self) -> Bool {
  audit.obeys(@rules, @original, @cells) and @suits_zones(@cells)
}

// Whether every zone's drifts would hold if the map had these cells.
pub spec fn Draft.suits_zones(self, cells: [Class]) -> Bool {
  opaque

  @survey(cells).keeps_zones(@rules)
}

pub spec fn Draft.survey(self, cells: [Class]) -> Survey {
  Survey { zones: @zones, original: @original, shipped: cells }
}

pub spec fn Draft.is_speck(self, patch: [Size]) -> Bool {
  patch.size <= @rules.max_speck
    and is_joined(@width, @cells, patch)
    and is_whole(@width, @cells, patch)
}

// Whether this is a speck, and all the rules would hold if it took the class of a cell beside it.
pub spec fn Draft.may_merge(self, speck: [Size], neighbor: Size) -> Bool {
  @is_speck(speck)
    and neighbor < @cells.size
    and touches(@width, speck, neighbor)
    and not speck.has(neighbor)
    and audit.obeys(@rules, @original, painted(@cells, speck, @cells[neighbor]))
    and @suits_zones(painted(@cells, speck, @cells[neighbor]))
}

pub spec fn Draft.is_dead_end(self) -> Bool {
  opaque

  every speck: List<Size> {
    every neighbor: Size { not @may_merge(speck, neighbor) }
  }
}
