// Keeps track of what each speck may become. That goes by its cells' original classes, which the
// canvas no longer shows once they've been absorbed.
import ./blocks
import ./canvas { Canvas, Code, Palette }
import ./grid { Point }
import ./rules { Rules }

// A bit for each code.
pub type CodeSet { bits: [u64; 4] = [0; 4] }

pub inline fn CodeSet.has(self, code: Code) -> Bool { (@bits[code / 64] >> (code % 64)) & 1 == 1 }

pub inline fn CodeSet.has_all(self, other: CodeSet) -> Bool { @intersection(other) == other }

inline fn CodeSet.intersection(self, other: CodeSet) -> CodeSet {
  var both = CodeSet {}
  for k in 0..4 { both.bits[k] = @bits[k] & other.bits[k] }
  both
}

pub type Permissions {
  by_code: List<CodeSet>,
  // What the cells that a speck has absorbed may all become, by the index of its first cell. It's
  // left out if that takes nothing from what the speck's own class permits. An entry can only
  // forbid, and stays true of its cell's patch however that grows.
  absorbed: Map<Size, CodeSet> = Map(),
}

pub fn Permissions.new(rules: Rules, palette: Palette) -> Permissions {
  by_code = palette.classes.map(from => {
    var codes = CodeSet {}
    for code, to in palette.classes {
      if rules.permits(from, to) { codes.bits[code / 64] |= blocks.only(code % 64) }
    }

    codes
  })

  Permissions { by_code }
}

// Returns what a cell that began with this code may become.
pub inline fn Permissions.of_code(self, code: Code) -> CodeSet { @by_code[code] }

// Returns what a speck may become, given its code and the index of its first cell.
pub inline fn Permissions.of_speck(self, code: Code, first: Size) -> CodeSet {
  own = @of_code(code)
  if @absorbed.get(first) is some(codes) { own.intersection(codes) } else { own }
}

// Notes that the speck which now has these cells has absorbed one of this code.
pub inline fn Permissions.absorb(edit self, map: Canvas, speck: [Point], absorbed: Code) {
  var allowed = @of_code(absorbed)
  for point in speck {
    codes = @absorbed.swap_remove(map.index(point)) else continue
    allowed = allowed.intersection(codes)
  }

  if allowed.has_all(@of_code(map.code_at(speck[0]))) { return }
  @absorbed[map.first_index(speck)] = allowed
}
