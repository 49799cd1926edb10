// What each class is, and how the map may change.
import ./grid { Class, class_count }

// Hundredths of a percent.
pub type BasisPoints = Int where 0 <= it <= 10_000

// How far a crop's cell count may move, up or down.
pub type Drift = cells(Size) | share(BasisPoints)

// A drift holds in the whole map, or in each zone.
pub type Scope = whole_map | zone

// Only a crop's area is protected. `other` is for the likes of fallow land and water.
pub type Kind = crop(whole_map: Drift, zone: Drift) | warning | other

pub data ClassRule { name: Text, kind: Kind, may_become: List<Class> = [] }

// A speck is ranked again each time it grows, so the work rises with the square of its size.
pub type SpeckSize = u8 where it >= 1

pub data Rules {
  classes: List<ClassRule?>,  // A class that the rules don't list is none.
  max_speck: SpeckSize = 8,   // A patch with more cells than this is never absorbed.
  sweep: SpeckSize? = none,   // Specks of up to this many cells go first, even if the map fits.
} where classes.size == class_count

// Returns how many cells a crop of this many may gain or lose.
pub fn Drift.allowance(self, count: Size) -> Size {
  // A share is rounded down to whole cells.
  claim match self {
    :cells(cells) => result == cells
    :share(points) => result * 10_000 <= count * points < (result + 1) * 10_000
  }

  match self {
    :cells(cells) => cells
    :share(points) => Int(i128(count) * points / 10_000)
  }
}

pub fn Scope.choose(self, whole_map: Drift, zone: Drift) -> Drift {
  match self {
    :whole_map => whole_map
    :zone => zone
  }
}

pub fn Rules.is_warning(self, class: Class) -> Bool {
  @classes[class] is some(rule) and rule.kind is :warning
}

// Returns none for a class that isn't a crop.
pub fn Rules.drift(self, scope: Scope, class: Class) -> Drift? {
  :crop(whole_map, zone) = (try @classes[class]).kind else return none
  scope.choose(whole_map, zone)
}

// Whether a cell that began as `original` may end as `class`. Permissions don't chain.
pub fn Rules.permits(self, original: Class, class: Class) -> Bool {
  // Whatever the table says, no warning comes or goes.
  claim if result and (@is_warning(original) or @is_warning(class)) { class == original }

  if class == original { return true }
  if @is_warning(original) or @is_warning(class) { return false }
  @classes[original] is some(rule) and rule.may_become.has(class)
}

expect Drift.share(250).allowance(1039) == 25
expect Drift.share(10_000).allowance(0) == 0
expect Drift.cells(7).allowance(3) == 7
