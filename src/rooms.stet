// Keeps count of how much further each crop may drift, in the whole map or in one zone.
import ./audit
import ./grid { Areas, Class, class_count }
import ./rules { Rules, Scope }

// How many more cells a class may lose, and how many it may gain.
pub data Room { to_lose: Int, to_gain: Int }

pub type Rooms {
  pub readonly by_class: [Room; class_count],
  pub readonly ledger: ProofOnly<Ledger>,
}
  // After every merge, each crop is within its drift.
  claim @ledger.is_within_drift()
  claim every class: Class { @by_class[class].suits(@ledger, class) }

// Each class's area at first, and after the merges that have been recorded.
pub spec data Ledger { rules: Rules, scope: Scope, before: List<Int>, now: List<Int> }

pub spec fn Ledger.is_within_drift(self) -> Bool {
  @before.size == class_count and @now.size == class_count and every class: Class {
    audit.is_within_drift(@rules, @scope, class, @before[class], @now[class])
  }
}

pub spec fn Ledger.after(self, from: Class, to: Class, size: u8) -> Ledger {
  require @now.size == class_count

  var now = @now
  now[from] -= size
  now[to] += size
  Ledger { ..self, now }
}

spec fn Room.suits(self, ledger: Ledger, class: Class) -> Bool {
  (some(before), some(now)) = (ledger.before.get(class), ledger.now.get(class)) else return false
  min(@to_lose, @to_gain) >= 0
    and audit.is_within_drift(ledger.rules, ledger.scope, class, before, now - @to_lose)
    and audit.is_within_drift(ledger.rules, ledger.scope, class, before, now + @to_gain)
}

pub fn Rooms.new(rules: Rules, scope: Scope, areas: Areas) -> Rooms {
  spec ledger = Ledger { rules, scope, before: areas, now: areas }
  claim result.ledger == ledger

  // A class that isn't a crop may lose or gain all the cells.
  total = areas.sum(area => Int(area))
  var by_class = [Room { to_lose: total, to_gain: total }; class_count]
  for class, area in areas {
    drift = rules.drift(scope, u8(class)) else continue
    by_class[class] = Room { to_lose: drift.allowance(area), to_gain: drift.allowance(area) }
  }

  Rooms { by_class, ledger: proof_only(ledger) }
}

// Whether this many cells may change from one class to the other.
pub inline fn Rooms.allow(self, from: Class, to: Class, size: u8) -> Bool {
  size <= min(@by_class[from].to_lose, @by_class[to].to_gain)
}

pub inline fn Rooms.record(edit self, from: Class, to: Class, size: u8) {
  proved require @allow(from, to, size)
  claim @ledger == (old @ledger).after(from, to, size)

  @by_class[from].grow(0 - Int(size))
  @by_class[to].grow(size)
  @ledger = proof_only(@ledger.after(from, to, size))
}

inline fn Room.grow(edit self, gain: Int) {
  @to_lose += gain
  @to_gain -= gain
}
