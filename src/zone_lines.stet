// Keeps every crop within its drift in each zone, by holding merges back until they have room.
//
// Merges that need just the same room share a line, so that only the first has to be looked at. It
// waits for one thing that it lacks. Once it has that, it's released, or waits for another.
import ./grid { Areas, Class, Zone }
import ./merge { Merge }
import ./rooms { Ledger, Room, Rooms }
import ./rules { Rules }
import ./zones { Shares }

data Need { from: Class, to: Class, size: u8, shares: Shares }

data Held { merge: Merge, line: Size, arrival: Size }

// The smallest goes first, as it does in the ranking's lines.
fn is_before(a: Held, b: Held) -> Bool {
  (a.merge.size, b.merge.saving, a.arrival) < (b.merge.size, a.merge.saving, b.arrival)
}

type Way = lose | gain

type Region = whole_map | zone(Zone)

// Room for a class to lose or gain some cells in a region.
data Lack { region: Region, class: Class, way: Way, size: u8 }

// Lacks are looked up after most merges, and one number is quicker to hash than a Lack is.
inline fn Lack.key(self) -> Int {
  region = match @region {
    :zone(zone) => Int(zone)
    :whole_map => 256
  }

  ((region * 256 + @class) * 256 + @size) * 2 + Int(@way is :gain)
}

fn Lack.is_met_by(self, left: Rooms) -> Bool {
  match @way {
    :lose => @size <= left.by_class[@class].to_lose
    :gain => @size <= left.by_class[@class].to_gain
  }
}

// Returns what a merge lacks in a region that has this many of its cells.
fn lack_in(region: Region, left: Rooms, merge: Merge, size: u8) -> Lack? {
  loss = Lack { region, class: merge.from, way: :lose, size }
  gain = Lack { region, class: merge.to, way: :gain, size }
  if not loss.is_met_by(left) { loss } else if not gain.is_met_by(left) { gain } else { none }
}

// The first merge that was waiting for a lack when it was met.
data Turn { lack: Lack, first: Held }

fn is_earlier(a: Turn, b: Turn) -> Bool { is_before(a.first, b.first) }

pub type ZoneLines {
  pub readonly rooms: List<Rooms>,  // by the zone's number
  lines: Map<Need, Heap<Held>> = Map(),
  // This has the first merge of every line, and some that have since been overtaken.
  waiting: Map<Int, Heap<Held>> = Map(),  // by the key of what it lacks
  // This has a turn for every lack that's met and waited for, and some that are out of date.
  turns: Heap<Turn> = Heap(),
  held_count: Size = 0,
}

pub fn ZoneLines.new(rules: Rules, areas: [Areas]) -> ZoneLines {
  claim result.rooms.size == areas.size
  claim every zone, in_zone in areas {
    result.rooms[zone].ledger == Ledger { rules, scope: :zone, before: in_zone, now: in_zone }
  }

  ZoneLines { rooms: areas.map(in_zone => Rooms(rules, :zone, in_zone)) }
}

pub spec fn ZoneLines.has_room_for(self, merge: Merge, shares: Shares) -> Bool {
  every share in shares.items {
    share.zone < @rooms.size and @rooms[share.zone].allow(merge.from, merge.to, share.size)
  }
}

// Returns false if the zones have room for the merge. Otherwise `next` returns it once they do.
pub fn ZoneLines.hold_back(edit self, merge: Merge, shares: Shares) -> Bool {
  claim result == not @has_room_for(merge, shares)

  lack = @first_lack(merge, shares) else return false
  need = Need { from: merge.from, to: merge.to, size: merge.size, shares }
  held = Held { merge, line: @lines.position_or_insert(need, Heap()), arrival: @held_count }
  @held_count += 1

  edit line = @lines.value_at(held.line)
  line.push(held, is_before)
  if line.peek() == held { @wait_for(lack, held) }
  true
}

// Removes and returns the first merge of those that have room in their zones and in the whole map.
pub fn ZoneLines.next(edit self, whole_map: Rooms) -> Merge? {
  claim if result is some(merge) { whole_map.allow(merge.from, merge.to, merge.size) }

  while @turns.pop(is_earlier) is some(turn) {
    Turn { lack, first } = turn
    is_met = match lack.region {
      :whole_map => lack.is_met_by(whole_map)
      :zone(zone) => lack.is_met_by(@rooms[zone])
    }

    if not is_met { continue }

    edit waiting = @waiting[lack.key()]
    if waiting.peek() != first { continue }
    waiting.pop(is_before)
    is_released = @try_release(turn, whole_map)
    @give_turn(lack)
    if is_released { return first.merge }
  }

  none
}

fn ZoneLines.try_release(edit self, turn: Turn, whole_map: Rooms) -> Bool {
  Held { merge, line, .. } = turn.first
  if @lines.value_at(line).peek() != turn.first { return false }

  lack = @first_lack(merge, @lines.key_at(line).shares)
    else lack_in(:whole_map, whole_map, merge, merge.size)
  if lack is some(another) {
    @wait_for(another, turn.first)
    return false
  }

  @lines.value_at(line).pop(is_before)
  if @lines.value_at(line).peek() is some(second) { @wait_for(turn.lack, second) }
  true
}

// Counts a merge as made. `whole_map` has already counted it.
pub fn ZoneLines.record(edit self, merge: Merge, shares: Shares, whole_map: Rooms) {
  proved require @has_room_for(merge, shares)

  for share in shares.items { @rooms[share.zone].record(merge.from, merge.to, share.size) }

  if @lines.is_empty() { return }
  @give_turns(:whole_map, merge, merge.size, way_back(whole_map, merge))
  for share in shares.items {
    @give_turns(:zone(share.zone), merge, share.size, way_back(@rooms[share.zone], merge))
  }
}

// A merge makes room for its new class to lose cells, and for its old class to gain them.
fn way_back(left: Rooms, merge: Merge) -> Room {
  Room { to_lose: left.by_class[merge.to].to_lose, to_gain: left.by_class[merge.from].to_gain }
}

// Gives a turn for each lack that a merge has just met, by changing some cells of a region.
fn ZoneLines.give_turns(edit self, region: Region, merge: Merge, changed: u8, back: Room) {
  for less in 0..Int(changed) {
    if u8.of(back.to_lose - less) is some(size) {
      @give_turn(Lack { region, class: merge.to, way: :lose, size })
    }

    if u8.of(back.to_gain - less) is some(size) {
      @give_turn(Lack { region, class: merge.from, way: :gain, size })
    }
  }
}

fn ZoneLines.give_turn(edit self, lack: Lack) {
  if @waiting.get(lack.key())?.peek() is some(first) {
    @turns.push(Turn { lack, first }, is_earlier)
  }
}

fn ZoneLines.wait_for(edit self, lack: Lack, held: Held) {
  @waiting.get_or_insert(lack.key(), Heap()).push(held, is_before)
}

fn ZoneLines.first_lack(self, merge: Merge, shares: Shares) -> Lack? {
  claim (result is none) == @has_room_for(merge, shares)

  for share in shares.items {
    if lack_in(:zone(share.zone), @rooms[share.zone], merge, share.size) is some(lack) {
      return lack
    }
  }

  none
}
