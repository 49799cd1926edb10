import random
import ./grid { class_count }
import ./rules_file

// A merge, and the zone of each of its cells.
data Offer { saving: i32, from: Class, to: Class, zones: List<u8> }

// Offers the merges in order, and returns the numbers of those that are made. The whole map's own
// lines aren't tested here, so one that it has no room for when it's offered is dropped.
fn make_all(offers: [Offer]) -> List<Int> {
  farm = rules_file.parse("other 0 fallow\ncrop 1 rice 5 zone 2%\ncrop 2 cotton 3\nother 3 water")
  areas: Areas = [100; class_count]
  var whole_map = Rooms(farm, :whole_map, areas), lines = ZoneLines(farm, [areas; 4])
  var made = List<Int>()
  for seed, offer in offers {
    Offer { saving, from, to, .. } = offer
    var next: Merge? = Merge { seed, saving, size: u8(offer.zones.size), from, to }
    while next is some(merge) {
      var shares = Shares()
      for zone in offers[merge.seed].zones { shares.add(zone) }
      if whole_map.allow(merge.from, merge.to, merge.size) and not lines.hold_back(merge, shares) {
        whole_map.record(merge.from, merge.to, merge.size)
        lines.record(merge, shares, whole_map)
        made.push(merge.seed)
      }

      next = lines.next(whole_map)
    }
  }

  made
}

test "a merge waits for room in its own zone, and holds up none in another" {
  offers = [
    Offer { saving: 9, from: 1, to: 0, zones: [1, 1] },
    Offer { saving: 8, from: 1, to: 0, zones: [1] },
    Offer { saving: 7, from: 1, to: 0, zones: [2, 2] },
    Offer { saving: 6, from: 0, to: 1, zones: [2] },
    Offer { saving: 5, from: 0, to: 1, zones: [1] },
  ]
  expect make_all(offers) == [0, 2, 3, 4, 1]
}

test "a speck across borders needs room in each zone for just its cells there" {
  expect make_all([Offer { saving: 1, from: 1, to: 0, zones: [1, 2, 0, 2, 1] }]) == [0]
  expect make_all([Offer { saving: 1, from: 1, to: 0, zones: [2, 1, 2, 2] }]) == []
}

// Whether the drifts hold after these merges, in the whole map and then in every zone.
fn drifts_hold(offers: [Offer], made: [Int]) -> (Bool, Bool) {
  var gains = [[0; 4]; 4]
  for number in made {
    for zone in offers[number].zones {
      gains[offers[number].from][zone] -= 1
      gains[offers[number].to][zone] += 1
    }
  }

  (
    gains[1].sum().abs() <= 5 and gains[2].sum().abs() <= 3,
    [1, 2, 3].all(zone => gains[1][zone].abs() <= 2 and gains[2][zone].abs() <= 3),
  )
}

test "of the held merges that have room, the smallest and then the best is always made next" (
  seed: u32,
) {
  var rng = random.new(seed)
  offers = List.filled_by(80, _ => {
    from = rng.below(4)
    Offer {
      saving: i32(rng.below(5)),
      from: u8(from),
      to: u8((from + 1 + rng.below(3)) % 4),
      zones: List.filled_by(1 + rng.below(3), _ => u8(rng.below(4))),
    }
  })

  var made = List<Int>(), held = List<Int>()
  for number in 0..offers.size {
    if drifts_hold(offers, made + [number]).0 { held.push(number) }
    held.sort_by(each => (offers[each].zones.size, 0 - offers[each].saving))
    while held.find_where(each => drifts_hold(offers, made + [each]) == (true, true)) is some(at) {
      made.push(held.remove(at))
    }
  }

  expect make_all(offers) == made
}
