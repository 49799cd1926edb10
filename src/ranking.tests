import ./rules_file

// Class 1 may drift by 2 cells, and class 2 by 3.
fn ranking_of(merges: [Merge]) -> Ranking {
  farm = rules_file.parse("other 0 fallow\ncrop 1 rice 2%\ncrop 2 cotton 3\nother 3 water")
  var ranking = Ranking(farm, [100; class_count], [])
  for merge in merges { ranking.add(merge) }
  ranking
}

fn make_all(merges: [Merge]) -> List<Int> {
  var ranking = ranking_of(merges), seeds = List<Int>()
  while ranking.next() is some(merge) {
    ranking.record(merge)
    seeds.push(merge.seed)
  }

  seeds
}

test "the largest saving comes first, and then the smaller speck" {
  merges = [
    Merge { seed: 0, saving: -5, size: 1, from: 0, to: 3 },
    Merge { seed: 1, saving: 10, size: 2, from: 0, to: 3 },
    Merge { seed: 2, saving: 10, size: 1, from: 0, to: 3 },
    Merge { seed: 3, saving: 11, size: 8, from: 0, to: 3 },
  ]
  expect make_all(merges) == [3, 2, 1, 0]
}

test "a merge waits until one the other way makes room" {
  merges = [
    Merge { seed: 0, saving: 40, size: 5, from: 1, to: 0 },
    Merge { seed: 1, saving: 30, size: 3, from: 1, to: 0 },
    Merge { seed: 2, saving: 20, size: 1, from: 3, to: 1 },
    Merge { seed: 3, saving: 10, size: 1, from: 0, to: 3 },
  ]
  expect make_all(merges) == [2, 1, 3]
}

type Few = u8 where it <= 3

test "no crop ever drifts too far, and nothing that's left would fit" (
  offers: List<(merge.Saving, Few, Few, Few)>,
) {
  var merges = List<Merge>()
  for (saving, extra, from, to) in offers {
    if from != to {
      merges.push(Merge { seed: merges.size, saving, size: extra + 1, from, to })
    }
  }

  made = make_all(merges)
  var changes = [0; 4]
  for seed in made {
    expect made.count(other => other == seed) == 1
    changes = after(changes, merges[seed])
    expect is_within_drift(changes)
  }

  for merge in merges {
    expect made.has(merge.seed) or not is_within_drift(after(changes, merge))
  }
}

fn after(take changes: [Int; 4], merge: Merge) -> [Int; 4] {
  changes[merge.from] -= merge.size
  changes[merge.to] += merge.size
  changes
}

fn is_within_drift(changes: [Int; 4]) -> Bool { changes[1].abs() <= 2 and changes[2].abs() <= 3 }
