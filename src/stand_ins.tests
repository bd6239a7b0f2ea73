import random
import ./layout { Layout }
import ./samples { alps, alps_id, census_of }

// The keeper of each missing fragment in turn, where substitute 6 + n holds `held[n]`.
fn keepers_of(missing: [Index], held: [List<Index>]) -> List<NodeId> {
  var census = Census(Layout { substitutes: held.size })
  substitutes = List.filled_by(held.size, at => NodeId(6 + at))
  for at, indexes in held {
    census.add(substitutes[at], indexes.map(index => alps_id(1, index)))
  }

  chosen = keepers(census, alps(1), missing, substitutes)
  missing.map(index => chosen[index])
}

test "fragments that nobody holds are dealt out in turn" {
  expect keepers_of([], [[], []]) == []
  expect keepers_of([0, 2], [[], []]) == [6, 7]
  expect keepers_of([0, 1, 3], [[], []]) == [6, 7, 6]
  expect keepers_of([0, 1, 3], [[]]) == [6, 6, 6]
}

test "a fragment stays with the lowest substitute that holds it" {
  expect keepers_of([0, 2], [[2], []]) == [7, 6]
  expect keepers_of([2], [[], [2], [2]]) == [7]
  expect keepers_of([0, 1, 2], [[], [1, 2]]) == [6, 7, 7]
}

test "a substitute keeps no more than a share of what it holds" {
  expect keepers_of([0, 2], [[0, 2], []]) == [6, 7]
  expect keepers_of([0, 2], [[0, 2], [], [2]]) == [6, 8]
  expect keepers_of([0, 1, 2, 3], [[0, 1, 2, 3], [], []]) == [6, 6, 7, 8]
}

test "what's parked for a home that isn't missing takes nothing from a share" {
  expect keepers_of([2], [[0, 1], []]) == [6]
}

// Otherwise each stand-in could call for another.
test "nobody keeps over a share, and making stand-ins changes no keeper" (seed: u64) {
  var rng = random.new(seed)
  homes = Layout {}.indexes()
  missing = homes.filter(_ => rng.chance(0.6))
  var held = List.filled_by(rng.between(1, 5), _ => homes.filter(_ => rng.chance(0.3)))
  chosen = keepers_of(missing, held)
  for node in chosen {
    expect (chosen.count(other => other == node) - 1) * held.size < missing.size
  }

  for at, node in chosen { held[node - 6].push_unique(missing[at]) }
  expect keepers_of(missing, held) == chosen
}

test "a keeper makes only what it lacks of the newest version that can be recovered" {
  found = census_of([(1, 1, 1), (2, 1, 2), (1, 2, 1), (2, 2, 2), (1, 3, 1)])
  expect due(3, [], found, [0], [3, 4]) == Map.of_pairs([(alps(2), [0])])
  expect due(3, [alps_id(2, 0)], found, [0], [3, 4]).is_empty()
  expect due(4, [], found, [0], [3, 4]).is_empty()
}
