import random
import ./layout { Layout }
import ./samples { alps, alps_id, census_of }

test "a fully stored version survives as many losses as it has parity" {
  found = census_of([(0, 1, 0), (1, 1, 1), (2, 1, 2)])
  expect margin(found, alps(1)) == Margin { fragments: 1, nodes: 1 }
}

test "fragments on one substitute are lost together" {
  found = census_of([(0, 1, 0), (3, 1, 1), (3, 1, 2)])
  expect margin(found, alps(1)) == Margin { fragments: 1, nodes: 0 }
}

test "a second copy of a fragment isn't a spare fragment" {
  found = census_of([(0, 1, 0), (1, 1, 1), (3, 1, 1)])
  expect margin(found, alps(1)) == Margin { fragments: 0, nodes: 0 }
  expect margin(census_of([(1, 1, 1), (3, 1, 1)]), alps(1)) is none
}

test "a parked copy that's about to be released neither adds to the margin nor takes from it" {
  doubled = census_of([(0, 1, 0), (1, 1, 1), (3, 1, 0), (4, 1, 1)])
  expect margin(doubled, alps(1)) == Margin { fragments: 0, nodes: 0 }
  whole = census_of([(0, 1, 0), (1, 1, 1), (2, 1, 2), (3, 1, 0), (3, 1, 1)])
  expect margin(whole, alps(1)) == Margin { fragments: 1, nodes: 1 }
}

// Every way to keep one copy of each fragment, which has to be its home's if there is one.
fn single_copies(copies: [(Int, Int)]) -> List<List<(Int, Int)>> {
  var ways: List<List<(Int, Int)>> = [[]]
  for index in Set.of(copies.map(held => held.1)) {
    is_at_home = copies.has((index, index))
    choices = copies.filter(held => held.1 == index and (held.0 == index or not is_at_home))
    ways = ways.flat_map(way => choices.map(held => way + [held]))
  }

  ways
}

// Tries losing every set of nodes. Each of `copies` is a node and a fragment's index.
fn slow_margin(copies: [(Int, Int)], node_count: Int, needed: Int) -> Margin? {
  distinct = Set.of(copies.map(((_, index)) => index)).size
  if distinct < needed { return none }

  var fewest = node_count
  for lost in 0..(1 << node_count) {
    left = copies.filter(((node, _)) => (lost >> node) & 1 == 0)
    if Set.of(left.map(((_, index)) => index)).size < needed {
      fewest = min(fewest, u32(lost).count_ones())
    }
  }

  Margin { fragments: distinct - needed, nodes: fewest - 1 }
}

test "the margin agrees with trying every set of lost nodes" (seed: u64) {
  var rng = random.new(seed)
  layout = Layout { needed: rng.between(1, 4), parity: rng.below(3), substitutes: rng.below(4) }
  var found = Census(layout), copies = List<(Int, Int)>()
  for index in layout.indexes() {
    for node in layout.nodes() {
      if (node == index or node >= layout.fragment_count()) and rng.chance(0.5) {
        found.add(node, [alps_id(1, index)])
        copies.push((node, index))
      }
    }
  }

  slow =
    single_copies(copies).filter_map(way => slow_margin(way, layout.node_count(), layout.needed))
  expect margin(found, alps(1)) == slow.min_by(way => way.nodes)
}
