import random
import ./layout { Layout }
import ./samples { alps, alps_id, census_of }

test "a fully stored version survives as many losses as it has parity" {
  found = census_of([(0, 1, 0), (1, 1, 1), (2, 1, 2)])
  expect margin(found, alps(1)) == Margin { fragments: 1, nodes: 1 }
}

test "fragments on one substitute are lost together" {
  found = census_of([(0, 1, 0), (3, 1, 1), (3, 1, 2)])
  expect margin(found, alps(1)) == Margin { fragments: 1, nodes: 0 }
}

test "a second copy of a fragment isn't a spare fragment" {
  found = census_of([(0, 1, 0), (1, 1, 1), (3, 1, 1)])
  expect margin(found, alps(1)) == Margin { fragments: 0, nodes: 0 }
  expect margin(census_of([(1, 1, 1), (3, 1, 1)]), alps(1)) is none
}

test "a parked copy that's about to be released neither adds to the margin nor takes from it" {
  doubled = census_of([(0, 1, 0), (1, 1, 1), (3, 1, 0), (4, 1, 1)])
  expect margin(doubled, alps(1)) == Margin { fragments: 0, nodes: 0 }
  whole = census_of([(0, 1, 0), (1, 1, 1), (2, 1, 2), (3, 1, 0), (3, 1, 1)])
  expect margin(whole, alps(1)) == Margin { fragments: 1, nodes: 1 }
}

// Tries losing every set of nodes. Each of `copies` is a node and a fragment's index. A fragment is
// lost with the last node that holds it, or else with its home, to which it may have returned.
fn slow_margin(copies: [(Int, Int)], node_count: Int, needed: Int) -> Margin? {
  distinct = Set.of(copies.map(((_, index)) => index)).size
  if distinct < needed { return none }

  var fewest = node_count
  for lost in 0..(1 << node_count) {
    left = copies.filter(((node, home)) => (lost >> node) & 1 == 0 and (lost >> home) & 1 == 0)
    if Set.of(left.map(((_, index)) => index)).size < needed {
      fewest = min(fewest, u32(lost).count_ones())
    }
  }

  Margin { fragments: distinct - needed, nodes: fewest - 1 }
}

test "as copies are added, the margin never falls, and agrees with trying every loss" (seed: u64) {
  var rng = random.new(seed)
  layout = Layout { needed: rng.between(1, 4), parity: rng.below(4), substitutes: rng.below(4) }
  var copies = List<(Int, Int)>()
  for index in layout.indexes() {
    for node in layout.nodes() {
      if node == index or node >= layout.fragment_count() { copies.push((node, index)) }
    }
  }

  rng.shuffle(edit copies)
  var found = Census(layout)
  for at, (node, index) in copies {
    earlier = margin(found, alps(1))
    found.add(node, [alps_id(1, index)])
    later = margin(found, alps(1))
    if earlier is some(was) { expect later is some(now) and now.nodes >= was.nodes }
    expect later == slow_margin(copies[..at + 1], layout.node_count(), layout.needed)
  }
}
