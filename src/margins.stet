// How much more a version can lose, and still be recovered.
import ./census { Census }
import ./versions { FragmentId, Version }

// Both counts are for the worst case, and `nodes` is lower where a substitute holds several
// fragments that no other node does. However many copies of a fragment are parked, one loss may
// take it, since they're all dropped once its home has it.
pub data Margin { fragments: Int, nodes: Int }

pub fn Margin.at_most(self, losses: Int) -> Margin {
  Margin { fragments: min(@fragments, losses), nodes: min(@nodes, losses) }
}

// If two margins are both true of a version, so is the higher of each count.
pub fn better(first: Margin?, second: Margin?) -> Margin? {
  one = first else return second
  other = second else return first
  Margin { fragments: max(one.fragments, other.fragments), nodes: max(one.nodes, other.nodes) }
}

// Returns none if the version can't be recovered even now.
pub fn margin(census: Census, version: Version) -> Margin? {
  claim (result is not none) == census.is_recoverable(version)
  claim if result is some(found) {
    found.fragments == census.distinct_fragments(version) - census.layout.needed
  }

  spare = census.distinct_fragments(version) - census.layout.needed
  if spare < 0 { return none }

  ids = census.layout.indexes().map(index => FragmentId { version, index })
  parked = ids.filter(id => census.has_copy(id) and not census.holds(id.index, id))
  away = parked.map(id => substitutes_with(census, id))
  Margin { fragments: spare, nodes: fewest_nodes_taking(spare + 1, away) - 1 }
}

// Returns a bit for each substitute that holds the fragment.
fn substitutes_with(census: Census, id: FragmentId) -> u32 {
  var bits: u32 = 0
  for at in 0..census.layout.substitutes {
    if census.holds(census.layout.fragment_count() + at, id) { bits |= 1 << at }
  }

  bits
}

// The fewest nodes whose loss takes `goal` different fragments. `away` has the substitutes of each
// fragment that's only parked. Losing some substitutes takes the fragments that only they hold, and
// any other fragment takes one more node.
fn fewest_nodes_taking(goal: Int, away: [u32]) -> Int {
  var in_use: u32 = 0
  for holders in away { in_use |= holders }

  var fewest = goal
  for choice in 0..=in_use {
    chosen = u32(choice)
    held = away.count(holders => holders & chosen == holders)
    fewest = min(fewest, chosen.count_ones() + max(goal - held, 0))
  }

  fewest
}
