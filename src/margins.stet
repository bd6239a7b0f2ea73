// How much more a version can lose, and still be recovered.
import ./census { Census }
import ./versions { FragmentId, Version }

// Both counts are for the worst case. They differ where a substitute holds several fragments, or a
// fragment has several copies.
pub data Margin { fragments: Int, nodes: Int }

// Where the copies of one fragment are. `substitutes` has a bit for each substitute.
data Copies { is_at_home: Bool, substitutes: u32 }

// Returns none if the version can't be recovered even now.
pub fn margin(census: Census, version: Version) -> Margin? {
  if not census.is_recoverable(version) { return none }

  ids = census.layout.indexes().map(index => FragmentId { version, index })
  fragments = ids.filter(id => census.has_copy(id)).map(id => copies_of(census, id))
  spare = fragments.size - census.layout.needed
  Margin { fragments: spare, nodes: fewest_nodes_to_destroy(fragments, spare + 1) - 1 }
}

fn copies_of(census: Census, id: FragmentId) -> Copies {
  var substitutes: u32 = 0
  for at in 0..census.layout.substitutes {
    if census.holds(census.layout.fragment_count() + at, id) { substitutes |= 1 << at }
  }

  Copies { is_at_home: census.holds(id.index, id), substitutes }
}

// The fewest nodes whose loss takes every copy of `goal` fragments. A home holds only its own
// fragment, so once the lost substitutes are chosen, each further fragment costs one home.
fn fewest_nodes_to_destroy(fragments: [Copies], goal: Int) -> Int {
  var in_use: u32 = 0
  for copies in fragments { in_use |= copies.substitutes }

  var costs = List<Int>()
  for choice in 0..=in_use {
    lost = u32(choice)
    exposed = fragments.filter(copies => copies.substitutes & ~lost == 0)
    if exposed.size < goal { continue }
    destroyed = exposed.count(copies => not copies.is_at_home)
    costs.push(lost.count_ones() + max(goal - destroyed, 0))
  }

  costs.min() else panic("losing every substitute exposes every fragment")
}
