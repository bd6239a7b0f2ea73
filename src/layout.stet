// The shape of a cluster. Node i is the home of fragment i of every version. The nodes after the
// homes are substitutes, which look after fragments whose home couldn't be reached.

// The parity code needs a different byte to name each fragment.
pub const max_fragments = 256

// Finding the worst set of node losses tries every subset of the substitutes.
pub const max_substitutes = 16

pub type NodeId = Int where 0 <= it < max_fragments + max_substitutes
pub type Index = Int where 0 <= it < max_fragments

pub type DataCount = Int where 1 <= it <= max_fragments
pub type ParityCount = Int where 0 <= it < max_fragments
pub type SubstituteCount = Int where 0 <= it <= max_substitutes

// It takes one survey to ask a home in vain.
pub const min_stand_in_delay = 40
pub const max_stand_in_delay = 4_294_967_295
pub type StandInDelay = Int where min_stand_in_delay <= it <= max_stand_in_delay

pub data Layout {
  needed: DataCount = 4,
  parity: ParityCount = 2,
  substitutes: SubstituteCount = 2,
  stand_in_after: StandInDelay? = none,  // How long a home is silent before it counts as missing.
} where needed + parity <= max_fragments

// How many fragments each version has, which is also the number of homes.
pub fn Layout.fragment_count(self) -> Int { @needed + @parity }

pub fn Layout.node_count(self) -> Int { @fragment_count() + @substitutes }

pub fn Layout.indexes(self) -> List<Index> {
  claim result.size == @needed + @parity and every at, index in result { index == at }

  List.filled_by(@fragment_count(), at => Index(at))
}

pub fn Layout.nodes(self) -> List<NodeId> { List.filled_by(@node_count(), at => NodeId(at)) }

pub fn Layout.is_home(self, node: NodeId) -> Bool { node < @fragment_count() }

pub fn Layout.can_stand_in(self, node: NodeId) -> Bool {
  @stand_in_after is not none and not @is_home(node)
}
