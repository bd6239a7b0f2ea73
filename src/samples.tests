// Versions for tests, on a small cluster. Nodes 0 to 2 are homes, and 3 and 4 are substitutes.
import ./census { Census }
import ./layout { Index, Layout, NodeId }
import ./messages { Holding }
import ./versions { Fragment, FragmentId, Version }

pub const small = Layout { needed: 2, parity: 1, substitutes: 2 }

pub fn contents(revision: u32) -> List<u8> { "revision {revision} of the alps".into_bytes() }

pub fn alps(revision: u32) -> Version { Version.of("alps", revision, "troll", contents(revision)) }

pub fn alps_id(revision: u32, index: Index) -> FragmentId {
  FragmentId { version: alps(revision), index }
}

pub fn alps_holding(revision: u32, index: Index, is_recent: Bool = false) -> Holding {
  Holding { id: alps_id(revision, index), is_recent }
}

pub fn alps_fragment(revision: u32, index: Index) -> Fragment {
  alps(revision).split(small, contents(revision))[index]
}

// Each of `copies` is a node, and the revision and index of a fragment that it holds.
pub fn census_of(copies: [(NodeId, u32, Index)]) -> Census {
  var found = Census(small)
  for (node, revision, index) in copies { found.add(node, [alps_id(revision, index)]) }
  found
}
