// What a report can count on. A node acts on answers that may no longer be true, and asking again
// wouldn't cure that, since a disk can be lost just after any answer. So a report looks at what the
// nodes have been told, as well as at their disks.
import ./census { Census }
import ./cluster { Cluster }
import ./layout { NodeId }
import ./margins { Margin }
import ./versions { FragmentId, Version }

pub type Outlook {
  pub readonly found: Census,

  // Leaves out each parked copy that may be released to a home that's been wiped or is out of
  // reach.
  pub readonly lasting: Census,
}

// The outlook for a reader who can reach just these nodes.
pub fn Outlook.new(cluster: Cluster, reachable: [NodeId]) -> Outlook {
  found = cluster.census(reachable)
  told = cluster.confirmations()
  var lasting = Census(cluster.layout)
  for node in reachable {
    held = cluster.nodes[node].disk.keys()
    lasting.add(node, held.filter(id => found.holds(id.index, id) or not told.holds(node, id)))
  }

  Outlook { found, lasting }
}

pub fn Outlook.leaves_out(self, node: NodeId, id: FragmentId) -> Bool {
  @found.holds(node, id) and not @lasting.holds(node, id)
}

// Says whether the version will stay readable, if nothing more goes wrong.
pub fn Outlook.keeps(self, version: Version) -> Bool { @lasting.is_recoverable(version) }

pub fn Outlook.margin(self, version: Version) -> Margin? { margins.margin(@lasting, version) }
