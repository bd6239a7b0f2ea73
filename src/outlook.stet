// What a report can count on. A node acts on answers that may no longer be true, and asking again
// wouldn't cure that, since a disk can be lost just after any answer. So a report looks at what the
// nodes have been told, as well as at their disks.
import ./census { Census }
import ./cluster { Cluster }
import ./layout { NodeId }
import ./margins { Margin }
import ./versions { FragmentId, Version }

pub type Outlook {
  pub readonly found: Census,

  // Leaves out each parked copy that may be released to a home that's been wiped or is out of
  // reach.
  pub readonly lasting: Census,

  // The versions that a node may wrongly find fully stored, and by how many fragments at most.
  shortfalls: Map<Version, Int>,
}

// The outlook for a reader who can reach just these nodes.
pub fn Outlook.new(cluster: Cluster, reachable: [NodeId]) -> Outlook {
  found = cluster.census(reachable)
  told = cluster.confirmations()
  var lasting = Census(cluster.layout)
  for node in reachable {
    held = cluster.nodes[node].disk.keys()
    lasting.add(node, held.filter(id => found.holds(id.index, id) or not told.holds(node, id)))
  }

  Outlook { found, lasting, shortfalls: shortfalls(cluster, found, told) }
}

fn shortfalls(cluster: Cluster, found: Census, told: Census) -> Map<Version, Int> {
  var worst = Map<Version, Int>()
  for version in told.versions() {
    ids = cluster.layout.indexes().map(index => FragmentId { version, index })
    missing = ids.filter(id => told.has_copy(id) and not found.holds(id.index, id))
    for member in cluster.nodes {
      outdated = missing.count(id => told.holds(member.id, id))
      if outdated > (worst.get(version) else 0) and member.may_find_fully_stored(version) {
        worst[version] = outdated
      }
    }
  }

  worst
}

pub fn Outlook.leaves_out(self, node: NodeId, id: FragmentId) -> Bool {
  @found.holds(node, id) and not @lasting.holds(node, id)
}

// Says whether the version, or a newer one that replaces it, stays readable with no further fault.
pub fn Outlook.keeps(self, version: Version) -> Bool {
  @lasting.is_recoverable(version) and @spare_if_replaced(version) >= 0
}

pub fn Outlook.margin(self, version: Version) -> Margin? {
  if not @keeps(version) { return none }
  own = try margins.margin(@lasting, version)
  limit = @spare_if_replaced(version)
  Margin { fragments: min(own.fragments, limit), nodes: min(own.nodes, limit) }
}

// A version may be discarded for any newer one, and can then lose no more than that one can.
fn Outlook.spare_if_replaced(self, version: Version) -> Int {
  var worst = 0
  for newer, shortfall in @shortfalls {
    if newer.is_newer_than(version) { worst = max(worst, shortfall) }
  }

  @found.layout.parity - worst
}
