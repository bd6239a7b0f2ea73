// What a report can count on. A node acts on answers that may no longer be true, and asking again
// wouldn't cure that, since a disk can be lost just after any answer. So a report looks at what the
// nodes have been told, as well as at their disks.
import ./census { Census }
import ./cluster { Cluster }
import ./inspection
import ./layout { NodeId }
import ./margins { Margin }
import ./mistakes { Mistakes }
import ./shelter
import ./versions { FragmentId, Version }

pub type Outlook {
  pub readonly found: Census,

  // Leaves out each parked copy that may be released to a home that's been wiped or is out of
  // reach.
  pub readonly lasting: Census,

  mistakes: Mistakes,

  // The copies of restored versions that will last in spite of those mistakes.
  sheltered: Census,
}
  claim @sheltered.is_part_of(@lasting)

// A reachable home has the fragment, or else the copy's holder will act on no word that one does.
spec fn will_last(cluster: Cluster, reachable: [NodeId], holder: NodeId, id: FragmentId) -> Bool {
  is_at_home = reachable.has(id.index) and cluster.is_on(id.index, id)
  cluster.is_on(holder, id) and (is_at_home or not cluster.may_release(holder, id))
}

// The outlook for a reader who can reach just these nodes. `told` is the cluster's confirmations,
// which are slow to gather, so a report's outlooks share them.
pub fn Outlook.new(cluster: Cluster, told: Census, reachable: [NodeId]) -> Outlook {
  proved require inspection.are_confirmations(told, cluster)
  claim result.lasting.layout == cluster.layout
  claim every node: NodeId {
    every id: FragmentId {
      result.lasting.holds(node, id)
        == (reachable.has(node) and will_last(cluster, reachable, node, id))
    }
  }

  // The cluster's claims say that a secure fragment is kept.
  claim every node: NodeId {
    every id: FragmentId {
      if result.lasting.holds(node, id) { cluster.is_secure(node, id) }
    }
  }

  found = inspection.census(cluster, reachable)
  var lasting = Census(cluster.layout)
  for at, node in reachable {
    invariant every holder: NodeId {
      every id: FragmentId {
        lasting.holds(holder, id)
          == (reachable[..at].has(holder) and will_last(cluster, reachable, holder, id))
      }
    }

    member = cluster.nodes[node]
    lasting.add(node, member.disk.ids().filter(id => {
      found.holds(id.index, id)
        or not told.holds(node, id)
        or member.restores.blocks_release(id, member.survey?.started)
    }))
  }

  mistakes = Mistakes(cluster, told, reachable, found)
  sheltered = shelter.sheltered(cluster, lasting, mistakes)
  Outlook { found, lasting, mistakes, sheltered }
}

pub fn Outlook.leaves_out(self, node: NodeId, id: FragmentId) -> Bool {
  @found.holds(node, id) and not @lasting.holds(node, id)
}

// Says whether the version, or a newer one that replaces it, stays readable with no further fault.
pub fn Outlook.keeps(self, version: Version) -> Bool {
  @sheltered.is_recoverable(version)
    or (@lasting.is_recoverable(version) and @spare_if_replaced(version) >= 0)
}

pub fn Outlook.margin(self, version: Version) -> Margin? {
  claim (result is not none) == @keeps(version)
  claim if result is some(spare) {
    0 <= spare.fragments <= @lasting.distinct_fragments(version) - @lasting.layout.needed
  }

  if not @keeps(version) { return none }
  own = try margins.margin(@lasting, version)
  limit = @spare_if_replaced(version)
  capped = Margin { fragments: min(own.fragments, limit), nodes: min(own.nodes, limit) }

  // What's sheltered lasts whatever the version is wrongly discarded for, so both margins are true.
  safe = margins.margin(@sheltered, version) else return capped
  Margin { fragments: max(capped.fragments, safe.fragments), nodes: max(capped.nodes, safe.nodes) }
}

// A version may be discarded for any newer one, and can then lose no more than that one can.
fn Outlook.spare_if_replaced(self, version: Version) -> Int {
  @found.layout.parity - @mistakes.shortfall_if_replaced(version)
}
