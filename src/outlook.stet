// What a report can count on. A node acts on answers that may no longer be true, and asking again
// wouldn't cure that, since a disk can be lost just after any answer. So a report looks at what the
// nodes have been told, as well as at their disks. A version's margin is reached like this:
//
// 1. `told` has the fragments that each node's survey has heard are at home (inspection.stet).
// 2. `found` has the copies on the disks that the reader can reach.
// 3. `lasting` is `found`, without each parked copy that may be released on an outdated answer.
// 4. `mistakes` has the versions that a node may wrongly find fully stored (mistakes.stet). An
//    older version may be discarded for one of those, and can then lose no more than that one can.
// 5. `sheltered` has the lasting copies of restored versions that no mistake can cost
//    (shelter.stet).
// 6. The losses that a set of copies can bear are counted (margins.stet), for the lasting ones
//    within the limit of step 4, and for the sheltered ones. The margin is the better of the two.
import ./census { Census }
import ./cluster { Cluster }
import ./inspection
import ./layout { NodeId }
import ./margins { Margin }
import ./mistakes { Mistake, Mistakes }
import ./shelter
import ./versions { FragmentId, Version }

pub type Outlook {
  pub readonly found: Census,
  pub readonly lasting: Census,
  mistakes: Mistakes,
  sheltered: Census,
}
  claim @sheltered.is_part_of(@lasting)

// The copies that a margin rests on. Each kind gives a true margin by itself.
type Basis = sheltered | lasting

// A reachable home has the fragment, or else the copy's holder will act on no word that one does.
spec fn will_last(cluster: Cluster, reachable: [NodeId], holder: NodeId, id: FragmentId) -> Bool {
  is_at_home = reachable.has(id.index) and cluster.is_on(id.index, id)
  cluster.is_on(holder, id) and (is_at_home or not cluster.may_release(holder, id))
}

// The outlook for a reader who can reach just these nodes. `told` is the cluster's confirmations,
// which are slow to gather, so a report's outlooks share them.
pub fn Outlook.new(cluster: Cluster, told: Census, reachable: [NodeId]) -> Outlook {
  proved require inspection.are_confirmations(told, cluster)
  claim result.lasting.layout == cluster.layout
  claim every node: NodeId {
    every id: FragmentId {
      result.lasting.holds(node, id)
        == (reachable.has(node) and will_last(cluster, reachable, node, id))
    }
  }

  // The cluster's claims say that a secure fragment is kept.
  claim every node: NodeId {
    every id: FragmentId {
      if result.lasting.holds(node, id) { cluster.is_secure(node, id) }
    }
  }

  found = inspection.census(cluster, reachable)
  lasting = lasting_copies(cluster, told, reachable, found)
  running = inspection.census(cluster, cluster.running())
  mistakes = Mistakes(cluster, told, reachable, found, running)
  sheltered = shelter.sheltered(cluster, lasting, mistakes)
  Outlook { found, lasting, mistakes, sheltered }
}

fn lasting_copies(cluster: Cluster, told: Census, reachable: [NodeId], found: Census) -> Census {
  proved require inspection.are_confirmations(told, cluster)
    and inspection.is_census(found, cluster, reachable)

  var lasting = Census(cluster.layout)
  for at, node in reachable {
    invariant every holder: NodeId {
      every id: FragmentId {
        lasting.holds(holder, id)
          == (reachable[..at].has(holder) and will_last(cluster, reachable, holder, id))
      }
    }

    member = cluster.nodes[node]
    lasting.add(node, member.disk.ids().filter(id => {
      found.holds(id.index, id)
        or not told.holds(node, id)
        or member.restores.blocks_release(id, member.survey?.started)
    }))
  }

  lasting
}

pub fn Outlook.leaves_out(self, node: NodeId, id: FragmentId) -> Bool {
  @found.holds(node, id) and not @lasting.holds(node, id)
}

// Says whether the version, or a newer one that replaces it, stays readable with no further fault.
pub fn Outlook.keeps(self, version: Version) -> Bool {
  Basis.all.any(basis => @keeps_on(basis, version))
}

pub fn Outlook.margin(self, version: Version) -> Margin? {
  claim (result is not none) == @keeps(version)
  claim if result is some(spare) {
    0 <= spare.fragments <= @lasting.distinct_fragments(version) - @lasting.layout.needed
  }

  margins.better(@margin_on(:sheltered, version), @margin_on(:lasting, version))
}

fn Outlook.keeps_on(self, basis: Basis, version: Version) -> Bool {
  @copies(basis).is_recoverable(version) and @most_losses(basis, version) >= 0
}

fn Outlook.margin_on(self, basis: Basis, version: Version) -> Margin? {
  if not @keeps_on(basis, version) { return none }
  own = try margins.margin(@copies(basis), version)
  own.at_most(@most_losses(basis, version))
}

fn Outlook.copies(self, basis: Basis) -> read Census {
  match basis {
    :sheltered => @sheltered
    :lasting => @lasting
  }
}

// The limit on a margin, however many copies there are. It's negative if a mistake alone may lose
// the scene.
fn Outlook.most_losses(self, basis: Basis, version: Version) -> Int {
  claim if basis == :lasting {
    every mistake: Mistake {
      if @mistakes.has(mistake) and mistake.version.is_newer_than(version) {
        result <= @found.layout.parity - mistake.shortfall
      }
    }
  }

  claim result == @found.layout.parity or any mistake: Mistake {
    @mistakes.has(mistake)
      and mistake.version.is_newer_than(version)
      and result == @found.layout.parity - mistake.shortfall
  }

  match basis {
    :sheltered => @found.layout.parity
    :lasting => @found.layout.parity - @mistakes.shortfall_if_replaced(version)
  }
}
