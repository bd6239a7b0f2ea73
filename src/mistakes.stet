// What the nodes may wrongly find fully stored, on answers that are no longer true.
import ./census { Census }
import ./cluster { Cluster }
import ./layout { NodeId }
import ./node { Node }
import ./versions { FragmentId, Version }

// A node may find the version fully stored, and discard older ones, though it's not all at home.
pub data Mistake {
  version: Version,
  shortfall: Int,        // How many of its fragments such a node is wrong about, at most.
  misled: List<NodeId>,  // The nodes with an outdated answer, though some may have ruled it out.
}

pub type Mistakes { by_scene: Map<Text, List<Mistake>> = Map() }
  claim every scene, listed in @by_scene {
    every mistake in listed { mistake.version.scene == scene }
  }

pub spec fn Mistakes.has(self, mistake: Mistake) -> Bool {
  @by_scene.get(mistake.version.scene) is some(listed) and listed.has(mistake)
}

// The mistakes that matter to a reader who can reach just these nodes. `told` is the cluster's
// confirmations, `found` is what's on the reachable nodes, and `running` is what's on all that run.
pub fn Mistakes.new(
  cluster: Cluster,
  told: Census,
  reachable: [NodeId],
  found: Census,
  running: Census,
) -> Mistakes {
  // None is left out.
  claim every version in told.versions() {
    if mistake_about(version, cluster, told, reachable, found, running) is some(mistake) {
      result.has(mistake)
    }
  }

  var mistakes = Mistakes {}
  heard_of = told.versions()
  for at, version in heard_of {
    invariant every scene, listed in mistakes.by_scene {
      every mistake in listed { mistake.version.scene == scene }
    }

    invariant every done in heard_of[..at] {
      if mistake_about(done, cluster, told, reachable, found, running) is some(mistake) {
        mistakes.has(mistake)
      }
    }

    mistake = mistake_about(version, cluster, told, reachable, found, running) else continue
    mistakes.by_scene.get_or_insert(version.scene, []).push(mistake)
  }

  mistakes
}

// A node behind the cut can do this side harm only after the cut heals, so what it's been told is
// compared with all the running nodes.
fn mistake_about(
  version: Version,
  cluster: Cluster,
  told: Census,
  reachable: [NodeId],
  found: Census,
  running: Census,
) -> Mistake? {
  claim if result is some(mistake) { mistake.version == version }
  claim every member in cluster.nodes {
    if member.may_find_fully_stored(version) {
      outdated(version, if reachable.has(member.id) { found } else { running }, told)
          .count(id => told.holds(member.id, id))
        <= (result?.shortfall else 0)
    }
  }

  missing_here = outdated(version, found, told)
  missing_if_healed = outdated(version, running, told)
  var shortfall = 0, misled = List<NodeId>()
  for member in cluster.nodes {
    missing = if reachable.has(member.id) { missing_here } else { missing_if_healed }
    wrong = missing.count(id => told.holds(member.id, id))
    if wrong > 0 { misled.push(member.id) }
    if wrong > shortfall and member.may_find_fully_stored(version) { shortfall = wrong }
  }

  if shortfall == 0 { none } else { Mistake { version, shortfall, misled } }
}

// The version's fragments that some node has been told are at home, but that aren't found there.
fn outdated(version: Version, found: Census, told: Census) -> List<FragmentId> {
  ids = found.layout.indexes().map(index => FragmentId { version, index })
  ids.filter(id => told.has_copy(id) and not found.holds(id.index, id))
}

pub fn Mistakes.is_empty(self) -> Bool { @by_scene.is_empty() }

// The most fragments that a version can be short of, if this one is wrongly discarded for it.
pub fn Mistakes.shortfall_if_replaced(self, version: Version) -> Int {
  claim result >= 0 and every mistake: Mistake {
    if @has(mistake) and mistake.version.is_newer_than(version) { mistake.shortfall <= result }
  }

  claim result == 0 or any mistake: Mistake {
    @has(mistake) and mistake.version.is_newer_than(version) and mistake.shortfall == result
  }

  var worst = 0
  for mistake in @by_scene.get(version.scene) else [] {
    if mistake.version.is_newer_than(version) { worst = max(worst, mistake.shortfall) }
  }

  worst
}

// Of each scene, the newest version that this node may wrongly find fully stored.
pub fn Mistakes.newest_for(self, member: Node) -> Map<Text, Version> {
  var own = List<Version>()
  for _, listed in @by_scene {
    for mistake in listed {
      if mistake.misled.has(member.id) and member.may_find_fully_stored(mistake.version) {
        own.push(mistake.version)
      }
    }
  }

  versions.newest_by_scene(own)
}
