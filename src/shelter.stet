// Which copies of a restored version will outlast the answers that are no longer true. A restored
// node ignores those answers, but only for what's in its backup, and other nodes still act on them.
import ./census { Census }
import ./cluster { Cluster }
import ./layout { NodeId }
import ./versions { FragmentId, Version }

// For each node and scene, the newest version that the node may wrongly find fully stored.
pub type Mistakes = List<Map<Text, Version>>

// Each version of which some disk has a restored copy, and not just one that was written later.
pub fn restored_versions(cluster: Cluster) -> Set<Version> {
  var restored = Set<Version>()
  for member in cluster.nodes {
    for id, kept in member.disk.by_id {
      if member.restores.last.get(id) is some(tick) and kept.since <= tick {
        restored.add(id.version)
      }
    }
  }

  restored
}

// The copies in `lasting`, of the `restored` versions, that no node's mistake can cost.
pub fn sheltered(
  cluster: Cluster,
  lasting: Census,
  restored: Set<Version>,
  mistakes: Mistakes,
) -> Census {
  claim result.is_part_of(lasting)

  exposed = cluster.layout.indexes().map(home => exposed_on(cluster, mistakes, home))
  var safe = Census(lasting.layout)
  for version in restored {
    invariant safe.is_part_of(lasting)

    for index in cluster.layout.indexes() {
      // The version may rightly be discarded for a newer one, just before that is wrongly discarded
      // in turn. So it can count on no more fragments than that one can.
      if exposed[index].get(version.scene) is some(newer) and newer.is_newer_than(version) {
        continue
      }

      id = FragmentId { version, index }
      for holder in lasting.holders_of(id) {
        if not may_lose(cluster, mistakes, holder, id) { safe.add(holder, [id]) }
      }
    }
  }

  safe
}

// Of each scene, the newest version whose fragment this home may wrongly discard. One that can't be
// recovered counts too, since an upload or a restore may make it whole. A fragment that has yet to
// arrive doesn't, since it will still be recent when the home's survey ends.
fn exposed_on(cluster: Cluster, mistakes: Mistakes, home: NodeId) -> Map<Text, Version> {
  ids = cluster.nodes[home].disk.ids().filter(id => may_discard(cluster, mistakes, home, id))
  versions.newest_by_scene(ids.map(id => id.version))
}

fn may_discard(cluster: Cluster, mistakes: Mistakes, node: NodeId, id: FragmentId) -> Bool {
  member = cluster.nodes[node]
  mistakes[node].get(id.version.scene) is some(newer)
    and newer.is_newer_than(id.version)
    and not member.restores.blocks_discard(id, member.survey?.started)
}

// A parked copy may also be released to a home that then discards the fragment. But if it was
// restored during that home's survey, its release waits until the survey is over.
fn may_lose(cluster: Cluster, mistakes: Mistakes, holder: NodeId, id: FragmentId) -> Bool {
  home_survey = cluster.nodes[id.index].survey?.started
  outlasts_home_survey = cluster.nodes[holder].restores.blocks_discard(id, home_survey)
  may_discard(cluster, mistakes, holder, id)
    or (may_discard(cluster, mistakes, id.index, id) and not outlasts_home_survey)
}
