// Which copies of a restored version will outlast the nodes' mistakes. A restored node ignores
// outdated answers, but only for what's in its backup, and other nodes still act on them.
import ./census { Census }
import ./cluster { Cluster }
import ./layout { NodeId }
import ./mistakes { Mistakes }
import ./versions { FragmentId, Version }

// For each node and scene, the newest version that the node may wrongly find fully stored.
type MistakenVersions = List<Map<Text, Version>>

// The copies in `lasting`, of restored versions, that no mistake can cost. With no mistakes it
// gives none, since they'd add nothing to a margin.
pub fn sheltered(cluster: Cluster, lasting: Census, mistakes: Mistakes) -> Census {
  claim result.is_part_of(lasting)

  var safe = Census(lasting.layout)
  if mistakes.is_empty() { return safe }
  restored = restored_versions(cluster)
  if restored.is_empty() { return safe }

  mistaken = cluster.nodes.map(member => mistakes.newest_for(member))
  discardable = cluster.layout.indexes().map(home => newest_discardable(cluster, mistaken, home))
  for version in restored {
    invariant safe.is_part_of(lasting)

    for index in cluster.layout.indexes() {
      // The version may rightly be discarded for a newer one, just before that is wrongly discarded
      // in turn. So it can count on no more fragments than that one can.
      if has_newer(discardable[index], version) { continue }

      id = FragmentId { version, index }
      for holder in lasting.holders_of(id) {
        if not may_lose(cluster, mistaken, holder, id) { safe.add(holder, [id]) }
      }
    }
  }

  safe
}

// Each version of which some disk has a restored copy, and not just one that was written later.
fn restored_versions(cluster: Cluster) -> Set<Version> {
  var restored = Set<Version>()
  for member in cluster.nodes {
    for id, kept in member.disk.by_id {
      if member.restores.last.get(id) is some(tick) and kept.since <= tick {
        restored.add(id.version)
      }
    }
  }

  restored
}

// Of each scene, the newest version whose fragment this home may wrongly discard. One that can't be
// recovered counts too, since an upload or a restore may make it whole. A fragment that has yet to
// arrive doesn't, since it will still be recent when the home's survey ends.
fn newest_discardable(
  cluster: Cluster,
  mistaken: MistakenVersions,
  home: NodeId,
) -> Map<Text, Version> {
  ids = cluster.nodes[home].disk.ids().filter(id => may_discard(cluster, mistaken, home, id))
  versions.newest_by_scene(ids.map(id => id.version))
}

// A parked copy may also be released to a home that then discards the fragment. But if it was
// restored during that home's survey, its release waits until the survey is over.
fn may_lose(cluster: Cluster, mistaken: MistakenVersions, holder: NodeId, id: FragmentId) -> Bool {
  home_survey = cluster.nodes[id.index].survey?.started
  outlasts_home_survey = cluster.nodes[holder].restores.blocks_discard(id, home_survey)
  may_discard(cluster, mistaken, holder, id)
    or (may_discard(cluster, mistaken, id.index, id) and not outlasts_home_survey)
}

fn may_discard(cluster: Cluster, mistaken: MistakenVersions, node: NodeId, id: FragmentId) -> Bool {
  member = cluster.nodes[node]
  has_newer(mistaken[node], id.version)
    and not member.restores.blocks_discard(id, member.survey?.started)
}

fn has_newer(newest: Map<Text, Version>, version: Version) -> Bool {
  newest.get(version.scene) is some(other) and other.is_newer_than(version)
}
