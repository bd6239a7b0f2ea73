// Looks at the real disks. This is written from the spec, and uses none of the nodes' own ways of
// counting or comparing.
import ./layout { NodeId }
import ./simulation { Simulation }
import ./versions { FragmentId, Version }

pub fn rank(version: Version) -> (u32, Text, [u8; 32]) {
  (version.revision, version.station, version.digest)
}

// How many different fragments of the version these nodes hold.
pub fn count_on(world: Simulation, nodes: [NodeId], version: Version) -> Int {
  var indexes = Set<Int>()
  for node in nodes {
    for id, _ in world.cluster.nodes[node].disk.by_id {
      if id.version == version { indexes.add(id.index) }
    }
  }

  indexes.size
}

// Every fragment of the version is on its own home's disk.
pub fn is_whole(world: Simulation, version: Version) -> Bool {
  cluster = world.cluster
  cluster.layout.indexes()
    .all(index => cluster.nodes[index].disk.by_id.has(FragmentId { version, index }))
}
