// Which nodes hold which fragments, and what that means for each version.
import ./layout { Index, Layout, NodeId }
import ./messages { Holding }
import ./versions { FragmentId, Version }

pub type Census { pub readonly layout: Layout, holders: Map<FragmentId, Holders> = Map() }

data Holders { nodes: List<NodeId> = [], is_recent_at_home: Bool = false }

pub fn Census.new(layout: Layout) -> Census {
  claim result.layout == layout
  claim every node: NodeId {
    every id: FragmentId { not result.holds(node, id) }
  }

  Census { layout }
}

// Adds what a node held when the census began.
pub fn Census.add(edit self, node: NodeId, held: [FragmentId]) {
  claim @layout == old @layout
  claim every other: NodeId {
    every id: FragmentId {
      @holds(other, id) == ((old self).holds(other, id) or (other == node and held.has(id)))
    }
  }

  for id in held {
    @holders.get_or_insert(id, Holders {}).nodes.push_unique(node)
  }
}

// Adds what a node held some time after the census began.
pub fn Census.add_answer(edit self, node: NodeId, held: [Holding]) {
  claim @layout == old @layout
  claim every other: NodeId {
    every id: FragmentId {
      @holds(other, id)
        == ((old self).holds(other, id) or (other == node and messages.includes(held, id)))
    }
  }

  claim every id: FragmentId {
    if @began_at_home(id) {
      (old self).began_at_home(id) or (id.index == node and messages.vouches_for(held, id))
    }
  }

  for holding in held {
    edit holders = @holders.get_or_insert(holding.id, Holders {})
    holders.nodes.push_unique(node)
    if holding.is_recent and holding.id.index == node { holders.is_recent_at_home = true }
  }
}

pub fn Census.holders_of(self, id: FragmentId) -> [NodeId] {
  if @holders.get(id) is some(holders) { holders.nodes } else { [] }
}

pub fn Census.holds(self, node: NodeId, id: FragmentId) -> Bool { @holders_of(id).has(node) }

pub spec fn Census.is_part_of(self, whole: Census) -> Bool {
  @layout == whole.layout and every node: NodeId {
    every id: FragmentId {
      if @holds(node, id) { whole.holds(node, id) }
    }
  }
}

pub fn Census.has_copy(self, id: FragmentId) -> Bool { not @holders_of(id).is_empty() }

// The fragment was already at home when the census began.
pub fn Census.began_at_home(self, id: FragmentId) -> Bool {
  @holders.get(id) is some(holders)
    and holders.nodes.has(id.index)
    and not holders.is_recent_at_home
}

// The fragments that their own homes hold.
pub fn Census.at_home(self) -> List<FragmentId> {
  @holders.keys().filter(id => @holds(id.index, id))
}

// Every version of which some node holds a fragment.
pub fn Census.versions(self) -> List<Version> {
  claim every id: FragmentId {
    if @has_copy(id) { result.has(id.version) }
  }

  Set.of(@holders.map((id, _) => id.version)).into_list()
}

pub spec fn Census.someone_holds(self, version: Version, index: Index) -> Bool {
  any node: NodeId { @holds(node, FragmentId { version, index }) }
}

pub fn Census.distinct_fragments(self, version: Version) -> Int {
  // A fragment counts once, however many nodes hold it.
  claim result == @layout.indexes().count(index => @someone_holds(version, index))

  @layout.indexes().count(index => @has_copy(FragmentId { version, index }))
}

pub spec fn Census.has_enough(self, version: Version) -> Bool {
  opaque

  claim if result {
    any index: Index { @has_copy(FragmentId { version, index }) }
  }

  range_list(0, @layout.needed + @layout.parity).count(index => @someone_holds(version, index))
    >= @layout.needed
}

pub fn Census.is_recoverable(self, version: Version) -> Bool {
  claim result == @has_enough(version)

  @distinct_fragments(version) >= @layout.needed
}

// Every fragment was at home at one moment, when the census began. A parked one doesn't count here,
// since one substitute may hold many, and lose them together.
pub fn Census.is_fully_stored(self, version: Version) -> Bool {
  claim result == every home in 0..@layout.needed + @layout.parity {
    @began_at_home(FragmentId { version, index: home })
  }

  claim if result { @has_enough(version) }

  @layout.indexes().all(index => @began_at_home(FragmentId { version, index }))
}

pub spec fn Census.is_newest_recoverable(self, version: Version) -> Bool {
  opaque
  @has_enough(version) and every other: Version {
    if other.is_newer_than(version) { not @has_enough(other) }
  }
}

// The newest recoverable version of each scene that has one.
pub fn Census.newest_recoverable(self) -> Map<Text, Version> {
  claim every scene, version in result {
    version.scene == scene and @is_newest_recoverable(version)
  }

  claim every version: Version {
    if @has_enough(version) { result.has(version.scene) }
  }

  claim every version: Version {
    if @is_newest_recoverable(version) { result.get(version.scene) == version }
  }

  versions.newest_by_scene(@versions().filter(version => @is_recoverable(version)))
}

// The newest fully stored version of each scene that has one.
pub fn Census.newest_fully_stored(self) -> Map<Text, Version> {
  claim every scene, version in result { version.scene == scene and @is_fully_stored(version) }
  claim every version: Version {
    if @is_fully_stored(version) {
      result.get(version.scene) is some(best) and not version.is_newer_than(best)
    }
  }

  versions.newest_by_scene(@versions().filter(version => @is_fully_stored(version)))
}
