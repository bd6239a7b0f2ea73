// The only place where fragments are put together, whether for a read or for a rebuild.
import ./erasure
import ./layout { DataCount, Index, Layout }
import ./versions { Fragment, FragmentId, Version }

pub type Assembly {
  pub readonly version: Version,
  needed: DataCount,
  fragments: List<Fragment> = [],
}
  // Fragments of different versions are never combined.
  claim every fragment in @fragments { fragment.id.version == @version }

  // Two copies of one fragment count as one.
  claim every j in 0..@fragments.size {
    every i in 0..j { @fragments[i].id.index != @fragments[j].id.index }
  }

  claim @fragments.size <= @needed

pub fn Assembly.new(layout: Layout, version: Version) -> Assembly {
  Assembly { version, needed: layout.needed }
}

pub fn Assembly.is_complete(self) -> Bool { @fragments.size == @needed }

pub fn Assembly.wants(self, id: FragmentId) -> Bool {
  id.version == @version and not @is_complete() and @fragments.all(had => had.id.index != id.index)
}

// Ignores a fragment that's of no use.
pub fn Assembly.add(edit self, fragment: Fragment) {
  claim @version == old @version
  claim @fragments == old @fragments or @fragments == old @fragments + [fragment]
  claim if fragment.id.version == @version {
    @fragments.size == @needed or any had in @fragments { had.id == fragment.id }
  }

  if @wants(fragment.id) { @fragments.push(fragment) }
}

// Returns the version's bytes, once there are enough fragments.
pub fn Assembly.bytes(self) -> List<u8>? {
  claim (result is not none) == @is_complete()
  claim if result is some(bytes) { @version.describes(bytes) }

  if not @is_complete() { return none }
  bytes = erasure.decode(versions.pieces(@fragments), @version.size)
  if not @version.describes(bytes) { panic("a version's fragments don't decode to its bytes") }
  bytes
}

// Returns any of the version's fragments, once there are enough others.
pub fn Assembly.rebuild(self, index: Index) -> Fragment? {
  claim (result is not none) == @is_complete()
  claim if result is some(made) { made.id.version == @version and made.id.index == index }

  if not @is_complete() { return none }
  versions.rebuild(FragmentId { version: @version, index }, @fragments)
}
