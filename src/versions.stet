// What identifies an upload, and each of its fragments.
import codec
import sha256 { sha256 }
import ./erasure { Payload, Piece }
import ./layout { Index, Layout }

// Versions compare field by field, in this order. The digest keeps two uploads of different bytes
// apart, even if one station gives them the same revision number.
pub data Version { scene: Text, revision: u32, station: Text, digest: [u8; 32], size: Size }

pub Version is Ordered

pub Version is Shown {
  fn text(self) -> Text { "{@scene}/{@revision}/{@station}/{codec.hex(@digest[..3])}" }
}

pub data FragmentId { version: Version, index: Index }

// Only `split` and `rebuild` make one, and nothing changes one. So wherever a fragment is sent or
// kept, its bytes stay with the name that they were made under.
pub type Fragment { pub readonly id: FragmentId, pub readonly payload: Payload }

pub fn Version.of(scene: Str, revision: u32, station: Str, bytes: [u8]) -> Version {
  claim result.describes(bytes)
  claim result.scene == scene and result.revision == revision and result.station == station

  Version { scene, revision, station, digest: sha256(bytes), size: bytes.size }
}

pub fn Version.describes(self, bytes: [u8]) -> Bool {
  // The claims about reads and uploads all rest on this.
  claim if result { bytes.size == @size and sha256(bytes) == @digest }

  bytes.size == @size and sha256(bytes) == @digest
}

pub fn Version.is_newer_than(self, other: Version) -> Bool {
  claim if result {
    @scene == other.scene and @revision >= other.revision and self != other
  }

  claim if @scene == other.scene and @revision > other.revision { result }
  claim if @scene == other.scene and @revision == other.revision {
    if @station > other.station or (@station == other.station and @digest > other.digest) { result }
  }

  @scene == other.scene and self > other
}

// Competing uploads can't displace each other in a circle, which would leave none of them.
pub proof fn newer_has_no_cycles(a: Version, b: Version, c: Version) {
  claim not a.is_newer_than(a)
  claim if a.is_newer_than(b) and b.is_newer_than(c) { a.is_newer_than(c) }
}

// So competing uploads always have a winner.
pub proof fn one_is_newer(a: Version, b: Version) {
  claim if a.scene == b.scene { a == b or a.is_newer_than(b) or b.is_newer_than(a) }
}

pub fn Version.split(self, layout: Layout, bytes: [u8]) -> List<Fragment> {
  proved require @describes(bytes)
  claim result.size == layout.needed + layout.parity
  claim every index, fragment in result {
    fragment.id.version == self
      and fragment.id.index == index
      and fragment.payload == erasure.encode(layout, bytes)[index].payload
  }

  erasure.encode(layout, bytes).map(piece => {
    Fragment { id: FragmentId { version: self, index: piece.index }, payload: piece.payload }
  })
}

// `known` has to be just enough different fragments. An Assembly sees to that, and package.stet
// allows no other caller.
pub fn rebuild(id: FragmentId, known: [Fragment]) -> Fragment {
  proved require every fragment in known { fragment.id.version == id.version }
  claim result.id == id and result.payload == erasure.payload_at(pieces(known), id.index)

  Fragment { id, payload: erasure.payload_at(pieces(known), id.index) }
}

pub fn pieces(fragments: [Fragment]) -> List<Piece> {
  claim result.size == fragments.size
  claim every at, piece in result {
    piece.index == fragments[at].id.index and piece.payload == fragments[at].payload
  }

  fragments.map(fragment => Piece { index: fragment.id.index, payload: fragment.payload })
}

pub fn newest_by_scene(candidates: [Version]) -> Map<Text, Version> {
  claim every scene, version in result { candidates.has(version) and version.scene == scene }
  claim every version in candidates {
    result.get(version.scene) is some(best) and not version.is_newer_than(best)
  }

  var newest = Map<Text, Version>()
  for version in candidates {
    if newest.get(version.scene) is some(best) and not version.is_newer_than(best) { continue }
    newest[version.scene] = version
  }

  newest
}
