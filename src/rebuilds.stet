// The fragments that a node is making from others: a home's own, or a substitute's stand-ins.
import ./census { Census }
import ./disk { Disk }
import ./layout { Index }
import ./messages { Tick }
import ./retrieval { Retrieval, Stalled }
import ./versions { Fragment, FragmentId, Version }

// One retrieval gives a home its own fragment of a version, or a substitute all of its stand-ins.
pub data Rebuild { retrieval: Retrieval, indexes: List<Index> }

pub type Rebuilds {
  pub readonly under_way: Map<Version, Rebuild> = Map(),
  pub readonly stalled: Stalled = Stalled(),
}
  claim every version, rebuild in @under_way { rebuild.retrieval.assembly.version == version }

pub fn Rebuilds.new() -> Rebuilds { Rebuilds {} }

// Fetching starts at the next tick, from the holders in `census`.
pub fn Rebuilds.begin(
  edit self,
  version: Version,
  indexes: [Index],
  census: Census,
  disk: Disk,
  now: Tick,
) {
  var retrieval = Retrieval(census, version, @stalled, now + 1)

  // What's parked here needn't cross a network that may lose it.
  for index in census.layout.indexes() {
    if disk.by_id.get(FragmentId { version, index }) is some(kept) {
      retrieval.assembly.add(kept.fragment)
    }
  }

  @under_way[version] = Rebuild { retrieval, indexes }
}

pub fn Rebuilds.receive(edit self, fragment: Fragment) {
  if edit @under_way.get(fragment.id.version) is some(rebuild) {
    rebuild.retrieval.assembly.add(fragment)
  }
}

pub fn Rebuilds.forget_complete(edit self) {
  @under_way.retain((_, rebuild) => not rebuild.retrieval.assembly.is_complete())
}

// Stops every rebuild, now that a survey has a newer census. One that's begun again keeps what it
// has fetched.
pub fn Rebuilds.set_aside(edit self, census: Census) {
  claim @under_way.is_empty()

  for _, rebuild in @under_way { @stalled.keep(rebuild.retrieval) }
  @stalled.forget_unneeded(census)
  @under_way.clear()
}
