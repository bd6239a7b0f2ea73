// Fetches the fragments of one version from the nodes that a survey found them on.
import ./assembly { Assembly }
import ./census { Census }
import ./layout { NodeId }
import ./messages { Call, Tick }
import ./versions { FragmentId, Version }

data Source { node: NodeId, id: FragmentId }

pub type Retrieval { pub assembly: Assembly, sources: List<Source>, started: Tick }

// What earlier attempts fetched. Where many messages are lost, no one attempt may fetch enough, so
// the next at the same version goes on from the last.
pub type Stalled { assemblies: Map<Version, Assembly> = Map() }
  claim every version, assembly in @assemblies { assembly.version == version }

pub fn Retrieval.new(census: Census, version: Version, stalled: Stalled, now: Tick) -> Retrieval {
  claim result.assembly.version == version

  sources = census.layout.indexes().flat_map(index => {
    id = FragmentId { version, index }
    census.holders_of(id).map(node => Source { node, id })
  })

  assembly = stalled.assemblies.get(version) else Assembly(census.layout, version)
  Retrieval { assembly, sources, started: now }
}

pub fn Retrieval.calls(self, now: Tick) -> List<Call> {
  if not messages.is_time_to_send(@started, now) { return [] }
  wanted = @sources.filter(source => @assembly.wants(source.id))
  wanted.map(source => Call { to: source.node, request: :fetch(source.id) })
}

pub fn Stalled.new() -> Stalled { Stalled {} }

pub fn Stalled.is_empty(self) -> Bool { @assemblies.is_empty() }

pub fn Stalled.keep(edit self, attempt: Retrieval) {
  @assemblies[attempt.assembly.version] = attempt.assembly
}

pub fn Stalled.is_overtaken_by(self, newer: Version) -> Bool {
  not @is_empty() and @assemblies.all((version, _) => newer.is_newer_than(version))
}

// A survey may miss a version's holders, so it's forgotten only once it or a newer one is fully
// stored.
pub fn Stalled.forget_unneeded(edit self, census: Census) {
  if @is_empty() { return }
  fully_stored = census.newest_fully_stored()
  @assemblies.retain((version, _) => {
    best = fully_stored.get(version.scene) else return true
    version.is_newer_than(best)
  })
}
