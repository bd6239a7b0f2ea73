// Fetches the fragments of one version from the nodes that a survey found them on.
import ./assembly { Assembly }
import ./census { Census }
import ./layout { NodeId }
import ./messages { Call, Tick }
import ./versions { FragmentId, Version }

data Source { node: NodeId, id: FragmentId }

pub type Retrieval { pub assembly: Assembly, sources: List<Source>, started: Tick }

pub fn Retrieval.new(census: Census, version: Version, now: Tick) -> Retrieval {
  claim result.assembly.version == version

  sources = census.layout.indexes().flat_map(index => {
    id = FragmentId { version, index }
    census.holders_of(id).map(node => Source { node, id })
  })

  Retrieval { assembly: Assembly(census.layout, version), sources, started: now }
}

pub fn Retrieval.calls(self, now: Tick) -> List<Call> {
  if not messages.is_time_to_send(@started, now) { return [] }
  wanted = @sources.filter(source => @assembly.wants(source.id))
  wanted.map(source => Call { to: source.node, request: :fetch(source.id) })
}
