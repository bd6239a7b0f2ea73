// One attempt to ask every node what it holds, of one scene or of all.
import ./census { Census }
import ./layout { Layout, NodeId }
import ./messages { Call, Holding, Tick }
import ./versions { FragmentId, Version }

pub const survey_ticks = 5 * messages.retry_ticks

// A survey is named by the tick that it started at. A counter would start again after a lost disk,
// and a late answer to an old survey could then pass for a fresh one.
pub type Survey {
  pub readonly started: Tick,
  pub readonly scene: Text?,
  pub readonly census: Census,
  answered: Set<NodeId> = Set(),
  asked_again: Set<NodeId> = Set(),
}

pub fn Survey.new(layout: Layout, now: Tick, scene: Text? = none) -> Survey {
  claim every node: NodeId { result.awaits(node, now, scene) }

  Survey { started: now, scene, census: Census(layout) }
}

// A confirmation needs every home's answer within one survey, so once the first answers are
// overdue, this retries much more often than other requests do.
pub fn Survey.calls(self, now: Tick) -> List<Call> {
  waited = now - @started
  if 0 < waited < messages.retry_ticks or waited % 2 != 0 { return [] }
  silent = @census.layout.nodes().filter(node => not @answered.has(node) or @asked_again.has(node))
  silent.map(node => Call { to: node, request: :list_holdings(@started, @scene) })
}

pub spec fn Survey.awaits(self, node: NodeId, survey: Tick, scene: Text?) -> Bool {
  survey == @started and scene == @scene and not @answered.has(node)
}

pub fn Survey.record(edit self, node: NodeId, survey: Tick, scene: Text?, held: [Holding]) {
  // An answer to another survey is no evidence, since that disk may have been lost since.
  claim if survey != old @started or scene != old @scene { identical(self, old self) }
  claim if (old self).awaits(node, survey, scene) {
    every holding in held { @census.holds(node, holding.id) }
  }

  if survey != @started or scene != @scene { return }
  if @answered.add(node) or @asked_again.swap_remove(node) { @census.add_answer(node, held) }
}

// Each one's second answer will add to its first.
pub fn Survey.ask_substitutes_again(edit self) { @asked_again = Set.of(@substitutes()) }

// A home has answered that its fragment is missing or recent, so this survey can't find the version
// fully stored.
pub fn Survey.has_ruled_out(self, version: Version) -> Bool {
  @census.layout.indexes().any(index => {
    @answered.has(index) and not @census.began_at_home(FragmentId { version, index })
  })
}

// The substitutes that have answered, lowest first.
pub fn Survey.substitutes(self) -> List<NodeId> {
  @census.layout.nodes().filter(node => not @census.layout.is_home(node) and @answered.has(node))
}

pub fn Survey.is_over(self, now: Tick) -> Bool {
  @answered.size == @census.layout.node_count() or now - @started >= survey_ticks
}
