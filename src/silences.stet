// How long a substitute's surveys have asked each home in vain.
import ./layout { Index, Layout, NodeId }
import ./messages { Tick }

pub type Silences { pub readonly since: Map<NodeId, Tick> = Map() }

pub fn Silences.new() -> Silences { Silences {} }

// A survey begins, and asks every home.
pub fn Silences.ask_homes(edit self, layout: Layout, now: Tick) {
  for home in layout.indexes() {
    if not @since.has(home) { @since[home] = now }
  }
}

pub fn Silences.hear_from(edit self, node: NodeId) { @since.swap_remove(node) }

pub fn Silences.is_missing(self, layout: Layout, home: Index, now: Tick) -> Bool {
  layout.stand_in_after is some(delay) and @since.get(home) is some(asked) and now - asked >= delay
}

pub fn Silences.missing(self, layout: Layout, now: Tick) -> List<Index> {
  layout.indexes().filter(home => @is_missing(layout, home, now))
}

// If these homes stay silent, each list of them that will be missing at some time from now on.
pub fn Silences.missing_in_turn(
  self,
  layout: Layout,
  silent: [Index],
  now: Tick,
) -> List<List<Index>> {
  delay = layout.stand_in_after else return []
  var ahead = copy self
  ahead.ask_homes(layout, now + 1)
  moments = Set.of(silent.map(home => max(now, ahead.since[home] + delay)))
  moments.map(moment => silent.filter(home => ahead.is_missing(layout, home, moment)))
}
