// Draws the layouts, storms and drills that the tests in this folder run.
import random
import ../layout { Layout, NodeId }
import ../network { Address }
import ../runs { uploading }
import ../simulation { Step }
import ../storm { incidents }

pub fn small_layout(seed: u64) -> Layout {
  var rng = random.new(seed)
  Layout { needed: rng.between(1, 4), parity: rng.below(3), substitutes: rng.below(3) }
}

pub fn wide_layout(seed: u64) -> Layout {
  var rng = random.new(seed)
  Layout { needed: rng.between(1, 16), parity: rng.between(0, 8), substitutes: rng.between(0, 16) }
}

// The delay is short enough for a storm's outages to outlast it.
pub fn standing_in(layout: Layout, seed: u64) -> Layout {
  var rng = random.stream(seed, 3)
  Layout { ..layout, substitutes: max(layout.substitutes, 1), stand_in_after: rng.between(40, 90) }
}

pub fn drill_layout(seed: u64) -> Layout {
  var rng = random.new(seed)
  Layout { needed: rng.between(1, 4), parity: rng.below(3), substitutes: rng.between(2, 4) }
}

// A storm in which each crash or wipe takes a run of nodes, at times more than the parity covers.
pub fn heavy_incidents(layout: Layout, seed: u64, count: u32) -> List<Step> {
  var rng = random.stream(seed, 2)
  incidents(layout, seed, count).map(step => match step {
    :crash([:node(first)]) =>
      Step.crash(run_from(first, layout, edit rng).map(id => Address.node(id)))
    :wipe([first]) => :wipe(run_from(first, layout, edit rng))
    :restart(_) => :restart(layout.nodes().filter(_ => rng.chance(0.9)))
    else => step
  })
}

pub fn run_from(first: NodeId, layout: Layout, edit rng: random.Rng) -> List<NodeId> {
  copy layout.nodes()[first..].first_items(rng.between(1, layout.parity + 1))
}

// Adds backups and restores to a storm, and more wipes for them to undo.
pub fn with_backups(layout: Layout, seed: u64, steps: [Step]) -> List<Step> {
  var rng = random.stream(seed, 4), mixed: List<Step> = [:backup(layout.nodes())]
  for step in steps {
    mixed.push(step)
    if rng.chance(0.15) { mixed.push(:backup(some_nodes(layout, edit rng))) }
    if rng.chance(0.05) { mixed.push(:wipe(some_nodes(layout, edit rng))) }
    if rng.chance(0.25) { mixed.push(:restore(some_nodes(layout, edit rng))) }
  }

  mixed + [:restore(some_nodes(layout, edit rng))]
}

// They're in any order, and one may be named twice.
pub fn some_nodes(layout: Layout, edit rng: random.Rng) -> List<NodeId> {
  count = rng.between(1, layout.node_count())
  List.filled_by(count, _ => NodeId(rng.below(layout.node_count())))
}

// Revision 1 is backed up, perhaps while it's parked. The last substitute stays down, so that
// surveys are slow, and they may be out of step.
pub fn drill_opening(layout: Layout, edit rng: random.Rng) -> List<Step> {
  slow = NodeId(layout.node_count() - 1)
  others = layout.nodes().filter(id => id != slow)
  absent = layout.indexes().filter(_ => rng.chance(0.3)) + [slow]
  var steps: List<Step> = [:crash(absent.map(id => Address.node(id))), uploading(1), :wait(100)]
  steps += [:backup(layout.nodes()), :restart(others)]
  for id in others.filter(_ => rng.chance(0.3)) {
    steps += [:wait(u32(rng.below(40))), :crash([:node(id)]), :restart([id])]
  }

  steps
}

// A storm seldom restores a node whose answers have just gone stale. Here the version that's backed
// up goes home or is replaced. Faults and restores then follow a few ticks apart.
pub fn drill(layout: Layout, seed: u64) -> List<Step> {
  var rng = random.stream(seed, 5)
  var steps = drill_opening(layout, edit rng)
  for revision in 2..rng.between(2, 4) {
    steps += [uploading(u32(revision)), :wait(u32(rng.below(60)))]
    if rng.chance(0.3) { steps.push(:backup(some_nodes(layout, edit rng))) }
  }

  steps.push(:wait(u32(rng.below(130))))
  for _ in 0..rng.between(1, 3) {
    hit = some_nodes(layout, edit rng)
    addresses = hit.map(id => Address.node(id))
    faults: List<Step> = [:wipe(hit), :wipe(hit), :crash(addresses), :partition(addresses)]
    steps.push(faults[rng.below(faults.size)])
    if rng.chance(0.3) { steps.push(:wait(u32(rng.below(10)))) }
    steps.push(
      :restore(if rng.chance(0.5) { layout.nodes() } else { some_nodes(layout, edit rng) })
    )
    steps.push(:wait(u32(rng.below(20))))
  }

  steps
}
