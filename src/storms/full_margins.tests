// A report that promised nothing would always be true. So these tests check that a margin is no
// lower than it has to be.
import random
import ../inspection
import ../margins
import ../outlook { Outlook }
import ../report { report }
import ../runs { uploading }
import ../simulation { Simulation, Step }
import ./draws { drill_layout, heavy_incidents, small_layout, some_nodes }
import ./watcher { evidence_ticks }

// A discard outdates a home's answers, just as a fault does.
fn wait_for_fresh_evidence(edit world: Simulation) {
  loop {
    world.apply(:wait(evidence_ticks + 1))
    if world.take_events().all(((_, event)) => event is not :repaired(_, :discarded(_, _))) {
      return
    }
  }
}

fn check_fresh_margins(seed: u64) {
  layout = small_layout(seed)
  var world = Simulation(layout, seed)
  for step in heavy_incidents(layout, seed, 40) {
    world.apply(step)
    var fork = copy world
    wait_for_fresh_evidence(edit fork)
    cluster = fork.cluster
    for reachable in [
      cluster.side(is_cut_off: false),
      cluster.side(is_cut_off: true),
      cluster.running(),
    ] {
      view = Outlook(cluster, inspection.confirmations(cluster), reachable)
      for _, version in view.found.newest_recoverable() {
        expect view.margin(version) == margins.margin(view.found, version)
      }
    }
  }
}

test "once the evidence is fresh again, a margin counts all that's on the disks" (seed: u64) {
  check_fresh_margins(seed)
}

test "a margin counts all that's on the disks once a late discard's answers are spent" {
  check_fresh_margins(219043332111)
}

test "a whole version that's restored to all its homes has its whole margin at once" (seed: u64) {
  var rng = random.new(seed)
  layout = drill_layout(seed)
  var world = Simulation(layout, seed)
  homes = layout.nodes().filter(id => layout.is_home(id))
  opening: List<Step> = [:crash([:node(layout.node_count() - 1)]), uploading(1), :wait(10)]
  replaced: List<Step> = [:backup(homes), uploading(2), :wait(u32(rng.below(200)))]
  restored: List<Step> = [:wipe(some_nodes(layout, edit rng)), :restore(homes)]
  for step in opening + replaced + restored { world.apply(step) }
  row = report(world).lines()[2]
  expect row.contains(" readable ") and row.contains(" or {layout.parity} node")
}
