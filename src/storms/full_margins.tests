// A report that promised nothing would always be true. So these tests check that a margin is no
// lower than it has to be.
import random
import ../inspection
import ../margins
import ../outlook { Outlook }
import ../report { report }
import ../runs { uploading }
import ../simulation { Simulation, Step }
import ../versions { Version }
import ./draws { drill_layout, heavy_incidents, small_layout, some_nodes }
import ./watcher { evidence_ticks }

// Waits until every survey that's under way has ended, and says whether a discard was among the
// events up to then.
fn discards_while_waiting(edit world: Simulation) -> Bool {
  world.apply(:wait(evidence_ticks + 1))
  world.take_events().any(((_, event)) => event is :repaired(_, :discarded(_, _)))
}

// A discard outdates a home's answers, just as a fault does.
fn wait_for_fresh_evidence(edit world: Simulation) {
  while discards_while_waiting(edit world) {}
}

// The newest versions whose margins, on some side or on all, aren't what the disks alone give.
fn understated_versions(world: Simulation) -> List<Version> {
  cluster = world.cluster
  sides = [cluster.side(is_cut_off: false), cluster.side(is_cut_off: true), cluster.running()]
  sides.flat_map(reachable => {
    view = Outlook(cluster, inspection.confirmations(cluster), reachable)
    newest = view.found.newest_recoverable().values()
    newest.filter(version => view.margin(version) != margins.margin(view.found, version))
  })
}

// The world after each step of a storm.
fn stages_of_storm(seed: u64) -> List<Simulation> {
  layout = small_layout(seed)
  var world = Simulation(layout, seed), stages = List<Simulation>()
  for step in heavy_incidents(layout, seed, 40) {
    world.apply(step)
    stages.push(world)
  }

  stages
}

fn check_fresh_margins(seed: u64) {
  for stage in stages_of_storm(seed) {
    var world = copy stage
    wait_for_fresh_evidence(edit world)
    expect understated_versions(world) == []
  }
}

test "once the evidence is fresh again, a margin counts all that's on the disks" (seed: u64) {
  check_fresh_margins(seed)
}

const seed_of_late_discard = 1076

test "a margin counts all that's on the disks once a late discard's answers are spent" {
  check_fresh_margins(seed_of_late_discard)

  // The seed still draws that case, in which a calm as long as a survey isn't enough.
  expect stages_of_storm(seed_of_late_discard).any(stage => {
    var world = copy stage
    _ = world.take_events()
    discards_while_waiting(edit world) and not understated_versions(world).is_empty()
  })
}

// This drew a late discard in an earlier version of the program, and is now an ordinary storm.
const former_seed_of_late_discard = 219043332111

test "a margin counts all that's on the disks in a storm that once had a late discard" {
  check_fresh_margins(former_seed_of_late_discard)
}

test "a whole version that's restored to all its homes has its whole margin at once" (seed: u64) {
  var rng = random.new(seed)
  layout = drill_layout(seed)
  var world = Simulation(layout, seed)
  homes = layout.nodes().filter(id => layout.is_home(id))
  opening: List<Step> = [:crash([:node(layout.node_count() - 1)]), uploading(1), :wait(10)]
  replaced: List<Step> = [:backup(homes), uploading(2), :wait(u32(rng.below(200)))]
  restored: List<Step> = [:wipe(some_nodes(layout, edit rng)), :restore(homes)]
  for step in opening + replaced + restored { world.apply(step) }
  row = report(world).lines()[2]
  expect row.contains(" readable ") and row.contains(" or {layout.parity} node")
}
