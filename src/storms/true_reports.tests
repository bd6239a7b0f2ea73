// If a report says that a version survives some losses, it does, whatever else happens afterward.
import random
import ../disks { count_on, rank }
import ../inspection
import ../layout { Layout, NodeId }
import ../network { Address, Faults }
import ../outlook { Outlook }
import ../promises { rows_broken_by_losses, rows_broken_by_sequel }
import ../runs { uploading }
import ../simulation { Simulation, Step }
import ../storm { incidents, recovery }
import ./draws {
  drill, drill_layout, drill_opening, heavy_incidents, run_from, small_layout, some_nodes,
  standing_in, wide_layout, with_backups,
}
import ./watcher { Watcher }

fn check_margins_hold(layout: Layout, seed: u64, steps: [Step]) {
  var watcher = Watcher(layout, seed), rng = random.new(seed)
  watcher.run(steps)
  cluster = watcher.world.cluster
  running = Outlook(cluster, inspection.confirmations(cluster), cluster.running())
  for scene, version in running.found.newest_recoverable() {
    margin = running.margin(version)
    if margin is none and watcher.has_just_lost_disk() { continue }
    var fork = copy watcher
    for id in rng.sample(fork.layout.nodes(), margin?.nodes else 0) {
      fork.run([:wait(u32(rng.below(50))), :wipe([id])])
    }

    fork.run(recovery(fork.layout))
    expect fork.best(scene, fork.copies()) is some(best) and rank(best) >= rank(version)
  }
}

fn check_reports(layout: Layout, seed: u64, steps: [Step]) {
  var world = Simulation(layout, seed), rng = random.new(seed)
  for step in steps {
    world.apply(step)
    expect rows_broken_by_losses(world, edit rng) == []

    var fork = copy world
    fork.apply(:wipe(run_from(rng.below(layout.needed), layout, edit rng)))
    expect rows_broken_by_losses(fork, edit rng) == []
  }
}

test "a version outlives as many lost nodes as its margin says, whenever they're lost" (seed: u64) {
  layout = small_layout(seed)
  check_margins_hold(layout, seed, incidents(layout, seed, 20))
}

test "a report in a storm is true, even just after disks are wiped" (seed: u64) {
  layout = small_layout(seed)
  check_reports(layout, seed, heavy_incidents(layout, seed, 30))
}

test "a report on a wide cluster is true, even just after disks are wiped" (seed: u64) {
  set_time_limit(120s)
  layout = wide_layout(seed)
  check_reports(layout, seed, heavy_incidents(layout, seed, 12))
}

test "with stand-ins, a report is true, and a version outlives its margin" (seed: u64) {
  set_time_limit(120s)
  layout = standing_in(small_layout(seed), seed)
  check_reports(layout, seed, heavy_incidents(layout, seed, 30))
  check_margins_hold(layout, seed, incidents(layout, seed, 20))
}

test "with restores, a report is true, and a version outlives its margin" (seed: u64) {
  set_time_limit(120s)
  layout = each(small_layout(seed), standing_in(small_layout(seed), seed))
  steps = with_backups(layout, seed, heavy_incidents(layout, seed, 20))
  check_reports(layout, seed, steps)
  check_margins_hold(layout, seed, steps)
}

test "a report is true at each step of a drill that restores nodes just after a fault" (seed: u64) {
  set_time_limit(120s)
  layout = drill_layout(seed)
  var world = Simulation(layout, seed), rng = random.new(seed), is_restored = false
  for step in drill(layout, seed) {
    world.apply(step)
    if step is :restore(_) { is_restored = true }
    if is_restored { expect rows_broken_by_losses(world, edit rng) == [] }
  }
}

// Uploads and restores bring back what was lost, or add to it. Reboots then start surveys out of
// turn, and a cut or a bad network puts off their answers. None of that loses a disk.
fn meddling(layout: Layout, wiped: [NodeId], edit rng: random.Rng) -> List<Step> {
  var steps = List<Step>()
  for _ in 0..rng.between(1, 2) {
    restored = Step.restore(some_nodes(layout, edit rng))
    choices = [uploading(2), uploading(2), uploading(u32(rng.between(1, 4))), restored]
    steps += [choices[rng.below(choices.size)], :wait(u32(rng.between(1, 4)))]
  }

  cut_off = if rng.chance(0.8) { copy wiped } else { some_nodes(layout, edit rng) }
  addresses = cut_off.map(id => Address.node(id))
  steps.push(if rng.chance(0.8) { :partition(addresses) } else { :set_faults(Faults { loss: 40 }) })
  steps.push(:wait(u32(rng.below(12))))
  for id in layout.indexes().filter(_ => rng.chance(0.3)) {
    steps += [:crash([:node(id)]), :restart([id])]
  }

  steps + [:wait(u32(rng.between(30, 42))), :partition([]), :set_faults(Faults {})]
}

// The world at a report, and the steps that followed it.
data Trial { world: Simulation, sequel: List<Step> }

// Revisions 2 and 3 come together, so that the nodes hold all three as they're about to discard
// two. Returns what was tried.
fn check_reports_before_meddling(seed: u64) -> List<Trial> {
  var rng = random.new(seed), trials = List<Trial>()
  layout = drill_layout(seed)
  var world = Simulation(layout, seed)
  homes = layout.nodes().filter(id => layout.is_home(id))
  replaced: List<Step> = [uploading(2), uploading(3), :wait(40)]
  for step in drill_opening(layout, edit rng) + replaced { world.apply(step) }
  for _ in 0..16 {
    world.apply(:wait(5))
    var fork = copy world
    wiped = rng.sample(homes, rng.between(1, layout.parity + 1))
    if rng.chance(0.2) { fork.apply(:backup(some_nodes(layout, edit rng))) }
    fork.apply(:wipe(wiped))
    fork.apply(
      :restore(if rng.chance(0.8) { layout.nodes() } else { some_nodes(layout, edit rng) })
    )
    sequel = meddling(layout, wiped, edit rng)
    expect rows_broken_by_sequel(fork, sequel, edit rng) == []
    trials.push(Trial { world: fork, sequel })
  }

  trials
}

test "a report is true whatever is uploaded or restored afterward" (seed: u64) {
  set_time_limit(120s)
  _ = check_reports_before_meddling(seed)
}

// Revision 2 can't be recovered at the report. Afterward, one node discards revision 1 for it, and
// another discards it for revision 3.
fn Trial.brings_back_middle_revision(self) -> Bool {
  var world = copy @world
  layout = world.cluster.layout
  middle = world.uploaded.keys()[1]
  if count_on(world, layout.nodes(), middle) >= layout.needed { return false }

  _ = world.take_events()
  for step in @sequel + [:wait(41)] { world.apply(step) }
  var discards = Set<(u32, u32)>()
  for (_, event) in world.take_events() {
    :repaired(_, :discarded(id, newer)) = event else continue
    discards.add((id.version.revision, newer.revision))
  }

  discards.has((1, 2)) and discards.has((2, 3))
}

const seed_of_middle_revision = 46404718521

test "a report is true if a revision between two others is brought back afterward" {
  trials = check_reports_before_meddling(seed_of_middle_revision)

  // The seed still draws that case.
  expect trials.any(trial => trial.brings_back_middle_revision())
}
