// Outdated answers don't undo a restore, and a restored copy is still released in time.
import random
import ../disks { is_whole }
import ../report { report }
import ../runs { uploading }
import ../simulation { Simulation, Step }
import ./draws { drill, drill_layout, drill_opening, some_nodes }
import ./watcher { watch_storm }

test "a restored node drops its backup's fragments only for what's been true since" (seed: u64) {
  layout = drill_layout(seed)
  _ = watch_storm(layout, seed, drill(layout, seed) + [:wait(41)])
}

test "a copy may be released to a home that discards it just after answering for it" {
  layout = drill_layout(100217)
  _ = watch_storm(layout, 100217, drill(layout, 100217) + [:wait(41)])
}

test "restoring every node saves the scene, whenever disks are lost as it's replaced" (seed: u64) {
  set_time_limit(120s)
  var rng = random.new(seed)
  layout = drill_layout(seed)
  var world = Simulation(layout, seed)
  for step in drill_opening(layout, edit rng) + [uploading(2)] { world.apply(step) }
  for _ in 0..20 {
    world.apply(:wait(8))
    var fork = copy world
    fork.apply(:wipe(some_nodes(layout, edit rng)))
    fork.apply(:restore(layout.nodes()))
    expect report(fork).lines()[2].contains(" readable ")
    fork.apply(:settle)
    expect fork.uploaded.any(version => is_whole(fork, version))
  }
}

test "a restored copy is gone within 200 ticks, and settling waits for that" (seed: u64) {
  layout = drill_layout(seed)
  var world = Simulation(layout, seed)
  homes = layout.nodes().filter(id => layout.is_home(id))
  ending: List<Step> = [:partition([]), :restart(homes), :restore(layout.nodes())]
  for step in drill(layout, seed) + ending + [each(Step.wait(200), Step.settle)] {
    world.apply(step)
  }

  expect world.cluster.running()
    .all(id => homes.has(id) or world.cluster.nodes[id].disk.by_id.is_empty())
}
