// Outdated answers don't undo a restore, and a restored copy is still released in time.
import random
import ../disks { is_whole }
import ../report { report }
import ../runs { after_steps, uploading }
import ../simulation { Simulation, Step }
import ./draws { drill, drill_layout, drill_opening, some_nodes }
import ./watcher { watch_storm }

test "a restored node drops its backup's fragments only for what's been true since" (seed: u64) {
  layout = drill_layout(seed)
  _ = watch_storm(layout, seed, drill(layout, seed) + [:wait(41)])
}

// In a survey that began after a copy's restore, its home has answered for a fragment that it has
// since lost.
fn has_outdated_word_of_restored_copy(world: Simulation) -> Bool {
  nodes = world.cluster.nodes
  nodes.any(holder => {
    current = holder.survey else return false
    holder.disk.by_id.any((id, _) => {
      holder.restores.last.get(id) is some(restored)
        and restored < current.started
        and current.census.holds(id.index, id)
        and not nodes[id.index].disk.by_id.has(id)
    })
  })
}

const seed_of_discard_after_answer = 100217

test "a restored copy outlasts a home that discards the fragment just after answering for it" {
  seed: u64 = seed_of_discard_after_answer
  layout = drill_layout(seed)
  steps = drill(layout, seed)
  _ = watch_storm(layout, seed, steps + [:wait(41)])

  // The seed still draws that case.
  expect any ticks in 0..41 {
    has_outdated_word_of_restored_copy(after_steps(layout, seed, steps + [:wait(u32(ticks))]))
  }
}

test "restoring every node saves the scene, whenever disks are lost as it's replaced" (seed: u64) {
  set_time_limit(120s)
  var rng = random.new(seed)
  layout = drill_layout(seed)
  var world = Simulation(layout, seed)
  for step in drill_opening(layout, edit rng) + [uploading(2)] { world.apply(step) }
  for _ in 0..20 {
    world.apply(:wait(8))
    var fork = copy world
    fork.apply(:wipe(some_nodes(layout, edit rng)))
    fork.apply(:restore(layout.nodes()))
    expect report(fork).lines()[2].contains(" readable ")
    fork.apply(:settle)
    expect fork.uploaded.any(version => is_whole(fork, version))
  }
}

test "a restored copy is gone within 200 ticks, and settling waits for that" (seed: u64) {
  layout = drill_layout(seed)
  var world = Simulation(layout, seed)
  homes = layout.nodes().filter(id => layout.is_home(id))
  ending: List<Step> = [:partition([]), :restart(homes), :restore(layout.nodes())]
  for step in drill(layout, seed) + ending + [each(Step.wait(200), Step.settle)] {
    world.apply(step)
  }

  expect world.cluster.running()
    .all(id => homes.has(id) or world.cluster.nodes[id].disk.by_id.is_empty())
}
