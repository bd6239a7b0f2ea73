// A stand-in is made only after the whole delay, and stand-ins restore the margin in time.
import random
import ../disks { count_on, rank }
import ../inspection
import ../layout { Layout }
import ../network { Faults }
import ../outlook { Outlook }
import ../report { report }
import ../runs { uploading }
import ../simulation { Simulation, Step }
import ../storm { incidents, scenes }
import ./draws { heavy_incidents, small_layout, standing_in, wide_layout, with_backups }
import ./watcher { watch_storm }

test "a storm with a short delay makes stand-ins, and releases them" {
  layout = Layout { stand_in_after: 40 }
  repairs = watch_storm(layout, 7, incidents(layout, 7, 80))
  expect repairs.any(repair => repair is :stood_in(id) and repairs.has(:released(id)))
}

// Notes the replies that the next tick will bring, by the node that they're for and their sender.
fn note_replies(world: Simulation, edit heard_at: Map<(Int, Int), Int>) {
  cluster = world.cluster
  for item in cluster.network.in_flight {
    :reply(sender, :node(to), _) = item.message else continue
    if item.due == cluster.now + 1 and cluster.network.connects(:node(sender), :node(to)) {
      heard_at[(to, sender)] = item.due
    }
  }
}

test "a stand-in is new to its disk, and follows a whole delay with no word from its home" (
  seed: u64,
) {
  layout = standing_in(small_layout(seed), seed)
  delay = layout.stand_in_after else panic("the layout has a delay")
  var world = Simulation(layout, seed), made = 0
  var heard_at = Map<(Int, Int), Int>(), awake_since = List.filled(layout.node_count(), 0)
  for step in heavy_incidents(layout, seed, 40) {
    :wait(ticks) = step else {
      was_down = copy world.cluster.down
      world.apply(step)
      for id in layout.nodes() {
        is_wiped = step is :wipe(ids) and ids.has(id)
        if is_wiped or was_down.has(id) { awake_since[id] = world.cluster.now }
      }

      continue
    }

    for _ in 0..ticks {
      note_replies(world, edit heard_at)
      held = world.cluster.nodes.map(node => node.disk.by_id.keys())
      world.apply(:wait(1))
      for (now, event) in world.take_events() {
        :repaired(maker, :stood_in(id)) = event else continue
        expect maker >= layout.fragment_count() and not held[maker].has(id)
        expect now - max(heard_at.get((maker, id.index)) else 0, awake_since[maker]) >= delay
        made += 1
      }
    }
  }

  expect world.stand_ins_made == made
}

// Ends the storm's uploads, waits for the delay and 200 ticks, and looks at each side of any cut.
fn check_margins_return(layout: Layout, seed: u64, steps: [Step]) {
  var world = Simulation(layout, seed)
  for step in steps {
    calmer = if step is :set_faults(faults) {
      Step.set_faults(Faults { duplicates: faults.duplicates })
    } else {
      step
    }

    if step is not :read(_, _) { world.apply(calmer) }
  }

  world.finish_jobs()
  world.apply(:wait(u32((layout.stand_in_after else panic("the layout has a delay")) + 200)))
  rows = report(world).lines()
  for is_cut_off in [false, true] {
    side = world.cluster.side(is_cut_off)
    homes = side.count(id => id < layout.fragment_count())
    if layout.fragment_count() - homes > side.size - homes { continue }
    for scene in scenes {
      readable = world.uploaded.keys().filter(version => {
        version.scene == scene and count_on(world, side, version) >= layout.needed
      })

      newest = readable.max_by(rank) else continue
      view = Outlook(world.cluster, inspection.confirmations(world.cluster), side)
      expect view.margin(newest)?.nodes == layout.parity
      row = rows.first_where(line => line.starts_with("{newest} ")) else panic("each has a row")
      expect is_cut_off or row.contains(" or {layout.parity} node")
    }
  }
}

// The steps up to the last fault, restart or upload.
fn without_last_waits(steps: [Step]) -> [Step] {
  last = steps.find_last_where(step => step is not (:wait(_) | :read(_, _))) else return []
  steps[..=last]
}

test "stand-ins restore the whole margin within 200 ticks of their delay" (seed: u64) {
  layout = standing_in(each(small_layout(seed), wide_layout(seed)), seed)
  check_margins_return(layout, seed, without_last_waits(heavy_incidents(layout, seed, 20)))
}

// The substitutes' surveys are out of step, so they disagree for a while on which homes are
// missing.
test "stand-ins restore the whole margin in time when 16 homes fail one after another" (seed: u64) {
  var rng = random.new(seed), steps: List<Step> = [uploading(1), :wait(40)]
  layout = standing_in(Layout { needed: 1, parity: 16, substitutes: 16 }, seed)
  for id in 17..33 {
    steps += [:crash([:node(id)]), :restart([id]), :wait(u32(rng.below(40)))]
  }

  for id in rng.sample(layout.indexes(), 16) {
    steps += [:wait(u32(rng.below(8))), :crash([:node(id)])]
  }

  check_margins_return(layout, seed, steps)
}

test "stand-ins restore the whole margin in time in a storm with restores" (seed: u64) {
  layout = standing_in(each(small_layout(seed), wide_layout(seed)), seed)
  check_margins_return(layout, seed, with_backups(layout, seed, heavy_incidents(layout, seed, 20)))
}
