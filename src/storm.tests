import ./disks { count_on, is_whole, rank }
import ./inspection
import ./margins
import ./outlook { Outlook }
import ./promises { rows_broken_by_losses, rows_broken_by_sequel }
import ./report { report }
import ./runs { uploading }
import ./simulation { Simulation }
import ./storms/draws {
  drill, drill_layout, drill_opening, heavy_incidents, run_from, small_layout, some_nodes,
  standing_in, wide_layout, with_backups,
}
import ./storms/watcher { Watcher, evidence_ticks, watch_storm }

test "nothing is dropped too soon in a storm, and the nodes converge after it" (seed: u64) {
  layout = small_layout(seed)
  _ = watch_storm(layout, seed, incidents(layout, seed, 40))
}

test "the same holds in a wide cluster, where many nodes fail at once" (seed: u64) {
  layout = wide_layout(seed)
  _ = watch_storm(layout, seed, heavy_incidents(layout, seed, 40))
}

test "the same holds in the widest cluster" {
  set_time_limit(120s)
  layout = Layout { needed: 200, parity: 56, substitutes: 16 }
  repairs = watch_storm(layout, 1, heavy_incidents(layout, 1, 25))
  expect repairs.any(repair => repair is :discarded(_, _))
  expect repairs.any(repair => repair is :released(_))
  expect repairs.any(repair => repair is :rebuilt(_))
}

// A storm seldom wipes and fills disks within one survey. Here the homes take turns to be sent
// their fragments of revision 2, to keep them for a moment or for longer than a survey, and to lose
// them.
fn turns_of_homes(layout: Layout, edit rng: random.Rng) -> List<Step> {
  var steps = List<Step>()
  for turn in 0..20 {
    home = NodeId(turn % layout.fragment_count())
    steps += [:partition([:node(home), :station("troll")]), :restart([home]), uploading(2)]
    steps += [:wait(u32(rng.between(3, if rng.chance(0.5) { 5 } else { 50 })))]
    steps += [:crash([:station("troll")]), :crash([:node(home)]), :restart([home])]
    steps += [:partition([]), :wait(u32(rng.below(10)))]
    if rng.chance(0.9) { steps.push(:wipe([home])) }
    if rng.chance(0.9) { steps.push(:crash([:node(home)])) }
  }

  steps
}

test "nothing is dropped too soon, however often disks are wiped and filled again" (seed: u64) {
  var rng = random.new(seed)
  layout = Layout { needed: 2, parity: rng.below(2), substitutes: rng.between(1, 2) }
  homes = layout.indexes().map(index => Address.node(index))
  var steps: List<Step> = [:crash(homes), uploading(1), :wait(80)]
  if rng.chance(0.5) {
    faults = Faults { loss: rng.below(30), duplicates: rng.below(101), late: rng.below(30) }
    steps.push(:set_faults(faults))
  }

  _ = watch_storm(layout, seed, steps + turns_of_homes(layout, edit rng))
}

fn check_margins_hold(layout: Layout, seed: u64, steps: [Step]) {
  var watcher = Watcher(layout, seed), rng = random.new(seed)
  watcher.run(steps)
  cluster = watcher.world.cluster
  running = Outlook(cluster, inspection.confirmations(cluster), cluster.running())
  for scene, version in running.found.newest_recoverable() {
    margin = running.margin(version)
    if margin is none and watcher.has_just_lost_disk() { continue }
    var fork = copy watcher
    for id in rng.sample(fork.layout.nodes(), margin?.nodes else 0) {
      fork.run([:wait(u32(rng.below(50))), :wipe([id])])
    }

    fork.run(recovery(fork.layout))
    expect fork.best(scene, fork.copies()) is some(best) and rank(best) >= rank(version)
  }
}

test "a version outlives as many lost nodes as its margin says, whenever they're lost" (seed: u64) {
  layout = small_layout(seed)
  check_margins_hold(layout, seed, incidents(layout, seed, 20))
}

fn check_reports(layout: Layout, seed: u64, steps: [Step]) {
  var world = Simulation(layout, seed), rng = random.new(seed)
  for step in steps {
    world.apply(step)
    expect rows_broken_by_losses(world, edit rng) == []

    var fork = copy world
    fork.apply(:wipe(run_from(rng.below(layout.needed), layout, edit rng)))
    expect rows_broken_by_losses(fork, edit rng) == []
  }
}

test "a report in a storm is true, even just after disks are wiped" (seed: u64) {
  layout = small_layout(seed)
  check_reports(layout, seed, heavy_incidents(layout, seed, 30))
}

test "so is a report on a wide cluster" (seed: u64) {
  set_time_limit(120s)
  layout = wide_layout(seed)
  check_reports(layout, seed, heavy_incidents(layout, seed, 12))
}

// A discard outdates a home's answers, just as a fault does.
fn wait_for_fresh_evidence(edit world: Simulation) {
  loop {
    world.apply(:wait(evidence_ticks + 1))
    if world.take_events().all(((_, event)) => event is not :repaired(_, :discarded(_, _))) {
      return
    }
  }
}

fn check_fresh_margins(seed: u64) {
  layout = small_layout(seed)
  var world = Simulation(layout, seed)
  for step in heavy_incidents(layout, seed, 40) {
    world.apply(step)
    var fork = copy world
    wait_for_fresh_evidence(edit fork)
    cluster = fork.cluster
    for reachable in [
      cluster.side(is_cut_off: false),
      cluster.side(is_cut_off: true),
      cluster.running(),
    ] {
      view = Outlook(cluster, inspection.confirmations(cluster), reachable)
      for _, version in view.found.newest_recoverable() {
        expect view.margin(version) == margins.margin(view.found, version)
      }
    }
  }
}

// A report that promised nothing would always be true.
test "once the evidence is fresh again, a margin counts all that's on the disks" (seed: u64) {
  check_fresh_margins(seed)
}

test "that holds where a discard comes long after the last fault" {
  check_fresh_margins(219043332111)
}

test "with stand-ins, every fragment is right, none is dropped too soon, and the nodes converge" (
  seed: u64,
) {
  set_time_limit(120s)
  layout = standing_in(each(small_layout(seed), wide_layout(seed)), seed)
  _ = watch_storm(layout, seed, heavy_incidents(layout, seed, 30))
}

test "such a storm makes stand-ins, and releases them" {
  layout = Layout { stand_in_after: 40 }
  repairs = watch_storm(layout, 7, incidents(layout, 7, 80))
  expect repairs.any(repair => repair is :stood_in(id) and repairs.has(:released(id)))
}

test "with stand-ins, a report is true, and a version outlives its margin" (seed: u64) {
  set_time_limit(120s)
  layout = standing_in(small_layout(seed), seed)
  check_reports(layout, seed, heavy_incidents(layout, seed, 30))
  check_margins_hold(layout, seed, incidents(layout, seed, 20))
}

// Notes the replies that the next tick will bring, by the node that they're for and their sender.
fn note_replies(world: Simulation, edit heard_at: Map<(Int, Int), Int>) {
  cluster = world.cluster
  for item in cluster.network.in_flight {
    :reply(sender, :node(to), _) = item.message else continue
    if item.due == cluster.now + 1 and cluster.network.connects(:node(sender), :node(to)) {
      heard_at[(to, sender)] = item.due
    }
  }
}

test "a stand-in is new to its disk, and follows a whole delay with no word from its home" (
  seed: u64,
) {
  layout = standing_in(small_layout(seed), seed)
  delay = layout.stand_in_after else panic("the layout has a delay")
  var world = Simulation(layout, seed), made = 0
  var heard_at = Map<(Int, Int), Int>(), awake_since = List.filled(layout.node_count(), 0)
  for step in heavy_incidents(layout, seed, 40) {
    :wait(ticks) = step else {
      was_down = copy world.cluster.down
      world.apply(step)
      for id in layout.nodes() {
        is_wiped = step is :wipe(ids) and ids.has(id)
        if is_wiped or was_down.has(id) { awake_since[id] = world.cluster.now }
      }

      continue
    }

    for _ in 0..ticks {
      note_replies(world, edit heard_at)
      held = world.cluster.nodes.map(node => node.disk.by_id.keys())
      world.apply(:wait(1))
      for (now, event) in world.take_events() {
        :repaired(maker, :stood_in(id)) = event else continue
        expect maker >= layout.fragment_count() and not held[maker].has(id)
        expect now - max(heard_at.get((maker, id.index)) else 0, awake_since[maker]) >= delay
        made += 1
      }
    }
  }

  expect world.stand_ins_made == made
}

// Ends the storm's uploads, waits for the delay and 200 ticks, and looks at each side of any cut.
fn check_margins_return(layout: Layout, seed: u64, steps: [Step]) {
  var world = Simulation(layout, seed)
  for step in steps {
    calmer = if step is :set_faults(faults) {
      Step.set_faults(Faults { duplicates: faults.duplicates })
    } else {
      step
    }

    if step is not :read(_, _) { world.apply(calmer) }
  }

  world.finish_jobs()
  world.apply(:wait(u32((layout.stand_in_after else panic("the layout has a delay")) + 200)))
  rows = report(world).lines()
  for is_cut_off in [false, true] {
    side = world.cluster.side(is_cut_off)
    homes = side.count(id => id < layout.fragment_count())
    if layout.fragment_count() - homes > side.size - homes { continue }
    for scene in scenes {
      readable = world.uploaded.keys().filter(version => {
        version.scene == scene and count_on(world, side, version) >= layout.needed
      })

      newest = readable.max_by(rank) else continue
      view = Outlook(world.cluster, inspection.confirmations(world.cluster), side)
      expect view.margin(newest)?.nodes == layout.parity
      row = rows.first_where(line => line.starts_with("{newest} ")) else panic("each has a row")
      expect is_cut_off or row.contains(" or {layout.parity} node")
    }
  }
}

// The steps up to the last fault, restart or upload.
fn without_last_waits(steps: [Step]) -> [Step] {
  last = steps.find_last_where(step => step is not (:wait(_) | :read(_, _))) else return []
  steps[..=last]
}

test "stand-ins restore the whole margin within 200 ticks of their delay" (seed: u64) {
  layout = standing_in(each(small_layout(seed), wide_layout(seed)), seed)
  check_margins_return(layout, seed, without_last_waits(heavy_incidents(layout, seed, 20)))
}

// The substitutes' surveys are out of step, so they disagree for a while on which homes are
// missing.
test "that holds when 16 homes fail one after another" (seed: u64) {
  var rng = random.new(seed), steps: List<Step> = [uploading(1), :wait(40)]
  layout = standing_in(Layout { needed: 1, parity: 16, substitutes: 16 }, seed)
  for id in 17..33 {
    steps += [:crash([:node(id)]), :restart([id]), :wait(u32(rng.below(40)))]
  }

  for id in rng.sample(layout.indexes(), 16) {
    steps += [:wait(u32(rng.below(8))), :crash([:node(id)])]
  }

  check_margins_return(layout, seed, steps)
}

test "a restore puts back just what's lacking, nothing goes too soon, and the nodes converge" (
  seed: u64,
) {
  set_time_limit(120s)
  layout = each(small_layout(seed), standing_in(small_layout(seed), seed))
  _ = watch_storm(layout, seed, with_backups(layout, seed, incidents(layout, seed, 30)))
}

// Revision 1 is all parked. Each home is backed up with a fragment of revision 2 that's old enough
// to count, but no two ever hold theirs at once.
test "a version isn't discarded for one that's restored to its homes only in turn" (seed: u64) {
  var rng = random.new(seed)
  layout = Layout { needed: 2, parity: 1, substitutes: 2 }
  var steps: List<Step> = [
    :crash([:node(0), :node(1), :node(2), :node(4)]),
    uploading(1),
    :wait(80),
  ]
  for home in layout.indexes() {
    steps += [:partition([:node(home), :station("troll")]), :restart([home]), uploading(2)]
    steps += [:wait(80), :backup([home]), :wipe([home]), :crash([:node(home)])]
  }

  steps += [:partition([]), :wait(u32(rng.below(40)))]
  for turn in 0..12 {
    home = NodeId(turn % 3)
    steps += [:restore([home]), :restart([home]), :wait(u32(rng.between(4, 12)))]
    steps += [:wipe([home]), :crash([:node(home)])]
  }

  expect watch_storm(layout, seed, steps).all(repair => repair is not :discarded(_, _))
}

test "with restores, a report is true, and a version outlives its margin" (seed: u64) {
  set_time_limit(120s)
  layout = each(small_layout(seed), standing_in(small_layout(seed), seed))
  steps = with_backups(layout, seed, heavy_incidents(layout, seed, 20))
  check_reports(layout, seed, steps)
  check_margins_hold(layout, seed, steps)
}

test "stand-ins bring back the whole margin in time after a restore too" (seed: u64) {
  layout = standing_in(each(small_layout(seed), wide_layout(seed)), seed)
  check_margins_return(layout, seed, with_backups(layout, seed, heavy_incidents(layout, seed, 20)))
}

test "a restored node drops its backup's fragments only for what's been true since" (seed: u64) {
  layout = drill_layout(seed)
  _ = watch_storm(layout, seed, drill(layout, seed) + [:wait(41)])
}

test "that holds where a home discards a fragment just after answering for it" {
  layout = drill_layout(100217)
  _ = watch_storm(layout, 100217, drill(layout, 100217) + [:wait(41)])
}

test "restoring every node saves the scene, whenever disks are lost as it's replaced" (seed: u64) {
  set_time_limit(120s)
  var rng = random.new(seed)
  layout = drill_layout(seed)
  var world = Simulation(layout, seed)
  for step in drill_opening(layout, edit rng) + [uploading(2)] { world.apply(step) }
  for _ in 0..20 {
    world.apply(:wait(8))
    var fork = copy world
    fork.apply(:wipe(some_nodes(layout, edit rng)))
    fork.apply(:restore(layout.nodes()))
    expect report(fork).lines()[2].contains(" readable ")
    fork.apply(:settle)
    expect fork.uploaded.any(version => is_whole(fork, version))
  }
}

test "a restored copy is gone within 200 ticks, and settling waits for that" (seed: u64) {
  layout = drill_layout(seed)
  var world = Simulation(layout, seed)
  homes = layout.nodes().filter(id => layout.is_home(id))
  ending: List<Step> = [:partition([]), :restart(homes), :restore(layout.nodes())]
  for step in drill(layout, seed) + ending + [each(Step.wait(200), Step.settle)] {
    world.apply(step)
  }

  expect world.cluster.running()
    .all(id => homes.has(id) or world.cluster.nodes[id].disk.by_id.is_empty())
}

// A report that promised nothing would always be true.
test "a whole version that's restored to all its homes has its whole margin at once" (seed: u64) {
  var rng = random.new(seed)
  layout = drill_layout(seed)
  var world = Simulation(layout, seed)
  homes = layout.nodes().filter(id => layout.is_home(id))
  opening: List<Step> = [:crash([:node(layout.node_count() - 1)]), uploading(1), :wait(10)]
  replaced: List<Step> = [:backup(homes), uploading(2), :wait(u32(rng.below(200)))]
  restored: List<Step> = [:wipe(some_nodes(layout, edit rng)), :restore(homes)]
  for step in opening + replaced + restored { world.apply(step) }
  row = report(world).lines()[2]
  expect row.contains(" readable ") and row.contains(" or {layout.parity} node")
}

test "a report is true at each step of such a drill" (seed: u64) {
  set_time_limit(120s)
  layout = drill_layout(seed)
  var world = Simulation(layout, seed), rng = random.new(seed), is_restored = false
  for step in drill(layout, seed) {
    world.apply(step)
    if step is :restore(_) { is_restored = true }
    if is_restored { expect rows_broken_by_losses(world, edit rng) == [] }
  }
}

// Uploads and restores bring back what was lost, or add to it. Reboots then start surveys out of
// turn, and a cut or a bad network puts off their answers. None of that loses a disk.
fn meddling(layout: Layout, wiped: [NodeId], edit rng: random.Rng) -> List<Step> {
  var steps = List<Step>()
  for _ in 0..rng.between(1, 2) {
    restored = Step.restore(some_nodes(layout, edit rng))
    choices = [uploading(2), uploading(2), uploading(u32(rng.between(1, 4))), restored]
    steps += [choices[rng.below(choices.size)], :wait(u32(rng.between(1, 4)))]
  }

  cut_off = if rng.chance(0.8) { copy wiped } else { some_nodes(layout, edit rng) }
  addresses = cut_off.map(id => Address.node(id))
  steps.push(if rng.chance(0.8) { :partition(addresses) } else { :set_faults(Faults { loss: 40 }) })
  steps.push(:wait(u32(rng.below(12))))
  for id in layout.indexes().filter(_ => rng.chance(0.3)) {
    steps += [:crash([:node(id)]), :restart([id])]
  }

  steps + [:wait(u32(rng.between(30, 42))), :partition([]), :set_faults(Faults {})]
}

// Revisions 2 and 3 come together, so that the nodes hold all three as they're about to discard
// two.
fn check_reports_before_meddling(seed: u64) {
  var rng = random.new(seed)
  layout = drill_layout(seed)
  var world = Simulation(layout, seed)
  homes = layout.nodes().filter(id => layout.is_home(id))
  replaced: List<Step> = [uploading(2), uploading(3), :wait(40)]
  for step in drill_opening(layout, edit rng) + replaced { world.apply(step) }
  for _ in 0..16 {
    world.apply(:wait(5))
    var fork = copy world
    wiped = rng.sample(homes, rng.between(1, layout.parity + 1))
    if rng.chance(0.2) { fork.apply(:backup(some_nodes(layout, edit rng))) }
    fork.apply(:wipe(wiped))
    fork.apply(
      :restore(if rng.chance(0.8) { layout.nodes() } else { some_nodes(layout, edit rng) })
    )
    expect rows_broken_by_sequel(fork, meddling(layout, wiped, edit rng), edit rng) == []
  }
}

test "a report is true whatever is uploaded or restored afterward" (seed: u64) {
  set_time_limit(120s)
  check_reports_before_meddling(seed)
}

test "that holds where a revision between two others is brought back" {
  check_reports_before_meddling(46404718521)
}
