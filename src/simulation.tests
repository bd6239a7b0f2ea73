import ./disks { count_on, is_whole, rank }
import ./inspection
import ./runs { after_script, after_steps, uploading }
import ./samples { small }

fn after(steps: [Step]) -> Simulation { after_steps(small, 1, steps) }

// Reads the scene, and returns the revision and station of the version that was found.
fn Simulation.read_back(edit self) -> Text? {
  @apply(:read("alps", "desk"))
  @finish_jobs()
  (_, :read(_, version)) =
    try @take_events().last_where(((_, event)) => event is :read(_, _)) else return none
  "{version.revision}/{version.station}"
}

fn Simulation.version_count(self) -> Int {
  inspection.census(@cluster, small.nodes()).versions().size
}

test "of uploads at the same time, one wins and the rest are discarded" {
  var world = after([uploading(2, "awarua"), uploading(2, "troll"), uploading(1, "troll"), :settle])
  expect world.read_back() == "2/troll"
  expect world.version_count() == 1
}

test "an interrupted upload is finished by the nodes if enough of it arrived" {
  var world = after([uploading(1, "troll"), :settle, uploading(2, "troll", 2), :settle])
  expect world.read_back() == "2/troll"
  expect world.version_count() == 1
}

test "an upload that's cut too short leaves the old version readable, and can be resumed" {
  var world = after([uploading(1, "troll"), :settle, uploading(2, "troll", 1), :settle])
  expect world.read_back() == "1/troll"
  expect world.version_count() == 2

  for step in [uploading(2, "troll"), :settle] { world.apply(step) }
  expect world.read_back() == "2/troll"
  expect world.version_count() == 1
}

test "a repeated upload isn't satisfied by late answers to the first one" {
  late = Step.set_faults(Faults { late: 100 })
  var world = after([late, uploading(1, "troll"), :wait(250), :set_faults(Faults {})])
  outage: List<Step> = [:wipe(small.nodes()), :crash([:node(0), :node(1), :node(2)])]
  for step in outage + [uploading(1, "troll")] { world.apply(step) }
  world.finish_jobs()
  version = world.uploaded.keys()[0]
  expect world.take_events().last() is some((_, :uploaded(receipt)))
    and receipt == Receipt { version, at_home: 0, parked: 3 }
}

fn Simulation.indexes_on(self, nodes: [NodeId]) -> List<Int> {
  nodes.flat_map(node => @cluster.nodes[node].disk.by_id.map((id, _) => Int(id.index)))
}

test "an upload counts only fragments that were on a disk while it ran" (seed: u64) {
  var world = Simulation(small, seed), rng = random.new(seed)
  for _ in 0..10 {
    faults = Faults { loss: rng.below(50), duplicates: rng.below(101), late: rng.below(101) }
    wiped = small.nodes().filter(_ => rng.chance(0.7))
    crashed = small.nodes().filter(_ => rng.chance(0.5)).map(id => Address.node(id))
    steps: List<Step> = [
      :set_faults(faults),
      :restart(small.nodes()),
      :wipe(wiped),
      :crash(crashed),
    ]
    for step in steps + [uploading(1, "troll")] { world.apply(step) }

    var at_home = Set<Int>(), parked = Set<Int>()
    while not world.stations.is_empty() {
      at_home.extend(world.indexes_on([0, 1, 2]))
      parked.extend(world.indexes_on([3, 4]))
      world.tick()
    }

    for (_, event) in world.take_events() {
      // A copy may be released in the very tick that it's parked.
      if event is :repaired(_, :released(id)) { parked.add(id.index) }
      :uploaded(receipt) = event else continue
      expect receipt.at_home <= at_home.size
      expect receipt.at_home + receipt.parked <= at_home.union(parked).size
    }
  }
}

test "a station that crashes forgets its upload" {
  var world = after([uploading(1, "troll"), :crash([:station("troll")]), :settle])
  expect world.read_back() is none
}

test "a version can be read from substitutes alone" {
  var world = after([:crash([:node(0), :node(1), :node(2)]), uploading(1, "troll"), :settle])
  expect world.read_back() == "1/troll"
}

test "a read succeeds even if two versions in turn are discarded under it" {
  var world = Simulation(Layout {}, 18)
  opening: List<Step> = [:crash([:node(6)]), uploading(1, "troll"), :settle, :wait(39)]
  race: List<Step> = [
    :read("alps", "desk"),
    uploading(2, "troll"),
    :wait(80),
    uploading(3, "troll"),
  ]
  for step in opening + race { world.apply(step) }
  world.finish_jobs()
  expect world.take_events().any(((_, event)) => event is :read("desk", _))
}

// Uploads and reads begin near the start of a survey, which is where they race with discards.
test "while the homes are up and no message is lost, no upload makes a read fail" (seed: u64) {
  var rng = random.new(seed)
  layout = Layout { needed: rng.between(1, 4), parity: rng.below(3), substitutes: 1 }
  var world = Simulation(layout, seed)
  if rng.chance(0.8) { world.apply(:crash([:node(layout.fragment_count())])) }
  for step in [uploading(1, "troll"), :settle, :wait(survey_ticks - 2)] { world.apply(step) }
  for revision in 2..12 {
    var steps: List<Step> = [
      :read("alps", "desk"),
      uploading(u32(revision), "troll"),
      :wait(1),
      :wait(1),
    ]
    rng.shuffle(edit steps)
    for step in steps + [:wait(survey_ticks - 2)] { world.apply(step) }
  }

  world.finish_jobs()
  expect world.take_events().count(((_, event)) => event is :read(_, _)) == 10
}

// Takes the steps, and expects at each tick that no running node has kept a version for 200 ticks
// after a newer one was whole.
fn check_discards_are_prompt(take world: Simulation, steps: [Step]) {
  var first_whole = Map<Version, Tick>()
  for step in steps + List.filled(300, Step.wait(1)) {
    world.apply(step)
    for newer in world.uploaded {
      if is_whole(world, newer) and not first_whole.has(newer) {
        first_whole[newer] = world.cluster.now
      }

      if first_whole.get(newer) is some(moment) and world.cluster.now == moment + 200 {
        for older in world.uploaded.keys().filter(version => rank(version) < rank(newer)) {
          expect count_on(world, world.cluster.running(), older) == 0
        }
      }
    }
  }

  expect first_whole.any((version, _) => version.revision > 1)
}

// Uploads come at a steady pace, so that one which could upset a survey would upset them all.
test "while the homes are up and no message is lost, a discard takes under 200 ticks" (seed: u64) {
  var rng = random.new(seed)
  layout = Layout {
    needed: rng.between(1, 3),
    parity: rng.below(3),
    substitutes: rng.below(3),
    stand_in_after: each(none, some(40)),
  }

  var world = Simulation(layout, seed)
  absent = layout.nodes().filter(_ => rng.chance(0.5))
  opening: List<Step> = [:crash(absent.map(id => Address.node(id))), uploading(1, "troll"), :settle]
  for step in opening + [:set_faults(Faults { duplicates: rng.below(101) })] { world.apply(step) }
  for id in absent.filter(id => layout.is_home(id) or rng.chance(0.5)) {
    world.wait(rng.below(20))
    world.apply(:restart([id]))
  }

  pace = if rng.chance(0.5) { survey_ticks } else { rng.between(5, 60) }
  is_repeated = rng.chance(0.5)
  sent = u32(rng.between(layout.needed, layout.fragment_count()))
  var steps = List<Step>()
  for at in 0..300 / pace {
    steps.push(uploading(if is_repeated { 2 } else { u32(2 + at) }, "troll", sent))
    steps += List.filled(pace, Step.wait(1))
  }

  check_discards_are_prompt(world, steps)
}

test "settling waits for fragments that are still on their way" {
  late = Step.set_faults(Faults { late: 100 })
  world = after([late, uploading(1, "troll"), :wait(1), :crash([:station("troll")]), :settle])
  expect inspection.census(world.cluster, small.nodes()).newest_fully_stored().has("alps")
}

// Settles, and returns what happens after that.
fn Simulation.sequel_to_settling(edit self) -> List<(Tick, Event)> {
  @apply(:settle)
  expect @take_events().last() is some((_, :settled))
  @wait(5 * survey_ticks)
  @take_events()
}

test "settling waits for a rebuild that an earlier survey called for" {
  var world = Simulation(Layout {}, 1)
  outage: List<Step> = [uploading(1, "troll"), :settle, :wipe([0]), :crash([:node(5)]), :wait(5)]
  for step in outage + [uploading(2, "troll")] { world.apply(step) }
  expect world.sequel_to_settling() == []
}

test "if no message is lost or late, nothing happens once the nodes have settled" (seed: u64) {
  var rng = random.new(seed)
  layout = Layout {
    needed: rng.between(1, 3),
    parity: rng.between(1, 4),
    substitutes: rng.below(3),
  }

  var world = Simulation(layout, seed)
  for revision in 1..10 {
    id = NodeId(rng.below(layout.node_count()))
    faults: List<Step> = [:wipe([id]), :crash([:node(id)]), :restart([id]), :partition([:node(id)])]
    world.apply(faults[rng.below(faults.size)])
    world.wait(rng.below(10))
    world.apply(uploading(u32(revision), "troll", u32(rng.between(1, layout.fragment_count()))))
    expect world.sequel_to_settling() == []
  }
}

test "a read uses restored fragments, even if it began before the restore" {
  lost = "upload alps 1 troll; settle; backup 0; wipe 0 1 2"
  var world = after_script("{lost}; read alps; wait {each(0, 5, 100)}; restore 0; wait 30")
  expect world.take_events().any(((_, event)) => event is :read("desk", _))
}

test "restored fragments of a replaced version are discarded within 200 ticks" {
  nodes = "0 1 2 3 4 5 6"
  replaced = "crash 0 7; upload a 1 s; settle; backup {nodes}; restart 0; upload a 2 s; settle"
  world = after_script("{replaced}; wait {each(0..40)}; restore {nodes}")
  expect count_on(world, world.cluster.running(), world.uploaded.keys()[0]) == 6
  check_discards_are_prompt(world, [:wait(0)])
}

test "a home finishes rebuilding a fragment that's restored meanwhile, and settling waits for it" {
  var world = after_script("upload a 1 s; settle; backup 0; wipe 0; wait 8; restore 0")
  expect world.take_events().last() == (48, :restored(0, 1))
  expect not settling.is_settled(world.cluster)
  world.apply(:settle)
  expect world.take_events() is [(_, :repaired(0, :rebuilt(_))), (_, :settled)]
}

// How a `settle` after these commands ends, how long it takes and the stand-ins made by then.
fn settle_after(commands: Str) -> (Event, Int, Int) {
  var world = after_script(commands)
  began = world.cluster.now
  world.apply(:settle)
  (tick, event) = world.take_events().last() else panic("a settle ends with an event")
  (event, tick - began, world.stand_ins_made)
}

test "settling waits for a stand-in whose home isn't missing yet, for up to 10,000 ticks" {
  outage = "upload a 1 s; wait 40; crash 0"
  expect settle_after("cluster stand-in-after=1000; {outage}") == (:settled, 1040, 1)
  expect settle_after("cluster stand-in-after=20000; {outage}") == (:did_not_settle, 10000, 0)
}

test "settling doesn't wait for a home that will need no stand-in" {
  commands = each(
    "crash 0",
    "upload a 1 s; wait 40; crash 0 1 2",
    "upload a 1 s; wait 40; crash 0 6 7",
    "upload a 1 s; wait 40; partition 6 7",
    "crash 0 1; upload a 1 s; wait 40",
  )
  expect settle_after("cluster stand-in-after=4294967295; {commands}") == (:settled, 40, 0)
}

// Nodes 6 and 7 are parked two fragments each. But homes 0 and 2 go missing first, and node 6 can
// then keep only one of theirs.
test "settling waits for a stand-in that's due only until more homes are missing" {
  shape = "cluster data=2 parity=4 stand-in-after=1000"
  expect settle_after("{shape}; crash 0 2; wait 200; crash 1 3; upload a 1 s; wait 40")
    == (:settled, 800, 1)
}

// Home 1 has the fragment, so the stand-in is then due for a release that no message can bring.
test "settling waits for a stand-in for a home whose messages are all lost" {
  shape = "cluster data=1 parity=1 substitutes=1 stand-in-after=1000"
  expect settle_after("{shape}; crash 0; upload a 1 s; wait 40; network loss=100")
    == (:did_not_settle, 10000, 1)
}

test "if no message is lost or late, no stand-in is made once the nodes have settled" (seed: u64) {
  var rng = random.new(seed)
  delay = rng.between(40, 300)
  layout = Layout {
    needed: rng.between(1, 3),
    parity: rng.between(1, 4),
    substitutes: rng.between(1, 3),
    stand_in_after: delay,
  }

  var world = Simulation(layout, seed)
  for revision in 1..5 {
    for _ in 0..4 {
      id = NodeId(rng.below(layout.node_count()))
      world.apply(match rng.below(8) {
        0 => :wipe([id])
        1 => :restart(layout.nodes().filter(_ => rng.chance(0.7)))
        2 => :partition(layout.nodes().filter(_ => rng.chance(0.3)).map(cut => Address.node(cut)))
        3..=4 => uploading(u32(revision), "troll")
        else => :crash([:node(id)])
      })

      world.wait(rng.below(60))
    }

    var fork = copy world
    expect fork.sequel_to_settling() == []
    fork.wait(delay)
    expect fork.take_events() == []
  }
}

test "settling gives up if no message gets through" {
  var world =
    after([uploading(1, "troll"), :settle, :wipe([0]), :set_faults(Faults { loss: 100 }), :settle])
  expect world.take_events().last() is some((_, :did_not_settle))
}

test "a wide cluster converges even while most messages are lost" {
  var world = Simulation(Layout { needed: 10, parity: 4 }, 1)
  lossy = Step.set_faults(Faults { loss: 60 })
  for step in [uploading(1, "troll"), :settle, lossy, uploading(2, "troll"), :settle] {
    world.apply(step)
  }

  expect world.take_events().last() is some((..=1000, :settled))
}

test "wiped homes are rebuilt even while most messages are lost" {
  var world = Simulation(Layout { needed: 16, parity: 4 }, 1)
  lossy = Step.set_faults(Faults { loss: 60 })
  for step in [uploading(1, "troll"), :settle, lossy, :wipe([0, 1, 2, 3]), :settle] {
    world.apply(step)
  }

  expect world.take_events().last() is some((..=1500, :settled))
}

// Stores this many scenes, and starts a read of each. Returns how many fragments are listed in the
// answers to those reads, all of which may be in memory at once.
fn fragments_listed_to_readers(scene_count: Int, station_count: Int) -> Int {
  var world = Simulation(small, 1), listed = 0
  for at in 0..scene_count {
    world.apply(:upload(NewUpload { scene: "s{at}", revision: 1, station: "troll", size: 9 }))
  }

  world.apply(:settle)
  for at in 0..scene_count { world.apply(:read("s{at}", "desk{at % station_count}")) }
  while not world.stations.is_empty() {
    for item in world.cluster.network.in_flight {
      :reply(_, :station(_), :holdings(_, _, held)) = item.message else continue
      if item.due == world.cluster.now + 1 { listed += held.size }
    }

    world.tick()
  }

  expect world.take_events().count(((_, event)) => event is :read(_, _)) == scene_count
  listed
}

test "reading 200 scenes at once lists only their 600 fragments" {
  expect fragments_listed_to_readers(200, 1) == 600
}

type Few = Int where 1 <= it <= 20

test "what a read is sent doesn't grow with other scenes or readers" (scenes: Few, stations: Few) {
  expect fragments_listed_to_readers(scenes, stations) == scenes * fragments_listed_to_readers(1, 1)
}
