// Runs a script, and tells what happens in it.
import ./node { Repair }
import ./report { report }
import ./script { Script, line_of }
import ./simulation { Event, Simulation, max_settle_ticks }

// A run always ends with a report. If it's quiet, it prints only the reports, and any warning that
// `settle` gave up, without which the next report would pass for a settled one.
pub fn run(script: Script, is_quiet: Bool, print: fn(Str)) {
  var world = Simulation(script.layout, script.seed)
  if not is_quiet { print("> {script.cluster_line()}") }
  for step in script.steps {
    if not is_quiet { print("> {line_of(step)}") }
    world.apply(step)
    print_events(edit world, is_quiet, print)
    if step is :report { print("{report(world)}\n") }
  }

  world.finish_jobs()
  print_events(edit world, is_quiet, print)
  print(report(world))
}

fn print_events(edit world: Simulation, is_quiet: Bool, print: fn(Str)) {
  for (tick, event) in world.take_events() {
    if is_quiet and event is not :did_not_settle { continue }
    time = "{tick}".pad_start(7)
    print("{time}  {describe(event, world.cluster.layout.fragment_count())}")
  }
}

fn describe(event: Event, fragment_count: Int) -> Text {
  match event {
    :uploaded(receipt) => {
      counts = "{receipt.at_home + receipt.parked} of {fragment_count} acknowledged"
      "upload of {receipt.version} ended: {counts}, {receipt.parked} parked"
    }
    :read(station, version) => {
      size = version.size.with_noun("byte", "bytes")
      "{station} read {version}: {size}, exactly as uploaded"
    }
    :read_failed(station, scene) => "{station} couldn't read any version of {scene}"
    :repaired(id, repair) => "node {id} {describe_repair(repair)}"
    :restored(id, 1) => "node {id} restored 1 fragment"
    :restored(id, count) => "node {id} restored {count} fragments"
    :settled => "settled"
    :did_not_settle => "still not settled after {max_settle_ticks} ticks"
  }
}

fn describe_repair(repair: Repair) -> Text {
  match repair {
    :discarded(id, newer) =>
      "discarded fragment {id.index} of {id.version}, as {newer} is fully stored"
    :released(id) => "released fragment {id.index} of {id.version}, which is now at home"
    :rebuilt(id) => "rebuilt fragment {id.index} of {id.version}"
    :stood_in(id) => "made a stand-in for fragment {id.index} of {id.version}"
  }
}
