// Makes up a run of competing uploads, reads and faults.
import random
import ./layout { Layout, NodeId }
import ./network { Address, Faults }
import ./simulation { NewUpload, Step, stations_used }

pub const scenes: List<Text> = ["alps", "nile"]
const stations: List<Text> = ["awarua", "kiruna", "troll"]
const addresses_of_stations: List<Address> = stations.map(name => Address.station(name))

type Storm { layout: Layout, rng: random.Rng, down: List<NodeId> = [], revision: u32 = 1 }

// Each incident is a step and perhaps a wait. The same seed always gives the same steps.
pub fn incidents(layout: Layout, seed: u64, count: u32) -> List<Step> {
  var storm = Storm { layout, rng: random.stream(seed, 1) }, steps = List<Step>()
  for _ in 0..count {
    steps.push(storm.incident())
    if storm.rng.chance(0.7) { steps.push(:wait(u32(storm.rng.between(1, 60)))) }
  }

  used = stations_used(steps).union(stations_used(recovery(layout)))
  steps.filter_map(step => without_unused_stations(step, used))
}

// A short storm may never use a station, and its script then mustn't name that one in a fault.
fn without_unused_stations(step: Step, used: Set<Text>) -> Step? {
  :crash(named) | :partition(named) = step else return step
  known = named.filter(address => if address is :station(name) { used.has(name) } else { true })
  if step is :partition(_) { return :partition(known) }
  if known.is_empty() { none } else { :crash(known) }
}

// Ends every fault, lets the nodes converge, and reads each scene.
pub fn recovery(layout: Layout) -> List<Step> {
  calm: List<Step> = [:set_faults(Faults {}), :partition([]), :restart(layout.nodes()), :settle]
  calm + scenes.map(scene => Step.read(scene, stations[0]))
}

fn Storm.incident(edit self) -> Step {
  match @rng.below(20) {
    0..=4 => @upload()
    5..=7 => :read(@pick(scenes), @pick(stations))
    8..=10 => @crash_node()
    11..=13 => if @down.is_empty() { @upload() } else { :restart(replace(edit @down, [])) }
    14 => :crash([@pick(addresses_of_stations)])
    15 => :wipe([@pick(@layout.nodes())])
    16..=17 => @partition()
    else =>
      :set_faults(Faults { loss: @rng.below(50), duplicates: @rng.below(20), late: @rng.below(20) })
  }
}

// Revision numbers overlap, so that uploads tie and arrive out of order. Most sizes are equal, so
// that fragments of different versions would fit together.
fn Storm.upload(edit self) -> Step {
  if @rng.chance(0.5) { @revision += 1 }
  :upload(NewUpload {
    scene: @pick(scenes),
    revision: @revision + u32(@rng.below(2)),
    station: @pick(stations),
    size: if @rng.chance(0.8) { 1000 } else { u32(@rng.below(10)) },
    stop_after: if @rng.chance(0.4) { u32(@rng.below(@layout.fragment_count())) } else { none },
  })
}

fn Storm.crash_node(edit self) -> Step {
  id = @pick(@layout.nodes())
  @down.push_unique(id)
  :crash([:node(id)])
}

fn Storm.partition(edit self) -> Step {
  if @rng.chance(0.5) { return :partition([]) }
  everyone = @layout.nodes().map(id => Address.node(id)) + addresses_of_stations
  count = @rng.between(1, everyone.size / 2)
  :partition(@rng.sample(everyone, count))
}

fn Storm.pick<T: Copy>(edit self, choices: [T]) -> T { choices[@rng.below(choices.size)] }
