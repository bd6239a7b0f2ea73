// A cluster and its ground stations, driven one step at a time.
import random
import sha256 { sha256 }
import ./cluster { Cluster }
import ./layout { Layout, NodeId }
import ./messages { Tick }
import ./network { Address, Faults }
import ./node { Repair }
import ./reading { Reading }
import ./settling
import ./station { Finished, Station }
import ./survey { survey_ticks }
import ./upload { Receipt, Upload }
import ./versions { Version }

// A network that loses nearly everything may never let the nodes settle.
pub const max_settle_ticks = 250 * survey_ticks

pub data NewUpload { scene: Text, revision: u32, station: Text, size: u32, stop_after: u32? = none }

pub type Step =
  | upload(NewUpload)
  | read(scene: Text, station: Text)
  | crash(List<Address>)
  | restart(List<NodeId>)
  | wipe(List<NodeId>)
  | backup(List<NodeId>)
  | restore(List<NodeId>)
  | partition(List<Address>)
  | set_faults(Faults)
  | wait(ticks: u32)
  | settle
  | report

// The stations that upload or read in these steps.
pub fn stations_used(steps: [Step]) -> Set<Text> {
  var used = Set<Text>()
  for step in steps {
    if step is :upload(new) { used.add(new.station) }
    if step is :read(_, name) { used.add(name) }
  }

  used
}

pub type Event =
  | uploaded(Receipt)
  | read(station: Text, version: Version)
  | read_failed(station: Text, scene: Text)
  | repaired(node: NodeId, repair: Repair)
  | restored(node: NodeId, fragments: Int)
  | settled
  | did_not_settle

pub type Simulation {
  pub readonly cluster: Cluster,
  pub readonly uploaded: Set<Version> = Set(),  // Every version whose upload was begun.
  pub readonly stand_ins_made: Int = 0,
  stations: Map<Text, Station> = Map(),
  events: List<(Tick, Event)> = [],
}

pub fn Simulation.new(layout: Layout, seed: u64) -> Simulation {
  Simulation { cluster: Cluster(layout, seed) }
}

// An upload or a read only begins here. Time passes in `wait` and `settle`.
pub fn Simulation.apply(edit self, step: Step) {
  match step {
    :upload(new) => @begin_upload(new)
    :read(scene, name) => {
      job = Reading(@cluster.layout, scene, @cluster.now)
      @stations.get_or_insert(name, Station {}).reads.push(job)
    }
    :crash(addresses) => for address in addresses { @crash(address) }
    :restart(ids) => for id in ids { @cluster.restart(id) }
    :wipe(ids) => for id in ids { @cluster.wipe(id) }
    :backup(ids) => for id in ids { @cluster.back_up(id) }
    :restore(ids) => for id in ids {
      count = @cluster.restore(id)
      @events.push((@cluster.now, :restored(id, count)))
    }
    :partition(cut_off) => @cluster.partition(cut_off)
    :set_faults(faults) => @cluster.set_faults(faults)
    :wait(ticks) => @wait(ticks)
    :settle => @settle()
    :report => {}  // The transcript prints it.
  }
}

// Waits for every upload and read to end, as each does by its own deadline.
pub fn Simulation.finish_jobs(edit self) {
  while not @stations.is_empty() { @tick() }
}

// Returns what has happened since the last call.
pub fn Simulation.take_events(edit self) -> List<(Tick, Event)> { replace(edit @events, []) }

// The same upload always has the same bytes, so repeating one resumes it.
pub fn made_up_bytes(scene: Str, revision: u32, station: Str, size: Size) -> List<u8> {
  var rng = random.new(sha256("{scene} {revision} {station} {size}").load_le64(0))
  rng.bytes(size)
}

fn Simulation.begin_upload(edit self, new: NewUpload) {
  bytes = made_up_bytes(new.scene, new.revision, new.station, new.size)
  version = Version.of(new.scene, new.revision, new.station, bytes)
  var job = Upload(@cluster.layout, version, bytes, @cluster.now)
  if new.stop_after is some(count) { job.stop_after(count) }
  @stations.get_or_insert(new.station, Station {}).uploads.push(job)
  @uploaded.add(version)
}

fn Simulation.crash(edit self, address: Address) {
  match address {
    :node(id) => @cluster.crash(id)
    :station(name) => @stations.swap_remove(name)
  }
}

fn Simulation.wait(edit self, ticks: Int) {
  for _ in 0..ticks { @tick() }
}

fn Simulation.settle(edit self) {
  for _ in 0..max_settle_ticks by survey_ticks {
    @wait(survey_ticks)
    if @stations.is_empty() and settling.is_settled(@cluster) {
      @events.push((@cluster.now, :settled))
      return
    }
  }

  @events.push((@cluster.now, :did_not_settle))
}

fn Simulation.tick(edit self) {
  for name, edit busy in @stations {
    output = busy.tick(@cluster.now)
    for job in output.finished { @events.push((@cluster.now, event_for(name, job))) }
    @cluster.send(:station(name), output.calls)
  }

  @stations.retain((_, busy) => not busy.is_idle())

  activity = @cluster.tick()
  for (id, repair) in activity.repairs {
    @events.push((@cluster.now, :repaired(id, repair)))
    if repair is :stood_in(_) { @stand_ins_made += 1 }
  }

  for name, replies in activity.replies {
    edit busy = @stations.get(name) else continue
    busy.receive(replies)
  }
}

fn event_for(name: Str, job: Finished) -> Event {
  match job {
    :upload(receipt) => :uploaded(receipt)
    :read(scene, :unreadable) => :read_failed(name, scene)
    :read(scene, :found(version, bytes)) => {
      if bytes != made_up_bytes(scene, version.revision, version.station, version.size) {
        panic("a read returned bytes that weren't uploaded")
      }

      :read(name, version)
    }
  }
}
