// Watches the real disks at every tick of a storm. The watcher is written from the spec, and uses
// none of the nodes' own ways of counting or comparing.
import ../disks { is_whole, rank }
import ../erasure { Payload }
import ../layout { Layout, NodeId }
import ../messages { Call }
import ../node { Repair }
import ../simulation { Event, NewUpload, Simulation, Step, made_up_bytes }
import ../storm { recovery, scenes }
import ../versions { FragmentId, Version }

// How old a node's evidence can be when it acts.
pub const evidence_ticks = 40

data Held { node: NodeId, id: FragmentId, payload: Payload }

pub type Watcher {
  pub readonly world: Simulation,
  pub readonly layout: Layout,
  payloads: Map<FragmentId, Payload> = Map(),  // What each upload's fragments should be.
  last_at_home: Map<FragmentId, Int> = Map(),
  last_whole: Map<Version, Int> = Map(),  // When all of a version was on its homes at once.
  last_wipe: Int? = none,
  backed_up: List<Held> = [],
  last_restore: Map<(NodeId, FragmentId), Int> = Map(),  // Of a backup that had the fragment.
}

pub fn Watcher.new(layout: Layout, seed: u64) -> Watcher {
  Watcher { world: Simulation(layout, seed), layout }
}

pub fn Watcher.copies(self) -> List<Held> {
  @world.cluster.nodes.flat_map(node => node.disk.by_id.map((id, kept) => Held {
    node: node.id,
    id,
    payload: kept.fragment.payload,
  }))
}

pub fn Watcher.best(self, scene: Str, copies: [Held]) -> Version? {
  recoverable = @world.uploaded.keys().filter(version => {
    indexes = copies.filter(held => held.id.version == version).map(held => held.id.index)
    version.scene == scene and Set.of(indexes).size >= @layout.needed
  })

  recoverable.max_by(rank)
}

// A reason to drop a copy has to have been true lately, and at least `wait` ticks after the copy
// was last restored.
fn Watcher.still_counts(self, last_seen: Int?, held: Held, wait: Int = 1) -> Bool {
  seen = last_seen else return false
  if @last_restore.get((held.node, held.id)) is some(restored) and seen < restored + wait {
    return false
  }

  @world.cluster.now - seen <= evidence_ticks
}

pub fn Watcher.has_just_lost_disk(self) -> Bool {
  @last_wipe is some(wiped) and @world.cluster.now - wiped <= evidence_ticks
}

fn Watcher.may_drop(self, held: Held) -> Bool {
  dropped = held.id.version

  // What a home has as the 40th tick ends, it can answer for in the 41st.
  if held.node != held.id.index and @still_counts(@last_at_home.get(held.id), held, wait: 40) {
    return true
  }

  @world.uploaded.any(newer => {
    newer.scene == dropped.scene
      and rank(newer) > rank(dropped)
      and @still_counts(@last_whole.get(newer), held)
  })
}

fn Watcher.wait(edit self, ticks: Int) {
  var earlier = @copies()
  for _ in 0..ticks {
    @note_arrivals()
    @world.apply(:wait(1))
    later = @copies()
    @note_homes(later)
    if later != earlier { @check_change(earlier, later) }
    earlier = later
  }
}

// A home may store a fragment, answer for it and discard it, all within the next tick.
fn Watcher.note_arrivals(edit self) {
  cluster = @world.cluster
  for item in cluster.network.in_flight {
    :call(sender, Call { to, request: :store(_, fragment) }) = item.message else continue
    arrives = item.due == cluster.now + 1
      and cluster.network.connects(sender, :node(to))
      and not cluster.down.has(to)
    if arrives and to == fragment.id.index { @last_at_home[fragment.id] = item.due }
  }
}

fn Watcher.note_homes(edit self, copies: [Held]) {
  for held in copies {
    if held.node == held.id.index { @last_at_home[held.id] = @world.cluster.now }
  }

  for version in @world.uploaded {
    if is_whole(@world, version) { @last_whole[version] = @world.cluster.now }
  }
}

fn Watcher.check_change(self, earlier: [Held], later: [Held]) {
  for held in earlier {
    expect @world.cluster.nodes[held.node].disk.by_id.has(held.id) or @may_drop(held)
  }

  for held in later { expect @payloads.get(held.id) == held.payload }

  // Only a lost disk can set a scene back.
  if @has_just_lost_disk() { return }
  for scene in scenes {
    was = @best(scene, earlier) else continue
    expect @best(scene, later) is some(best) and rank(best) >= rank(was)
  }
}

// The simulation itself compares each read with the bytes that were uploaded.
pub fn Watcher.run(edit self, steps: [Step]) {
  for step in steps {
    if step is :wipe(_) { @last_wipe = @world.cluster.now }
    if step is :upload(new) { @note_upload(new) }
    match step {
      :wait(ticks) => @wait(ticks)
      :settle => @settle()
      :backup(ids) => @back_up(ids)
      :restore(ids) => @restore(ids)
      else => @world.apply(step)
    }
  }
}

fn Watcher.back_up(edit self, ids: [NodeId]) {
  copies = @copies()
  @backed_up.retain(held => not ids.has(held.node))
  @backed_up += copies.filter(held => ids.has(held.node))
  expect @apply_at_once(:backup(ids)) == []
  expect @copies() == copies
}

fn Watcher.restore(edit self, ids: [NodeId]) {
  var expected = @copies(), events = List<Event>()
  for id in ids {
    lacking = @backed_up.filter(held => held.node == id and not expected.has(held))
    events.push(:restored(id, lacking.size))
    expected += lacking
  }

  expect @apply_at_once(:restore(ids)) == events
  copies = @copies()
  expect copies.size == expected.size and expected.all(held => copies.has(held))
  @note_homes(copies)
  for held in @backed_up {
    if ids.has(held.node) { @last_restore[(held.node, held.id)] = @world.cluster.now }
  }
}

// Expects the step to take no time, send nothing and end no fault. Returns its events.
fn Watcher.apply_at_once(edit self, step: Step) -> List<Event> {
  var earlier = copy @world
  @world.apply(step)
  var later = copy @world
  expect later.cluster.now == earlier.cluster.now and later.cluster.down == earlier.cluster.down
  expect later.cluster.network.cut_off == earlier.cluster.network.cut_off
  expect later.cluster.network.in_flight == earlier.cluster.network.in_flight
  later.take_events()[earlier.take_events().size..].map(((_, event)) => event)
}

fn Watcher.note_upload(edit self, new: NewUpload) {
  bytes = made_up_bytes(new.scene, new.revision, new.station, new.size)
  for fragment in Version.of(new.scene, new.revision, new.station, bytes).split(@layout, bytes) {
    @payloads[fragment.id] = fragment.payload
  }
}

// Settles a copy to learn how long that takes, so that those ticks are watched too.
fn Watcher.settle(edit self) {
  var fork = copy @world
  fork.apply(:settle)
  expect fork.take_events().last() is some((_, :settled))
  @wait(fork.cluster.now - @world.cluster.now)
}

fn Watcher.check_converged(self, scene: Str, events: [Event]) {
  copies = @copies().filter(held => held.id.version.scene == scene)
  expect copies.all(held => held.node == held.id.index)
  if @best(scene, copies) is some(best) {
    expect copies.count(held => held.id.version == best) == @layout.needed + @layout.parity
    expect copies.all(held => rank(held.id.version) >= rank(best))
    expect events.has(:read("awarua", best))
    @check_payloads(best)
  } else {
    expect events.has(:read_failed("awarua", scene))
  }
}

// A read needn't touch every fragment, so this checks that each rebuilt one is right too.
fn Watcher.check_payloads(self, version: Version) {
  payloads = @layout.indexes().map(
    index => @world.cluster.nodes[index].disk.by_id[FragmentId { version, index }].fragment.payload
  )
  padded = payloads[..@layout.needed].flat_map(payload => copy payload.value)
  bytes = padded[..version.size]
  expect version.describes(bytes)
  expect payloads == version.split(@layout, bytes).map(fragment => fragment.payload)
}

// Returns the repairs that the nodes made.
pub fn watch_storm(layout: Layout, seed: u64, steps: [Step]) -> List<Repair> {
  var watcher = Watcher(layout, seed)
  watcher.run(steps)
  ending = recovery(layout)
  at = ending.find(:settle) else panic("a recovery settles")
  watcher.run(ending[..at] + [:wait(200), :settle])
  history = watcher.world.take_events()

  watcher.run(ending[at + 1..])
  watcher.world.finish_jobs()
  events = watcher.world.take_events().map(((_, event)) => event)
  for scene in scenes { watcher.check_converged(scene, events) }
  history.filter_map(((_, event)) => if event is :repaired(_, repair) {
    some(repair)
  } else {
    none
  })
}
