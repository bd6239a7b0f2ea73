// Runs the nodes on the simulated network, and lets them be crashed and wiped.
import ./census { Census }
import ./chores
import ./layout { Layout, NodeId }
import ./messages { Call, Reply, Tick }
import ./network { Address, Faults, Message, Network }
import ./node { Node, Repair }

pub type Cluster {
  pub readonly layout: Layout,
  pub readonly nodes: List<Node>,
  pub readonly network: Network,
  pub readonly down: Set<NodeId> = Set(),
  pub readonly now: Tick = 0,
}

pub data Delivery { station: Text, sender: NodeId, reply: Reply }

// What came of one tick.
pub data Activity { deliveries: List<Delivery> = [], repairs: List<(NodeId, Repair)> = [] }

pub fn Cluster.new(layout: Layout, seed: u64) -> Cluster {
  Cluster { layout, nodes: layout.nodes().map(id => Node(layout, id)), network: Network(seed) }
}

pub fn Cluster.set_faults(edit self, faults: Faults) { @network.faults = faults }

pub fn Cluster.partition(edit self, cut_off: [Address]) { @network.cut_off = Set.of(cut_off) }

pub fn Cluster.crash(edit self, id: NodeId) {
  @nodes[id].crash()
  @down.add(id)
}

pub fn Cluster.restart(edit self, id: NodeId) { @down.swap_remove(id) }

pub fn Cluster.wipe(edit self, id: NodeId) { @nodes[id].lose_disk() }

pub fn Cluster.send(edit self, sender: Address, take calls: List<Call>) {
  for call in take calls { @network.send(:call(sender, call), @now) }
}

pub fn Cluster.tick(edit self) -> Activity {
  @now += 1
  var activity = Activity {}
  arrived = @network.arrivals(@now)
  for message in arrived { @deliver(message, edit activity) }
  for id in @running() { @tick_node(id, edit activity) }
  activity
}

fn Cluster.tick_node(edit self, id: NodeId, edit activity: Activity) {
  output = @nodes[id].tick(@now)
  for repair in output.repairs { activity.repairs.push((id, repair)) }
  @send(:node(id), output.calls)
}

fn Cluster.deliver(edit self, message: Message, edit activity: Activity) {
  match message {
    :call(sender, call) => {
      if @down.has(call.to) { return }
      reply = @nodes[call.to].answer(call.request) else return
      @network.send(:reply(call.to, sender, reply), @now)
    }
    :reply(sender, :node(id), reply) => if not @down.has(id) { @nodes[id].receive(sender, reply) }
    :reply(sender, :station(station), reply) =>
      activity.deliveries.push(Delivery { station, sender, reply })
  }
}

pub fn Cluster.running(self) -> List<NodeId> { @layout.nodes().filter(id => not @down.has(id)) }

// The running nodes on one side of the partition.
pub fn Cluster.side(self, is_cut_off: Bool) -> List<NodeId> {
  @running().filter(id => @network.cut_off.has(:node(id)) == is_cut_off)
}

// What's really on these nodes' disks. This is for reports, and no node or station can see it.
pub fn Cluster.census(self, ids: [NodeId]) -> Census {
  var found = Census(@layout)
  for id in ids { found.add(id, @nodes[id].disk.keys()) }
  found
}

// Says whether the running nodes have done all that they can, on each side of any partition.
pub fn Cluster.is_settled(self) -> Bool {
  if @network.in_flight.any(item => @brings_new_fragment(item.message)) { return false }

  [true, false].all(is_cut_off => {
    side = @side(is_cut_off)
    found = @census(side)
    left = side.flat_map(id => chores.plan(id, @nodes[id].disk.keys(), found))
    left.all(chore => chore is :send_home(parked) and not side.has(parked.index))
  })
}

fn Cluster.brings_new_fragment(self, message: Message) -> Bool {
  message is :call(sender, Call { to, request: :store(fragment) })
    and @network.connects(sender, :node(to))
    and not @down.has(to)
    and not @nodes[to].disk.has(fragment.id)
}
