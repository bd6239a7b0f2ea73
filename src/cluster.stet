// Runs the nodes on the simulated network, and lets them be crashed, wiped, backed up and restored.
// The terms that its claims use are in cluster_spec.stet.
part cluster_spec

import ./layout { Layout, NodeId }
import ./messages { Call, Reply, Tick }
import ./network { Address, Faults, Message, Network }
import ./node { Node, Repair }
import ./survey { survey_ticks }
import ./versions { Fragment, FragmentId, Version }

pub type Cluster {
  pub readonly layout: Layout,
  pub readonly nodes: List<Node>,
  pub readonly network: Network,
  pub readonly down: Set<NodeId> = Set(),
  pub readonly now: Tick = 0,

  // Each node's latest backup. It's private, so that no node, read or report can count it.
  backups: Map<NodeId, List<Fragment>> = Map(),

  // The fragments that have really been on their homes' disks. Only `note_disk` adds to it.
  reached_home: ProofOnly<SpecSet<FragmentId>> = proof_only(SpecSet()),

  // For each past tick, the nodes as they were when it ended.
  history: ProofOnly<List<List<Node>>> = proof_only([]),
}
  claim every at, member in @nodes { member.id == at and member.layout == @layout }

  // No message or survey places a fragment at its home unless it has been there.
  claim every message: Message {
    if @network.carries(message) { is_truthful(message, @reached_home) }
  }
  claim every member in @nodes {
    every id: FragmentId {
      if member.has_confirmed(id) { @reached_home.has(id) }
    }
  }

  // Nor does a disk, a message or a survey say that it was there at a time when it wasn't.
  claim @history.size == @now
  claim every method except [tick] { identical(@history, old @history) }
  claim every member in @nodes { has_true_times(member, @history, @now) }
  claim every message: Message {
    if @network.carries(message) { gives_true_times(message, @history, @now) }
  }

  // So whatever crashes, and whatever the network does, no fragment leaves a disk too soon.
  claim every method except [wipe] { @has_kept_what_is_needed(old self) }

  // Nor is a fragment that a report counts on lost, short of a wipe or a newer version.
  claim every method except [wipe, deliver] { @has_kept_secure(old self) }

  // A backup outlasts everything but the next one.
  claim every method except [back_up] { identical(@backups, old @backups) }

// What came of one tick.
pub data Activity {
  replies: Map<Text, List<(NodeId, Reply)>> = Map(),  // By the station that they're for.
  repairs: List<(NodeId, Repair)> = [],
}

pub fn Cluster.new(layout: Layout, seed: u64) -> Cluster {
  Cluster { layout, nodes: layout.nodes().map(id => Node(layout, id)), network: Network(seed) }
}

// Delivers the messages that are due, and then gives each running node its turn.
pub fn Cluster.tick(edit self) -> Activity {
  claim identical(@history, old @history + [old @nodes])

  @history = proof_only(@history + [@nodes])
  @now += 1
  var activity = Activity {}
  arrived = @network.arrivals(@now)
  for message in arrived {
    invariant every holder: NodeId {
      every id: FragmentId {
        if (old self).is_secure(holder, id) and not @is_on(id.index, id) {
          @is_secure(holder, id)
            and (@nodes[holder].delays_release(id)
              or every other in arrived { not @brings_word(other, holder, id) })
        }
      }
    }

    @deliver(message, edit activity)
  }

  for id in @running() { @tick_node(id, edit activity) }

  activity
}

fn Cluster.deliver(edit self, message: Message, edit activity: Activity) {
  proved require is_truthful(message, @reached_home) and gives_true_times(message, @history, @now)
  proved require if message is :call(:node(_), Call { request: :list_holdings(survey, _), .. }) {
    survey < @now
  }

  claim every at, member in old @nodes {
    every id: FragmentId { @nodes[at].delays_release(id) == member.delays_release(id) }
  }

  claim every holder: NodeId {
    every survey: Tick {
      if @is_open(holder, survey) { (old self).is_open(holder, survey) }
    }
  }

  claim every holder: NodeId {
    every id: FragmentId {
      if (old self).is_on(holder, id) { @is_on(holder, id) }
    }
  }

  // Any new word that a fragment is at home is true.
  claim every holder: NodeId {
    every id: FragmentId {
      if @has_word(holder, id) and not @is_on(id.index, id) {
        (old self).has_word(holder, id) or (old self).brings_word(message, holder, id)
      }
    }
  }

  match message {
    :call(sender, call) => {
      if @down.has(call.to) { return }
      reply = @nodes[call.to].answer(call.request, @now) else return
      @reached_home = proof_only(note_disk(@reached_home, @nodes[call.to]))
      @network.send(:reply(call.to, sender, reply), @now)
    }
    :reply(sender, :node(id), reply) => if not @down.has(id) {
      @nodes[id].receive(sender, reply, @now)
    }
    :reply(sender, :station(station), reply) =>
      activity.replies.get_or_insert(station, []).push((sender, reply))
  }
}

fn Cluster.tick_node(edit self, id: NodeId, edit activity: Activity) {
  output = @nodes[id].tick(@now)
  @reached_home = proof_only(note_disk(@reached_home, @nodes[id]))
  for repair in output.repairs { activity.repairs.push((id, repair)) }
  @send(:node(id), output.calls)
}

pub fn Cluster.send(edit self, sender: Address, take calls: List<Call>) {
  proved require sender is :station(_) or every call in calls { call.is_possible_at(@now) }

  for call in take calls { @network.send(:call(sender, call), @now) }
}

pub fn Cluster.set_faults(edit self, faults: Faults) { @network.faults = faults }

pub fn Cluster.partition(edit self, cut_off: [Address]) { @network.cut_off = Set.of(cut_off) }

pub fn Cluster.crash(edit self, id: NodeId) {
  @nodes[id].crash()
  @down.add(id)
}

pub fn Cluster.restart(edit self, id: NodeId) { @down.swap_remove(id) }

pub fn Cluster.wipe(edit self, wiped: NodeId) {
  // It puts in danger only what was on that disk.
  claim every holder: NodeId {
    every id: FragmentId {
      if (old self).is_secure(holder, id) { @is_secure(holder, id) or (old self).is_on(wiped, id) }
    }
  }

  @nodes[wiped].wipe()
}

pub fn Cluster.back_up(edit self, node: NodeId) {
  // The backup has just what's on that node's disk, and nothing else changes.
  claim @backups.get(node) is some(backup)
    and (every fragment in backup { @nodes[node].disk.holds(fragment) })
    and every _, kept in @nodes[node].disk.by_id { backup.has(kept.fragment) }
  claim every other: NodeId {
    other == node or @backups.get(other) == (old @backups).get(other)
  }

  claim identical(self, Cluster { ..old self, backups: @backups })

  @backups[node] = @nodes[node].disk.fragments()
}

// Returns how many fragments were put back.
pub fn Cluster.restore(edit self, node: NodeId) -> Int {
  // A backup goes back to its own node, and to no other.
  claim @backups.get(node) is some(own) and @nodes[node].has_restored((old @nodes)[node], own, @now)
  claim every at, member in old @nodes { at == node or identical(@nodes[at], member) }

  // It interrupts nothing, takes no time, sends nothing and ends no fault.
  claim @nodes[node].carries_on_from((old @nodes)[node])
  claim @now == old @now and identical(@network, old @network) and identical(@down, old @down)

  backup = @backups.get(node) else panic("a node is backed up before it's restored")
  count = @nodes[node].restore(backup, @now)
  @reached_home = proof_only(note_disk(@reached_home, @nodes[node]))
  count
}

pub fn Cluster.running(self) -> List<NodeId> { @layout.nodes().filter(id => not @down.has(id)) }

// The running nodes on one side of the partition.
pub fn Cluster.side(self, is_cut_off: Bool) -> List<NodeId> {
  @running().filter(id => @network.cut_off.has(:node(id)) == is_cut_off)
}
