// Forecasts whether the nodes have anything left to do, so that `settle` knows when to stop.
import ./chores
import ./cluster { Cluster }
import ./inspection
import ./layout { NodeId }
import ./messages { Call, retry_ticks }
import ./network { Message }
import ./stand_ins
import ./survey { survey_ticks }

// Says whether the running nodes have done all that they can, on each side of any partition.
pub fn is_settled(cluster: Cluster) -> Bool {
  if cluster.network.in_flight.any(item => brings_new_fragment(cluster, item.message)) {
    return false
  }

  has_no_chores(cluster) and not has_stand_ins_to_come(cluster) and not is_about_to_repair(cluster)
}

// A node may be acting on answers from before the last change, which the disks don't show. So this
// runs a copy for long enough to end a survey, and then a rebuild.
fn is_about_to_repair(cluster: Cluster) -> Bool {
  if cluster.nodes.all(member => member.is_idle()) { return false }

  var ahead = copy cluster
  for _ in 0..survey_ticks + retry_ticks {
    if not ahead.tick().repairs.is_empty() { return true }
  }

  false
}

fn has_no_chores(cluster: Cluster) -> Bool {
  [true, false].all(is_cut_off => {
    side = cluster.side(is_cut_off)
    found = inspection.census(cluster, side)
    left = side.flat_map(id => chores.plan(id, cluster.nodes[id].disk.ids(), found))
    left.all(chore => chore is :send_home(parked) and not side.has(parked.index))
  })
}

fn has_stand_ins_to_come(cluster: Cluster) -> Bool {
  if cluster.layout.stand_in_after is none { return false }

  // While every message is lost, each node is on a side of its own.
  if cluster.network.faults.loss == 100 {
    return cluster.running().any(id => will_stand_in(cluster, [id]))
  }

  [true, false].any(is_cut_off => will_stand_in(cluster, cluster.side(is_cut_off)))
}

// Shares grow as more homes go missing, so a stand-in may be due for the first few, though none
// would be for all of them.
fn will_stand_in(cluster: Cluster, side: [NodeId]) -> Bool {
  substitutes = side.filter(id => not cluster.layout.is_home(id))
  silent = cluster.layout.indexes().filter(home => not side.has(home))
  found = inspection.census(cluster, side)
  substitutes.any(id => {
    held = cluster.nodes[id].disk.ids()
    cluster.nodes[id].silences.missing_in_turn(cluster.layout, silent, cluster.now)
      .any(missing => not stand_ins.due(id, held, found, missing, substitutes).is_empty())
  })
}

fn brings_new_fragment(cluster: Cluster, message: Message) -> Bool {
  message is :call(sender, Call { to, request: :store(_, fragment) })
    and cluster.network.connects(sender, :node(to))
    and not cluster.down.has(to)
    and not cluster.nodes[to].disk.has(fragment.id)
}
