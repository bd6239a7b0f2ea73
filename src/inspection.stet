// Looks at the whole cluster at once, for a report or for `settle`. No node or station can do that.
import ./census { Census }
import ./cluster { Cluster }
import ./layout { NodeId }
import ./versions { FragmentId }

pub spec fn is_census(found: Census, cluster: Cluster, ids: [NodeId]) -> Bool {
  every holder: NodeId {
    every id: FragmentId {
      found.holds(holder, id) == (ids.has(holder) and cluster.is_on(holder, id))
    }
  }
}

// What's really on these nodes' disks.
pub fn census(cluster: Cluster, ids: [NodeId]) -> Census {
  claim result.layout == cluster.layout
  claim is_census(result, cluster, ids)

  var found = Census(cluster.layout)
  for id in ids { found.add(id, cluster.nodes[id].disk.ids()) }
  found
}

pub spec fn are_confirmations(told: Census, cluster: Cluster) -> Bool {
  every holder: NodeId {
    every id: FragmentId { told.holds(holder, id) == cluster.has_word(holder, id) }
  }
}

// For each node, the fragments that their homes have confirmed to its survey, even in an answer
// that's still on its way.
pub fn confirmations(cluster: Cluster) -> Census {
  claim are_confirmations(result, cluster)

  var told = Census(cluster.layout)
  for at, member in cluster.nodes {
    invariant every holder: NodeId {
      every id: FragmentId {
        told.holds(holder, id) == (holder < at and cluster.nodes[holder].has_confirmed(id))
      }
    }

    told.add(member.id, member.confirmed())
  }

  spec heard = told
  for at, item in cluster.network.in_flight {
    invariant every holder: NodeId {
      every id: FragmentId {
        told.holds(holder, id)
          == (heard.holds(holder, id) or any i in 0..at {
            cluster.brings_word(cluster.network.in_flight[i].message, holder, id)
          })
      }
    }

    :reply(home, :node(to), :holdings(survey, _, held)) = item.message else continue
    if cluster.nodes[to].has_closed(survey, cluster.now) { continue }
    told.add_answer(to, held.filter(holding => holding.id.index == home))
  }

  told
}
