// The terms that Cluster's claims use. None of this runs.
part of cluster

spec fn is_truthful(message: Message, reached_home: SpecSet<FragmentId>) -> Bool {
  if message is :reply(sender, _, reply) {
    every id: FragmentId {
      if id.index == sender and reply.lists(id) { reached_home.has(id) }
    }
  } else {
    true
  }
}

spec fn has_true_times(member: Node, history: [List<Node>], now: Tick) -> Bool {
  has_true_disk = every id, kept in member.disk.by_id {
    every moment in kept.since..now { id.index != member.id or was_at_home(history, moment, id) }
  }

  has_true_disk and member.survey_start() <= now and every id: FragmentId {
    if member.has_confirmed_from_start(id) { was_at_home(history, member.survey_start() - 1, id) }
  }
}

spec fn gives_true_times(message: Message, history: [List<Node>], now: Tick) -> Bool {
  match message {
    :call(:node(_), call) => call.is_possible_at(now)
    :reply(sender, :node(_), :holdings(survey, _, held)) => survey < now and every id: FragmentId {
      if id.index == sender and messages.vouches_for(held, id) and now - survey <= survey_ticks {
        was_at_home(history, survey - 1, id)
      }
    }
    else => true
  }
}

spec fn Cluster.has_kept_what_is_needed(self, earlier: Cluster) -> Bool {
  @layout == earlier.layout
    and @nodes.size == earlier.nodes.size
    and @reached_home.has_all(earlier.reached_home)
    and every at, member in earlier.nodes {
      every id, _ in member.disk.by_id { @nodes[at].disk.by_id.has(id) or @can_spare(at, id) }
    }
}

// The copy was parked and its home has had the fragment, or a newer version has been whole.
spec fn Cluster.can_spare(self, holder: Int, id: FragmentId) -> Bool {
  (holder != id.index and @reached_home.has(id)) or @has_replaced(id.version)
}

spec fn Cluster.has_replaced(self, version: Version) -> Bool {
  any newer: Version { newer.is_newer_than(version) and @has_been_whole(newer) }
}

// At one moment, every fragment of the version was on its own home's disk.
spec fn Cluster.has_been_whole(self, version: Version) -> Bool {
  any moment: Int {
    every index in 0..@layout.needed + @layout.parity {
      was_at_home(@history, moment, FragmentId { version, index })
    }
  }
}

spec fn was_at_home(history: [List<Node>], moment: Int, id: FragmentId) -> Bool {
  history.get(moment) is some(nodes)
    and nodes.get(id.index) is some(home)
    and home.disk.by_id.has(id)
}

spec fn Cluster.has_kept_secure(self, earlier: Cluster) -> Bool {
  every holder: NodeId {
    every id: FragmentId {
      if earlier.is_secure(holder, id) { @is_secure(holder, id) or @has_replaced(id.version) }
    }
  }
}

// The fragment is on its home's disk, or else this holder has it, and will act on no word that it's
// at home.
pub spec fn Cluster.is_secure(self, holder: NodeId, id: FragmentId) -> Bool {
  @is_on(id.index, id) or (@is_on(holder, id) and not @may_release(holder, id))
}

pub spec fn Cluster.may_release(self, holder: NodeId, id: FragmentId) -> Bool {
  holder < @nodes.size and @has_word(holder, id) and not @nodes[holder].delays_release(id)
}

pub spec fn Cluster.is_on(self, holder: NodeId, id: FragmentId) -> Bool {
  holder < @nodes.size and @nodes[holder].disk.by_id.has(id)
}

pub spec fn Cluster.has_word(self, holder: NodeId, id: FragmentId) -> Bool {
  (holder < @nodes.size and @nodes[holder].has_confirmed(id)) or any message: Message {
    @network.carries(message) and @brings_word(message, holder, id)
  }
}

pub spec fn Cluster.brings_word(self, message: Message, holder: NodeId, id: FragmentId) -> Bool {
  message is :reply(sender, :node(to), :holdings(survey, _, held))
    and sender == id.index
    and to == holder
    and messages.includes(held, id)
    and @is_open(holder, survey)
}

spec fn Cluster.is_open(self, holder: NodeId, survey: Tick) -> Bool {
  holder < @nodes.size and not @nodes[holder].has_closed(survey, @now)
}

spec fn note_disk(reached_home: SpecSet<FragmentId>, member: Node) -> SpecSet<FragmentId> {
  claim every id: FragmentId {
    result.has(id)
      == (reached_home.has(id) or (id.index == member.id and member.disk.by_id.has(id)))
  }

  reached_home.union(SpecSet.of(member.disk.by_id.keys()).filter(id => id.index == member.id))
}
