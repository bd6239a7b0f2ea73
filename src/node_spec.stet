// The terms that Node's claims use. None of this runs.
part of node

// The fragment's home has told the current survey that it holds the fragment.
pub spec fn Node.has_confirmed(self, id: FragmentId) -> Bool {
  @survey is some(current) and current.census.holds(id.index, id)
}

// It has also said that it held the fragment when that survey began.
pub spec fn Node.has_confirmed_from_start(self, id: FragmentId) -> Bool {
  @survey is some(current) and current.census.began_at_home(id)
}

pub spec fn Node.survey_start(self) -> Tick { @survey?.started else 0 }

pub spec fn Node.has_confirmed_all(self, version: Version) -> Bool {
  every index in 0..@layout.needed + @layout.parity {
    @has_confirmed_from_start(FragmentId { version, index })
  }
}

// Another node answers a survey a tick after it began at the soonest. So a restored copy is
// released only on an answer that was given more than 40 ticks after the restore.
pub spec fn Node.may_drop(self, id: FragmentId) -> Bool {
  if @restores.last.get(id) is some(restored) {
    (@has_reason_to_discard(id) and restored < @survey_start())
      or (@has_reason_to_release(id) and restored + 40 <= @survey_start())
  } else {
    @has_reason_to_drop(id)
  }
}

// The survey that's under way began too soon after the copy's last restore to release it.
pub spec fn Node.delays_release(self, id: FragmentId) -> Bool {
  @survey is some(current)
    and @restores.last.get(id) is some(restored)
    and current.started < restored + 40
}

spec fn Node.has_reason_to_drop(self, id: FragmentId) -> Bool {
  @has_reason_to_release(id) or @has_reason_to_discard(id)
}

spec fn Node.has_reason_to_release(self, id: FragmentId) -> Bool {
  id.index != @id and @has_confirmed(id)
}

spec fn Node.has_reason_to_discard(self, id: FragmentId) -> Bool {
  any newer: Version {
    newer.is_newer_than(id.version) and @has_confirmed_all(newer)
  }
}

// The node has dropped all that it may, and is sending home each parked copy that it has no reason
// to drop.
spec fn Node.has_tidied(self, earlier: Node, calls: [Call]) -> Bool {
  every id, kept in @disk.by_id {
    not earlier.may_drop(id)
      and (id.index == @id or earlier.has_reason_to_drop(id) or sends_home(calls, kept.fragment))
  }
}

// It's rebuilding what it lacks of each scene's newest recoverable version, and of no other.
spec fn Node.rebuilds_newest(self, census: Census) -> Bool {
  every version: Version {
    if @rebuilds.under_way.has(version) {
      census.is_newest_recoverable(version)
    } else {
      not chores.must_rebuild(version, @id, @disk.by_id.keys(), census)
    }
  }
}

spec fn sends_home(calls: [Call], fragment: Fragment) -> Bool {
  any call in calls {
    call.to == fragment.id.index and call.request is :store(_, sent) and sent == fragment
  }
}

spec fn Node.can_rebuild(self, fragment: Fragment) -> Bool {
  (fragment.id.index == @id or @layout.can_stand_in(@id))
    and @rebuilds.under_way.get(fragment.id.version) is some(rebuild)
    and rebuild.retrieval.assembly.rebuild(fragment.id.index) == fragment
}

// The disk has each of these fragments that's the node's own, or whose home is still missing.
spec fn Node.has_made(self, version: Version, indexes: [Index], now: Tick) -> Bool {
  every index in indexes {
    if index == @id or @silences.is_missing(@layout, index, now) {
      @disk.by_id.has(FragmentId { version, index })
    }
  }
}

// Each stand-in that's been written is for a home that was first asked in vain a whole delay ago.
spec fn Node.has_waited_for_homes(self, earlier: Node, now: Tick) -> Bool {
  every id, kept in @disk.by_id {
    earlier.disk.by_id.get(id) == kept
      or id.index == @id
      or (not earlier.disk.by_id.has(id)
        and @layout.stand_in_after is some(delay)
        and earlier.silences.since.get(id.index) is some(asked)
        and asked + delay <= now)
  }
}

// No count of a home's silence is backdated.
spec fn Node.has_true_silences(self, earlier: Node, now: Tick) -> Bool {
  every home, asked in @silences.since {
    earlier.silences.since.get(home) == asked or (asked == now and @survey_start() == now)
  }
}

// What was already on the disk has kept its age, and anything else dates from now.
spec fn Node.has_true_ages(self, earlier: Node, now: Tick) -> Bool {
  every id, kept in @disk.by_id { kept.since == (earlier.disk.by_id.get(id)?.since else now) }
}

spec fn Node.remembers_nothing(self) -> Bool {
  @survey is none
    and @rebuilds.under_way.is_empty()
    and @rebuilds.stalled.is_empty()
    and @silences.since.is_empty()
}

// What was there is untouched, nothing in the backup is lacking, and nothing else has been added.
// All of the backup, and only that, counts as restored now.
pub spec fn Node.has_restored(self, earlier: Node, backup: [Fragment], now: Tick) -> Bool {
  (every id, kept in earlier.disk.by_id { @disk.by_id.get(id) == kept })
    and (every fragment in backup {
      @disk.by_id.has(fragment.id) and @restores.last.get(fragment.id) == now
    })
    and (every id, kept in @disk.by_id { earlier.disk.by_id.has(id) or backup.has(kept.fragment) })
    and every id: FragmentId {
      @restores.last.get(id) == earlier.restores.last.get(id)
        or any fragment in backup { fragment.id == id }
    }
}

// Only the disk and the times of restores have changed, so the node goes on with what it was doing.
pub spec fn Node.carries_on_from(self, earlier: Node) -> Bool {
  identical(self, Node { ..earlier, disk: @disk, restores: @restores })
}

pub spec fn Output.is_possible_at(self, now: Tick) -> Bool {
  every call in @calls { call.is_possible_at(now) }
}
