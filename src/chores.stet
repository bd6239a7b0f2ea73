// The rules that every node follows: what to do about what a survey found.
import ./census { Census }
import ./layout { NodeId }
import ./versions { FragmentId, Version }

pub type Chore =
  | discard(id: FragmentId, newer: Version)
  | send_home(id: FragmentId)
  | release(id: FragmentId)  // Drop a parked copy, now that its home has the fragment.
  | rebuild(version: Version)

// Says whether a chore drops nothing that's still needed.
pub spec fn is_safe(chore: Chore, node: NodeId, census: Census) -> Bool {
  match chore {
    :discard(id, newer) => newer.is_newer_than(id.version) and census.is_fully_stored(newer)
    :release(id) => id.index != node and census.holds(id.index, id)
    :send_home(_) | :rebuild(_) => true
  }
}

pub spec fn is_replaced(version: Version, census: Census) -> Bool {
  any newer: Version {
    newer.is_newer_than(version) and census.is_fully_stored(newer)
  }
}

// A fragment that's been replaced is discarded, and one that's parked is sent home or released.
pub spec fn deals_with(chores: [Chore], id: FragmentId, node: NodeId, census: Census) -> Bool {
  if is_replaced(id.version, census) {
    any chore in chores { chore is :discard(dropped, _) and dropped == id }
  } else if id.index == node {
    true
  } else if census.holds(id.index, id) {
    chores.has(:release(id))
  } else {
    chores.has(:send_home(id))
  }
}

// The node is a home, and nobody has its fragment of a scene's newest recoverable version.
pub spec fn must_rebuild(
  version: Version,
  node: NodeId,
  held: [FragmentId],
  census: Census,
) -> Bool {
  if node >= census.layout.needed + census.layout.parity { return false }
  own = FragmentId { version, index: node }
  census.is_newest_recoverable(version) and not census.has_copy(own) and not held.has(own)
}

pub fn plan(node: NodeId, held: [FragmentId], census: Census) -> List<Chore> {
  claim every chore in result { is_safe(chore, node, census) }

  // Whatever is discarded, it's never the best that a scene has.
  claim every chore in result {
    if chore is :discard(id, _) { not census.is_newest_recoverable(id.version) }
  }

  // Nothing that's due is left undone.
  claim every id in held { deals_with(result, id, node, census) }
  claim every version: Version {
    result.has(:rebuild(version)) == must_rebuild(version, node, held, census)
  }

  // And a fragment that's at home isn't sent anywhere.
  claim every chore in result {
    if chore is :send_home(id) {
      held.has(id) and id.index != node and not census.holds(id.index, id)
    }
  }

  var chores = List<Chore>()
  fully_stored = census.newest_fully_stored()
  for at, id in held {
    invariant every done in held[..at] { deals_with(chores, done, node, census) }
    invariant every chore in chores { chore is not :rebuild(_) }

    prove is_replaced(id.version, census)
      == (fully_stored.get(id.version.scene) is some(best) and best.is_newer_than(id.version))
    if fully_stored.get(id.version.scene) is some(newer) and newer.is_newer_than(id.version) {
      chores.push(:discard(id, newer))
    } else if id.index != node {
      chores.push(if census.holds(id.index, id) { :release(id) } else { :send_home(id) })
    }
  }

  if not census.layout.is_home(node) { return chores }
  newest = census.newest_recoverable()
  kept = Set.of(held)
  for _, version in newest {
    invariant every id in held { deals_with(chores, id, node, census) }
    invariant every other: Version {
      chores.has(:rebuild(other))
        == (must_rebuild(other, node, held, census) and not _rest.has(other.scene))
    }

    // A parked copy will be sent here, which is cheaper than rebuilding it.
    own = FragmentId { version, index: node }
    if not census.has_copy(own) and not kept.has(own) { chores.push(:rebuild(version)) }
  }

  chores
}
