// The rules that every node follows: what to do about what a survey found.
import ./census { Census }
import ./layout { NodeId }
import ./versions { FragmentId, Version }

pub type Chore =
  | discard(id: FragmentId, newer: Version)
  | send_home(id: FragmentId)
  | release(id: FragmentId)  // Drop a parked copy, now that its home has the fragment.
  | rebuild(version: Version)

// Says whether a chore drops nothing that's still needed.
pub spec fn is_safe(chore: Chore, node: NodeId, census: Census) -> Bool {
  match chore {
    :discard(id, newer) => newer.is_newer_than(id.version) and census.is_fully_stored(newer)
    :release(id) => id.index != node and census.holds(id.index, id)
    :send_home(_) | :rebuild(_) => true
  }
}

pub fn plan(node: NodeId, held: [FragmentId], census: Census) -> List<Chore> {
  claim every chore in result { is_safe(chore, node, census) }

  var chores = List<Chore>()
  fully_stored = census.newest_fully_stored()
  for id in held {
    if fully_stored.get(id.version.scene) is some(newer) and newer.is_newer_than(id.version) {
      chores.push(:discard(id, newer))
    } else if id.index != node {
      chores.push(if census.holds(id.index, id) { :release(id) } else { :send_home(id) })
    }
  }

  if not census.layout.is_home(node) { return chores }
  for _, version in census.newest_recoverable() {
    // A parked copy will be sent here, which is cheaper than rebuilding it.
    own = FragmentId { version, index: node }
    if not census.has_copy(own) and not held.has(own) { chores.push(:rebuild(version)) }
  }

  chores
}
