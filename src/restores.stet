// What a restore protects. For a while after one, a node keeps the fragments of that backup,
// whatever its surveys find, and leaves them to a later survey.
import ./chores { Chore }
import ./messages { Tick }
import ./survey { survey_ticks }
import ./versions { FragmentId }

// When the node was last restored from a backup that has each fragment.
pub type Restores { pub readonly last: Map<FragmentId, Tick> = Map() }

pub fn Restores.new() -> Restores { Restores {} }

pub fn Restores.note(edit self, id: FragmentId, now: Tick) { @last[id] = now }

// Says whether a survey that began at `started` has to leave the chore undone.
pub fn Restores.blocks(self, chore: Chore, started: Tick) -> Bool {
  match chore {
    :discard(id, _) => @blocks_discard(id, started)
    :release(id) => @blocks_release(id, started)
    :send_home(_) | :rebuild(_) => false
  }
}

// A survey that was under way at the restore may have answers from before it. A restore comes after
// its tick's work, and so after the start of a survey in the same tick. `started` is none if
// there's no survey to block.
pub fn Restores.blocks_discard(self, id: FragmentId, started: Tick?) -> Bool {
  started is some(began) and @last.get(id) is some(restored) and began <= restored
}

// A release waits longer. For as long as a survey lasts after a restore, a home may answer for a
// fragment, and then discard it on answers from before the restore.
pub fn Restores.blocks_release(self, id: FragmentId, started: Tick?) -> Bool {
  started is some(began) and @last.get(id) is some(restored) and began - restored < survey_ticks
}
