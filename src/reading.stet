// A ground station's read of one scene. It surveys the nodes, and fetches the newest version that
// it finds enough of. If that stalls, perhaps because the version has just been replaced, it starts
// again and keeps nothing that it had fetched.
import ./layout { Layout, NodeId }
import ./messages { Call, Reply, Tick }
import ./retrieval { Retrieval }
import ./survey { Survey, survey_ticks }
import ./versions { Version }

const read_ticks = 5 * survey_ticks

type Stage = surveying(Survey) | fetching(retrieval: Retrieval, until: Tick)

pub type Reading { pub readonly scene: Text, layout: Layout, stage: Stage, deadline: Tick }

pub type Outcome = found(version: Version, bytes: List<u8>) | unreadable

pub fn Reading.new(layout: Layout, scene: Str, now: Tick) -> Reading {
  Reading { scene, layout, stage: :surveying(Survey(layout, now)), deadline: now + read_ticks }
}

pub fn Reading.receive(edit self, sender: NodeId, reply: Reply) {
  match reply {
    :holdings(started, held) => if edit @stage is :surveying(asking) {
      asking.record(sender, started, held.filter(id => id.version.scene == @scene))
    }
    :fetched(fragment) => if edit @stage is :fetching(fetching, _) {
      fetching.assembly.add(fragment)
    }
    :stored(_) => {}
  }
}

// Returns none while the read is still going on.
pub fn Reading.outcome(self, now: Tick) -> Outcome? {
  claim if result is some(:found(version, bytes)) { version.describes(bytes) }

  if @stage is :fetching(fetching, _) and fetching.assembly.bytes() is some(bytes) {
    return :found(fetching.assembly.version, bytes)
  }

  if now >= @deadline { :unreadable } else { none }
}

pub fn Reading.tick(edit self, now: Tick) -> List<Call> {
  if @next_stage(now) is some(next) { @stage = next }
  match @stage {
    :surveying(asking) => asking.calls(now)
    :fetching(fetching, _) => fetching.calls(now)
  }
}

fn Reading.next_stage(self, now: Tick) -> Stage? {
  match @stage {
    :surveying(asking) => {
      if not asking.is_over(now) { return none }
      if asking.census.newest_recoverable().get(@scene) is some(version) {
        return :fetching(Retrieval(asking.census, version, now), now + survey_ticks)
      }
    }
    :fetching(_, until) => if now < until { return none }
  }

  :surveying(Survey(@layout, now))
}
