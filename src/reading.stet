// A ground station's read of one scene. It surveys the nodes, and fetches the newest version that
// it finds enough of. If that stalls, perhaps because the version has just been replaced, it
// surveys again.
import ./layout { Layout, NodeId }
import ./messages { Call, Reply, Subject, Tick }
import ./retrieval { Retrieval, Stalled }
import ./survey { Survey, survey_ticks }
import ./versions { Version }

const read_ticks = 5 * survey_ticks

type Stage = surveying(Survey) | fetching(retrieval: Retrieval, until: Tick)

pub type Reading {
  pub readonly scene: Text,
  layout: Layout,
  stage: Stage,
  deadline: Tick,
  stalled: Stalled = Stalled(),
}
  claim if @stage.chosen() is some(version) { version.scene == @scene }
  claim if @stage is :surveying(asking) { asking.scene == @scene }
  claim every method { @scene == old @scene }

// The version that's being fetched.
spec fn Stage.chosen(self) -> Version? {
  if self is :fetching(fetching, _) { fetching.assembly.version } else { none }
}

pub type Outcome = found(version: Version, bytes: List<u8>) | unreadable

pub fn Reading.new(layout: Layout, scene: Str, now: Tick) -> Reading {
  claim result.scene == scene

  Reading {
    scene,
    layout,
    stage: :surveying(Survey(layout, now, scene)),
    deadline: now + read_ticks,
  }
}

pub fn Reading.subject(self) -> Subject {
  match @stage {
    :surveying(asking) => :survey(asking.started, asking.scene)
    :fetching(fetching, _) => :fragments(fetching.assembly.version)
  }
}

pub fn Reading.receive(edit self, sender: NodeId, reply: Reply) {
  claim @stage.chosen() == (old @stage).chosen()

  // The survey counts every fragment of the scene that a node says it holds.
  claim if old @stage is :surveying(asked)
      and reply is :holdings(started, scene, held)
      and asked.awaits(sender, started, scene) {
    @stage is :surveying(asking) and every holding in held {
      if holding.id.version.scene == @scene { asking.census.holds(sender, holding.id) }
    }
  }

  match reply {
    :holdings(started, scene, held) => if edit @stage is :surveying(asking) {
      asking.record(sender, started, scene, held)
    }
    :fetched(fragment) => if edit @stage is :fetching(fetching, _) {
      fetching.assembly.add(fragment)
    }
    :stored(_, _) => {}
  }
}

// Returns none while the read is still going on.
pub fn Reading.outcome(self, now: Tick) -> Outcome? {
  claim if result is some(:found(version, bytes)) {
    version.describes(bytes) and version.scene == @scene and @stage.chosen() == version
  }

  claim if @stage is :fetching(fetching, _) and fetching.assembly.is_complete() {
    result is some(:found(_, _))
  }

  if @stage is :fetching(fetching, _) and fetching.assembly.bytes() is some(bytes) {
    return :found(fetching.assembly.version, bytes)
  }

  if now >= @deadline { :unreadable } else { none }
}

pub fn Reading.tick(edit self, now: Tick) -> List<Call> {
  // As a survey ends, the read picks the newest version that it found enough of, if there is one.
  claim if old @stage is :surveying(asking) and asking.is_over(now) {
    if @stage.chosen() is some(version) {
      asking.census.is_newest_recoverable(version)
    } else {
      every version: Version {
        if version.scene == @scene { not asking.census.has_enough(version) }
      }
    }
  } else {
    @stage.chosen() is none or @stage.chosen() == (old @stage).chosen()
  }

  if @next_stage(now) is some(next) {
    if @stage is :fetching(fetching, _) { @stalled.keep(fetching) }

    // The versions that stalled may have been discarded for this one, so it gets a read's full
    // time.
    if next is :fetching(newer, _) and @stalled.is_overtaken_by(newer.assembly.version) {
      @deadline = now + read_ticks
    }

    @stage = next
  }

  match @stage {
    :surveying(asking) => asking.calls(now)
    :fetching(fetching, _) => fetching.calls(now)
  }
}

fn Reading.next_stage(self, now: Tick) -> Stage? {
  match @stage {
    :surveying(asking) => {
      if not asking.is_over(now) { return none }
      if asking.census.newest_recoverable().get(@scene) is some(version) {
        return :fetching(Retrieval(asking.census, version, @stalled, now), now + survey_ticks)
      }
    }
    :fetching(_, until) => if now < until { return none }
  }

  :surveying(Survey(@layout, now, @scene))
}
