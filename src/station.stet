// A ground station, with the uploads and reads that it has under way.
import ./layout { NodeId }
import ./messages { Call, Reply, Tick }
import ./reading { Outcome, Reading }
import ./upload { Receipt, Upload }

pub data Station { uploads: List<Upload> = [], reads: List<Reading> = [] }

pub type Finished = upload(Receipt) | read(scene: Text, outcome: Outcome)
pub data Output { calls: List<Call> = [], finished: List<Finished> = [] }

pub fn Station.is_idle(self) -> Bool { @uploads.is_empty() and @reads.is_empty() }

// Takes a tick's replies together, so that each job needs to look only at those about its scene.
pub fn Station.receive(edit self, replies: [(NodeId, Reply)]) {
  by_scene =
    replies.group_by(((_, reply)) => reply.scene() else panic("a station asks about one scene"))
  for edit job in @reads {
    for (sender, reply) in by_scene.get(job.scene) else [] { job.receive(sender, reply) }
  }

  for edit job in @uploads {
    for (sender, reply) in by_scene.get(job.receipt.version.scene) else [] {
      if reply is :stored(started, id) { job.acknowledge(sender, started, id) }
    }
  }
}

pub fn Station.tick(edit self, now: Tick) -> Output {
  // A read ends with a version of the scene that was asked for.
  claim every job in result.finished {
    if job is :read(scene, :found(version, bytes)) {
      version.scene == scene
        and version.describes(bytes)
        and any asked in old @reads { asked.scene == scene }
    }
  }

  var output = Output {}
  for job in @uploads {
    output.calls += job.calls(now)
    if job.is_over(now) { output.finished.push(:upload(job.receipt)) }
  }

  @uploads.retain(job => not job.is_over(now))

  for job in take replace(edit @reads, []) {
    if job.outcome(now) is some(outcome) {
      output.finished.push(:read(job.scene, outcome))
    } else {
      @reads.push(job)
    }
  }

  for edit job in @reads { output.calls += job.tick(now) }
  output
}
