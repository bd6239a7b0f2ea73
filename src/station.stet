// A ground station, with the uploads and reads that it has under way.
import ./layout { NodeId }
import ./messages { Call, Reply, Subject, Tick }
import ./reading { Outcome, Reading }
import ./upload { Receipt, Upload }

pub data Station { uploads: List<Upload> = [], reads: List<Reading> = [] }

pub type Finished = upload(Receipt) | read(scene: Text, outcome: Outcome)
pub data Output { calls: List<Call> = [], finished: List<Finished> = [] }

pub fn Station.is_idle(self) -> Bool { @uploads.is_empty() and @reads.is_empty() }

// Takes a tick's replies together, so that each job needs to look only at those on its subject.
pub fn Station.receive(edit self, replies: [(NodeId, Reply)]) {
  news = news_in(replies)
  for edit job in @reads {
    for (sender, reply) in news.get(job.subject()) else [] { job.receive(sender, reply) }
  }

  for edit job in @uploads {
    for (sender, reply) in news.get(job.subject()) else [] {
      if reply is :stored(started, id) { job.acknowledge(sender, started, id) }
    }
  }
}

// Jobs on one subject all ask the same questions, and each can use the others' replies. But a job
// heeds only the first reply to a question, so this leaves out the rest.
fn news_in(replies: [(NodeId, Reply)]) -> Map<Subject, List<(NodeId, Reply)>> {
  var news = Map<Subject, List<(NodeId, Reply)>>()
  for (sender, reply) in replies {
    edit firsts = news.get_or_insert(reply.subject(), [])
    asked = question(sender, reply)
    if firsts.all(((node, first)) => question(node, first) != asked) {
      firsts.push((sender, reply))
    }
  }

  news
}

// Within a subject, a survey has a question for each node, and the others one for each fragment.
fn question(sender: NodeId, reply: Reply) -> Int {
  match reply {
    :holdings(_, _, _) => sender
    :stored(_, id) => id.index
    :fetched(fragment) => fragment.id.index
  }
}

pub fn Station.tick(edit self, now: Tick) -> Output {
  // A read ends with a version of the scene that was asked for.
  claim every job in result.finished {
    if job is :read(scene, :found(version, bytes)) {
      version.scene == scene
        and version.describes(bytes)
        and any asked in old @reads { asked.scene == scene }
    }
  }

  var output = Output {}
  for job in @uploads {
    output.calls += job.calls(now)
    if job.is_over(now) { output.finished.push(:upload(job.receipt)) }
  }

  @uploads.retain(job => not job.is_over(now))

  for job in take replace(edit @reads, []) {
    if job.outcome(now) is some(outcome) {
      output.finished.push(:read(job.scene, outcome))
    } else {
      @reads.push(job)
    }
  }

  for edit job in @reads { output.calls += job.tick(now) }
  output
}
