import random
import ./layout { Index }
import ./samples { alps, alps_fragment, alps_holding, alps_id, contents, small }

test "a station reports each job once, as it ends" {
  var troll = Station {
    uploads: [Upload(small, alps(1), contents(1), 0)],
    reads: [Reading(small, "nile", 0)],
  }

  for home in 0..3 { troll.receive([(home, :stored(0, alps_id(1, home)))]) }
  expect troll.tick(5).finished is [:upload(Receipt { at_home: 3, .. })]
  expect troll.tick(200).finished is [:read("nile", :unreadable)]
  expect troll.is_idle()
}

// The slow model, in which every job is given every reply.
fn Station.receive_all(edit self, replies: [(NodeId, Reply)]) {
  for (sender, reply) in replies {
    for edit job in @reads { job.receive(sender, reply) }
    :stored(started, id) = reply else continue
    for edit job in @uploads { job.acknowledge(sender, started, id) }
  }
}

// There are so few choices that replies often repeat, or contradict each other.
fn some_reply(now: Tick, edit rng: random.Rng) -> (NodeId, Reply) {
  started = max(now - rng.below(3), 0)
  revision = u32(rng.between(1, 2))
  index = Index(rng.below(3))
  replies: List<Reply> = [
    :holdings(started, "alps", [alps_holding(revision, index)]),
    :holdings(started, "nile", []),
    :stored(started, alps_id(revision, index)),
    :fetched(alps_fragment(revision, index)),
  ]
  (NodeId(rng.below(5)), replies[rng.below(replies.size)])
}

test "a station's jobs do just what they would if each were given every reply" (seed: u64) {
  var rng = random.new(seed), station = Station {}, model = Station {}
  for now in 0..50 {
    for _ in 0..rng.below(3) {
      revision = u32(rng.between(1, 2))
      upload = Upload(small, alps(revision), contents(revision), now)
      reading = Reading(small, if rng.chance(0.8) { "alps" } else { "nile" }, now)
      station.uploads.push(upload)
      station.reads.push(reading)
      model.uploads.push(upload)
      model.reads.push(reading)
    }

    expect station.tick(now) == model.tick(now)
    replies = List.filled_by(rng.below(60), _ => some_reply(now, edit rng))
    station.receive(replies)
    model.receive_all(replies)
  }
}
