// What nodes and ground stations say to each other. Any message may be lost, repeated or late, so
// every request is safe to repeat, and every reply says what it's about.
import ./layout { NodeId }
import ./versions { Fragment, FragmentId, Version }

// Simulated time. A message normally takes a few ticks.
pub type Tick = Int where it >= 0

pub const retry_ticks = 8

// A survey or an upload is named by the tick that it started at, and replies repeat that name. A
// reply to an earlier one is no evidence, since that disk may have been lost since.
pub type Request =
  | list_holdings(survey: Tick, scene: Text?)  // With no scene, it asks about all of them.
  | store(upload: Tick, fragment: Fragment)
  | fetch(FragmentId)

// A recent fragment may have been written since the survey began. Any other was there already.
pub data Holding { id: FragmentId, is_recent: Bool }

pub type Reply =
  | holdings(survey: Tick, scene: Text?, held: List<Holding>)
  | stored(upload: Tick, id: FragmentId)
  | fetched(Fragment)

pub spec fn Reply.lists(self, id: FragmentId) -> Bool {
  self is :holdings(_, _, held) and includes(held, id)
}

pub spec fn includes(held: [Holding], id: FragmentId) -> Bool {
  any holding in held { holding.id == id }
}

pub spec fn vouches_for(held: [Holding], id: FragmentId) -> Bool {
  any holding in held { holding.id == id and not holding.is_recent }
}

// What a reply is about. An upload or a read waits for replies on one subject at a time.
pub type Subject =
  | survey(started: Tick, scene: Text?)
  | upload(started: Tick, version: Version)
  | fragments(Version)

pub fn Reply.subject(self) -> Subject {
  match self {
    :holdings(started, scene, _) => :survey(started, scene)
    :stored(started, id) => :upload(started, id.version)
    :fetched(fragment) => :fragments(fragment.id.version)
  }
}

pub data Call { to: NodeId, request: Request }

// The call doesn't name a survey that has yet to begin.
pub spec fn Call.is_possible_at(self, now: Tick) -> Bool {
  if @request is :list_holdings(survey, _) { survey <= now } else { true }
}

// Says whether work that began at `started` should send its unanswered requests now.
pub fn is_time_to_send(started: Tick, now: Tick) -> Bool { (now - started) % retry_ticks == 0 }
