// A simulated network. It loses, repeats, delays and reorders messages, but never alters one.
import random
import ./layout { NodeId }
import ./messages { Call, Reply, Tick }

const max_usual_delay = 3
pub const max_late_delay = 200  // Long enough to outlast several surveys.

pub type Address = node(NodeId) | station(Text)

pub Address is Shown {
  fn text(self) -> Text {
    match self {
      :node(id) => "{id}"
      :station(name) => name
    }
  }
}

pub type Message =
  | call(sender: Address, call: Call)
  | reply(sender: NodeId, to: Address, reply: Reply)

pub type Percent = Int where 0 <= it <= 100
pub data Faults { loss: Percent = 0, duplicates: Percent = 0, late: Percent = 0 }

pub data InFlight { due: Tick, message: Message }

pub type Network {
  pub faults: Faults = Faults {},
  pub cut_off: Set<Address> = Set(),  // These can reach each other, but nobody else.
  pub readonly in_flight: List<InFlight> = [],
  rng: random.Rng,
}

pub fn Network.new(seed: u64) -> Network { Network { rng: random.new(seed) } }

pub fn Network.connects(self, a: Address, b: Address) -> Bool { @cut_off.has(a) == @cut_off.has(b) }

pub spec fn Network.carries(self, message: Message) -> Bool {
  any item in @in_flight { item.message == message }
}

pub fn Network.send(edit self, take message: Message, now: Tick) {
  claim every other: Message {
    if @carries(other) { (old self).carries(other) or other == old message }
  }

  if @happens(@faults.duplicates) { @send_once(message, now) }
  @send_once(message, now)
}

// Removes the messages that are due, and returns those that no partition stops.
pub fn Network.arrivals(edit self, now: Tick) -> List<Message> {
  claim every message: Message {
    if result.has(message) or @carries(message) { (old self).carries(message) }
  }

  var arrived = List<Message>()
  for item in take replace(edit @in_flight, []) {
    if item.due > now {
      @in_flight.push(item)
    } else if @can_carry(item.message) {
      arrived.push(take item.message)
    }
  }

  arrived
}

fn Network.send_once(edit self, take message: Message, now: Tick) {
  if @happens(@faults.loss) { return }
  max_delay = if @happens(@faults.late) { max_late_delay } else { max_usual_delay }
  due = now + @rng.between(1, max_delay)
  @in_flight.push(InFlight { due, message })
}

fn Network.can_carry(self, message: Message) -> Bool {
  match message {
    :call(sender, call) => @connects(sender, :node(call.to))
    :reply(sender, to, _) => @connects(:node(sender), to)
  }
}

fn Network.happens(edit self, chance: Percent) -> Bool { @rng.below(100) < chance }
