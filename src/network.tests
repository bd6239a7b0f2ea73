fn ping(sender: Address, to: NodeId) -> Message {
  :call(sender, Call { to, request: :list_holdings(0, none) })
}

// Sends 1,000 messages, and counts those that arrive on time and those that arrive late.
fn arrival_counts(faults: Faults) -> (Int, Int) {
  var network = Network(1)
  network.faults = faults
  for _ in 0..1000 { network.send(ping(:node(0), 1), 0) }
  on_time = network.arrivals(max_usual_delay).size
  (on_time, network.arrivals(max_late_delay).size)
}

expect arrival_counts(Faults {}) == (1000, 0)
expect arrival_counts(Faults { loss: 100 }) == (0, 0)
expect arrival_counts(Faults { duplicates: 100 }) == (2000, 0)
expect arrival_counts(Faults { loss: 30 }) is (650..=750, 0)

test "late messages all arrive in the end" {
  (on_time, late) = arrival_counts(Faults { late: 50 })
  expect on_time + late == 1000 and 450 <= late <= 550
}

test "a partition stops only the messages that cross it" {
  var network = Network(1)
  network.cut_off = Set.of([Address.node(0), :station("troll")])
  for to in [0, 1] {
    network.send(ping(:station("troll"), to), 0)
    network.send(ping(:node(2), to), 0)
  }

  expect network.arrivals(max_usual_delay) == [ping(:station("troll"), 0), ping(:node(2), 1)]
}

test "a partition stops a reply too, if it's there as the reply arrives" {
  var network = Network(1)
  replies = [0, 1].map(node => Message.reply(node, :station("troll"), :holdings(0, none, [])))
  for reply in replies { network.send(reply, 0) }
  network.cut_off = Set.of([Address.node(0)])
  expect network.arrivals(max_usual_delay) == [replies[1]]
}
