import ./samples { alps, alps_id, contents, small }

fn Upload.targets(self, now: Tick) -> List<NodeId> { @calls(now).map(call => call.to) }

test "an unanswered upload tries the homes, then each substitute, and then gives up" {
  sending = Upload(small, alps(1), contents(1), 0)
  expect sending.targets(0) == [0, 1, 2] and sending.targets(16) == [0, 1, 2]
  expect sending.targets(24) == [3, 4, 3]
  expect sending.targets(48) == [4, 3, 4]
  expect not sending.is_over(71) and sending.is_over(72)
}

test "with no substitutes, an upload gives up after the homes" {
  sending = Upload(Layout { ..small, substitutes: 0 }, alps(1), contents(1), 0)
  expect sending.is_over(24) and sending.calls(24).is_empty()
}

test "a fragment counts once, however often it's acknowledged" {
  var sending = Upload(small, alps(1), contents(1), 0)
  for sender in [0, 0, 3] { sending.acknowledge(sender, 0, alps_id(1, 0)) }
  sending.acknowledge(4, 0, alps_id(1, 1))
  sending.acknowledge(2, 0, alps_id(2, 2))
  expect sending.receipt == Receipt { version: alps(1), at_home: 1, parked: 1 }
  expect sending.targets(8) == [2]
}
