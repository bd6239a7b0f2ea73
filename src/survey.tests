import ./samples { alps_holding, alps_id, small }

test "a survey asks again only those who haven't answered, and ends when all have" {
  var asking = Survey(small, 100)
  expect asking.calls(100).map(call => call.to) == [0, 1, 2, 3, 4]
  for node in [0, 2, 2, 2, 3] { asking.record(node, 100, none, []) }
  expect asking.calls(107).is_empty()
  expect asking.calls(108).map(call => call.to) == [1, 4]
  expect not asking.is_over(108)

  for node in [1, 4] { asking.record(node, 100, none, []) }
  expect asking.is_over(108)
}

test "a survey gives up on silent nodes" {
  expect not Survey(small, 100).is_over(139) and Survey(small, 100).is_over(140)
}

test "only an answer to this survey counts" {
  var asking = Survey(small, 100)
  asking.record(0, 60, none, [alps_holding(1, 0)])
  asking.record(0, 100, "nile", [])
  asking.record(0, 100, none, [alps_holding(2, 0)])
  expect not asking.census.holds(0, alps_id(1, 0)) and asking.census.holds(0, alps_id(2, 0))
}

test "a second answer counts only from a substitute that has been asked again" {
  var asking = Survey(small, 100)
  for node in 1..5 { asking.record(node, 100, none, []) }
  asking.record(3, 100, none, [alps_holding(1, 0)])
  expect not asking.census.has_copy(alps_id(1, 0))

  asking.ask_substitutes_again()
  expect asking.calls(132).map(call => call.to) == [0, 3, 4]
  for node in [1, 3] { asking.record(node, 100, none, [alps_holding(1, 0)]) }
  expect asking.census.holders_of(alps_id(1, 0)) == [3]
  expect asking.calls(134).map(call => call.to) == [0, 4]
  expect asking.substitutes() == [3, 4]
}
