import ./samples { alps, alps_fragment, alps_id, small }

// A node that holds fragment 0 of each revision, and began a survey at tick 0.
fn surveying(id: NodeId, revisions: [u32]) -> Node {
  var node = Node(small, id)
  for revision in revisions { _ = node.answer(:store(0, alps_fragment(revision, 0))) }
  _ = node.tick(0)
  node
}

fn Node.hear(edit self, home: Index, started: Tick, revision: u32) {
  @receive(home, :holdings(started, none, [alps_id(revision, home)]))
}

test "a stored fragment outlasts a crash, but not a lost disk" {
  var node = Node(small, 0)
  expect node.answer(:store(7, alps_fragment(1, 0))) == :stored(7, alps_id(1, 0))
  node.crash()
  expect node.answer(:fetch(alps_id(1, 0))) == :fetched(alps_fragment(1, 0))
  node.lose_disk()
  expect node.answer(:fetch(alps_id(1, 0))) is none
}

test "a home refuses another home's fragment" {
  var node = Node(small, 0)
  expect node.answer(:store(0, alps_fragment(1, 1))) is none
  expect node.disk.is_empty()
}

test "a node discards the old version after hearing from every home" {
  var node = surveying(0, [1, 2])
  node.hear(1, 0, revision: 2)
  node.hear(2, 0, revision: 2)
  expect node.tick(40).repairs == [:discarded(alps_id(1, 0), alps(2))]
  expect node.disk.keys() == [alps_id(2, 0)]
}

test "answers to different surveys don't add up to a confirmation" {
  var node = surveying(0, [1, 2])
  node.hear(1, 0, revision: 2)
  if each(true, false) { node.crash() }
  expect node.tick(40).repairs.is_empty()
  node.hear(1, 0, revision: 2)
  node.hear(2, 40, revision: 2)
  expect node.tick(80).repairs.is_empty()
}

test "a home rebuilds its fragment from the others" {
  var node = surveying(0, [])
  node.hear(1, 0, revision: 1)
  node.hear(2, 0, revision: 1)
  _ = node.tick(40)
  expect node.tick(41).calls.map(call => call.request)
    == [:fetch(alps_id(1, 1)), :fetch(alps_id(1, 2))]

  node.receive(1, :fetched(alps_fragment(1, 1)))
  node.receive(2, :fetched(alps_fragment(1, 2)))
  expect node.tick(42).repairs == [:rebuilt(alps_id(1, 0))]
  expect node.disk[alps_id(1, 0)] == alps_fragment(1, 0)
}

// In each round, homes 1 and 2 may answer the survey, and each one's fragment may then get through.
test "a home rebuilds once it's been sent enough, over any number of surveys" (
  rounds: List<(Bool, [Bool; 2])>,
) {
  var node = surveying(0, []), given = Set<Int>()
  for at, (is_answered, gets_through) in rounds {
    started = at * survey_ticks
    homes: List<Index> = if is_answered { [1, 2] } else { [] }
    for home in homes { node.hear(home, started, revision: 1) }
    _ = node.tick(started + survey_ticks)
    for home in homes.filter(index => gets_through[index - 1]) {
      node.receive(home, :fetched(alps_fragment(1, home)))
      given.add(home)
    }

    _ = node.tick(started + survey_ticks + 1)
    expect node.disk.values() == if given.size == 2 { [alps_fragment(1, 0)] } else { [] }
  }
}

test "a substitute keeps a fragment that it has sent home until it's seen there" {
  var node = surveying(3, [1])
  expect node.tick(40).calls.has(Call { to: 0, request: :store(40, alps_fragment(1, 0)) })
  expect node.disk.has(alps_id(1, 0))
  node.hear(0, 40, revision: 1)
  expect node.tick(80).repairs == [:returned(alps_id(1, 0))]
  expect node.disk.is_empty()
}
