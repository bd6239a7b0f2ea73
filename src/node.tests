import ./samples { alps, alps_fragment, alps_holding, alps_id, small }

// A node that holds fragment 0 of each revision, and began a survey at tick 0.
fn surveying(id: NodeId, revisions: [u32]) -> Node {
  var node = Node(small, id)
  for revision in revisions { _ = node.answer(:store(0, alps_fragment(revision, 0)), 0) }
  _ = node.tick(0)
  node
}

fn Node.hear(edit self, home: Index, started: Tick, revision: u32) {
  @receive(home, :holdings(started, none, [alps_holding(revision, home)]), started + 2)
}

test "a stored fragment outlasts a crash, but not a lost disk" {
  var node = Node(small, 0)
  expect node.answer(:store(7, alps_fragment(1, 0)), 0) == :stored(7, alps_id(1, 0))
  node.crash()
  expect node.answer(:fetch(alps_id(1, 0)), 0) == :fetched(alps_fragment(1, 0))
  node.lose_disk()
  expect node.answer(:fetch(alps_id(1, 0)), 0) is none
}

test "a home refuses another home's fragment" {
  var node = Node(small, 0)
  expect node.answer(:store(0, alps_fragment(1, 1)), 0) is none
  expect node.disk.is_empty()
}

// Home 0, which has held both revisions since tick 0, and began a survey at tick 100.
fn surveying_later() -> Node {
  var node = surveying(0, [1, 2])
  _ = node.tick(100)
  node
}

test "a node discards the old version after hearing from every home" {
  var node = surveying_later()
  node.hear(1, 100, revision: 2)
  node.hear(2, 100, revision: 2)
  expect node.tick(140).repairs == [:discarded(alps_id(1, 0), alps(2))]
  expect node.disk.keys() == [alps_id(2, 0)]
}

test "answers to different surveys don't add up to a confirmation" {
  var node = surveying_later()
  node.hear(1, 100, revision: 2)
  if each(true, false) { node.crash() }
  expect node.tick(140).repairs.is_empty()
  node.hear(1, 100, revision: 2)
  node.hear(2, 140, revision: 2)
  expect node.tick(180).repairs.is_empty()
}

test "nothing is discarded on a fragment that may be newer than the survey" {
  var node = surveying_later()
  node.hear(1, 100, revision: 2)
  if each(true, false) {
    node.receive(2, :holdings(100, none, [alps_holding(2, 2, is_recent: true)]), 102)
  } else {
    node.receive(2, :holdings(100, none, [alps_holding(2, 2)]), 141)
  }

  expect node.tick(141).repairs.is_empty()
}

test "a fragment's age outlasts a crash or a repeated upload, but not a lost disk" {
  var node = surveying(0, [1])
  node.crash()
  _ = node.answer(:store(30, alps_fragment(1, 0)), 31)
  expect node.holdings_of(none, 40) == [alps_holding(1, 0, is_recent: true)]
  expect node.holdings_of(none, 41) == [alps_holding(1, 0)]

  node.lose_disk()
  _ = node.answer(:store(0, alps_fragment(1, 0)), 50)
  expect node.holdings_of(none, 90) == [alps_holding(1, 0, is_recent: true)]
}

test "a home rebuilds its fragment from the others" {
  var node = surveying(0, [])
  node.hear(1, 0, revision: 1)
  node.hear(2, 0, revision: 1)
  _ = node.tick(40)
  expect node.tick(41).calls.map(call => call.request)
    == [:fetch(alps_id(1, 1)), :fetch(alps_id(1, 2))]

  node.receive(1, :fetched(alps_fragment(1, 1)), 42)
  node.receive(2, :fetched(alps_fragment(1, 2)), 42)
  expect node.tick(42).repairs == [:rebuilt(alps_id(1, 0))]
  expect node.disk[alps_id(1, 0)].fragment == alps_fragment(1, 0)
}

// In each round, homes 1 and 2 may answer the survey, and each one's fragment may then get through.
test "a home rebuilds once it's been sent enough, over any number of surveys" (
  rounds: List<(Bool, [Bool; 2])>,
) {
  var node = surveying(0, []), given = Set<Int>()
  for at, (is_answered, gets_through) in rounds {
    started = at * survey_ticks
    homes: List<Index> = if is_answered { [1, 2] } else { [] }
    for home in homes { node.hear(home, started, revision: 1) }
    _ = node.tick(started + survey_ticks)
    for home in homes.filter(index => gets_through[index - 1]) {
      node.receive(home, :fetched(alps_fragment(1, home)), started + survey_ticks + 1)
      given.add(home)
    }

    _ = node.tick(started + survey_ticks + 1)
    fragments = node.disk.map((_, kept) => kept.fragment)
    expect fragments == if given.size == 2 { [alps_fragment(1, 0)] } else { [] }
  }
}

test "a substitute keeps a fragment that it has sent home until it's seen there" {
  var node = surveying(3, [1])
  expect node.tick(40).calls.has(Call { to: 0, request: :store(40, alps_fragment(1, 0)) })
  expect node.disk.has(alps_id(1, 0))
  node.hear(0, 40, revision: 1)
  expect node.tick(80).repairs == [:returned(alps_id(1, 0))]
  expect node.disk.is_empty()
}
