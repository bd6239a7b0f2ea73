import ./layout { StandInDelay }
import ./samples { alps, alps_fragment, alps_holding, alps_id, small }

// A node that holds fragment 0 of each revision, and began a survey at tick 0.
fn surveying(id: NodeId, revisions: [u32]) -> Node {
  var node = Node(small, id)
  for revision in revisions { _ = node.answer(:store(0, alps_fragment(revision, 0)), 0) }
  _ = node.tick(0)
  node
}

fn Node.hear(edit self, home: Index, started: Tick, revision: u32) {
  @receive(home, :holdings(started, none, [alps_holding(revision, home)]), started + 2)
}

test "a stored fragment outlasts a crash, but not a wipe" {
  var node = Node(small, 0)
  expect node.answer(:store(7, alps_fragment(1, 0)), 0) == :stored(7, alps_id(1, 0))
  node.crash()
  expect node.answer(:fetch(alps_id(1, 0)), 0) == :fetched(alps_fragment(1, 0))
  node.wipe()
  expect node.answer(:fetch(alps_id(1, 0)), 0) is none
}

test "a node lists a scene's fragments as they're stored, dropped, wiped and restored" {
  var node = surveying_later()
  backup = node.disk.fragments()
  expect node.disk.holdings("alps", 100) == [alps_holding(1, 0), alps_holding(2, 0)]
  expect node.disk.holdings("nile", 100) == []

  for home in 1..3 { node.hear(home, 100, revision: 2) }
  _ = node.tick(140)
  expect node.disk.holdings("alps", 140) == [alps_holding(2, 0)]

  node.wipe()
  expect node.disk.holdings("alps", 140) == []
  _ = node.restore(backup, 140)
  expect node.disk.holdings("alps", 200) == [alps_holding(1, 0), alps_holding(2, 0)]
}

test "a home refuses another home's fragment" {
  var node = Node(small, 0)
  expect node.answer(:store(0, alps_fragment(1, 1)), 0) is none
  expect node.disk.by_id.is_empty()
}

// Home 0, which has held both revisions since tick 0, and began a survey at tick 100.
fn surveying_later() -> Node {
  var node = surveying(0, [1, 2])
  _ = node.tick(100)
  node
}

test "a node discards the old version after hearing from every home" {
  var node = surveying_later()
  node.hear(1, 100, revision: 2)
  node.hear(2, 100, revision: 2)
  expect node.tick(140).repairs == [:discarded(alps_id(1, 0), alps(2))]
  expect node.disk.by_id.keys() == [alps_id(2, 0)]
}

test "answers to different surveys don't add up to a confirmation" {
  var node = surveying_later()
  node.hear(1, 100, revision: 2)
  if each(true, false) { node.crash() }
  expect node.tick(140).repairs.is_empty()
  node.hear(1, 100, revision: 2)
  node.hear(2, 140, revision: 2)
  expect node.tick(180).repairs.is_empty()
}

test "nothing is discarded on a fragment that may be newer than the survey" {
  var node = surveying_later()
  node.hear(1, 100, revision: 2)
  if each(true, false) {
    node.receive(2, :holdings(100, none, [alps_holding(2, 2, is_recent: true)]), 102)
  } else {
    node.receive(2, :holdings(100, none, [alps_holding(2, 2)]), 141)
  }

  expect node.tick(141).repairs.is_empty()
}

test "a fragment's age outlasts a crash or a repeated upload, but not a wipe" {
  var node = surveying(0, [1])
  node.crash()
  _ = node.answer(:store(30, alps_fragment(1, 0)), 31)
  expect node.disk.holdings(none, 40) == [alps_holding(1, 0, is_recent: true)]
  expect node.disk.holdings(none, 41) == [alps_holding(1, 0)]

  node.wipe()
  _ = node.answer(:store(0, alps_fragment(1, 0)), 50)
  expect node.disk.holdings(none, 90) == [alps_holding(1, 0, is_recent: true)]
}

test "a home rebuilds its fragment from the others" {
  var node = surveying(0, [])
  node.hear(1, 0, revision: 1)
  node.hear(2, 0, revision: 1)
  _ = node.tick(40)
  expect node.tick(41).calls.map(call => call.request)
    == [:fetch(alps_id(1, 1)), :fetch(alps_id(1, 2))]

  node.receive(1, :fetched(alps_fragment(1, 1)), 42)
  node.receive(2, :fetched(alps_fragment(1, 2)), 42)
  expect node.tick(42).repairs == [:rebuilt(alps_id(1, 0))]
  expect node.disk.by_id[alps_id(1, 0)].fragment == alps_fragment(1, 0)
}

// In each round, homes 1 and 2 may answer the survey, and each one's fragment may then get through.
test "a home rebuilds once it's been sent enough, over any number of surveys" (
  rounds: List<(Bool, [Bool; 2])>,
) {
  var node = surveying(0, []), given = Set<Int>()
  for at, (is_answered, gets_through) in rounds {
    started = at * survey_ticks
    homes: List<Index> = if is_answered { [1, 2] } else { [] }
    for home in homes { node.hear(home, started, revision: 1) }
    _ = node.tick(started + survey_ticks)
    for home in homes.filter(index => gets_through[index - 1]) {
      node.receive(home, :fetched(alps_fragment(1, home)), started + survey_ticks + 1)
      given.add(home)
    }

    _ = node.tick(started + survey_ticks + 1)
    fragments = node.disk.by_id.map((_, kept) => kept.fragment)
    expect fragments == if given.size == 2 { [alps_fragment(1, 0)] } else { [] }
  }
}

test "a substitute keeps a fragment that it has sent home until it's seen there" {
  var node = surveying(3, [1])
  expect node.tick(40).calls.has(Call { to: 0, request: :store(40, alps_fragment(1, 0)) })
  expect node.disk.by_id.has(alps_id(1, 0))
  node.hear(0, 40, revision: 1)
  expect node.tick(80).repairs == [:released(alps_id(1, 0))]
  expect node.disk.by_id.is_empty()
}

// Substitute 3, which began a survey at tick 0.
fn substitute_waiting(delay: StandInDelay) -> Node {
  var node = Node(Layout { ..small, stand_in_after: delay }, 3)
  _ = node.tick(0)
  node
}

// Runs the node through these ticks, while homes 1 and 2 give it at once what it asks for. Returns
// its repairs.
fn Node.run_without_home_0(edit self, first: Tick, last: Tick) -> List<(Tick, Repair)> {
  var repairs = List<(Tick, Repair)>()
  for now in first..=last {
    if @survey?.started is some(started) {
      for home in 1..3 {
        @receive(home, :holdings(started, none, [alps_holding(1, home)]), now)
      }
    }

    output = @tick(now)
    for repair in output.repairs { repairs.push((now, repair)) }
    for call in output.calls {
      if call.request is :fetch(id) { @receive(call.to, :fetched(alps_fragment(1, id.index)), now) }
    }
  }

  repairs
}

test "a stand-in is made once, after the first survey to end with its home missing" {
  (delay, made_at) = each((40, 42), (41, 82), (80, 82), (200, 202))
  var node = substitute_waiting(delay)
  expect node.run_without_home_0(1, 400) == [(made_at, :stood_in(alps_id(1, 0)))]
  expect node.disk.by_id[alps_id(1, 0)].fragment == alps_fragment(1, 0)
}

test "an answer starts a home's count again, even if it's late for its survey" {
  var node = substitute_waiting(80)
  expect node.run_without_home_0(1, 70) == []
  node.receive(0, :holdings(each(0, 40), none, []), 70)
  expect node.run_without_home_0(71, 400) == [(162, :stood_in(alps_id(1, 0)))]
}

test "a crash or a wipe starts a substitute's counts again" {
  var node = substitute_waiting(80)
  expect node.run_without_home_0(1, 70) == []
  if each(true, false) { node.crash() } else { node.wipe() }
  expect node.run_without_home_0(71, 400) == [(153, :stood_in(alps_id(1, 0)))]
}

test "no stand-in is made if its home answers, or it's parked, while it's being fetched" {
  var node = substitute_waiting(40)
  expect node.run_without_home_0(1, 41) == []
  if each(true, false) {
    node.receive(0, :holdings(40, none, []), 42)
  } else {
    _ = node.answer(:store(0, alps_fragment(1, 0)), 42)
  }

  expect node.run_without_home_0(42, 100) == []
}

test "a substitute that hears nothing makes a stand-in from its own disk" {
  var node = substitute_waiting(40)
  for index in 0..2 { _ = node.answer(:store(0, alps_fragment(1, index)), 1) }
  for now in [40, 80] { expect node.tick(now).repairs == [] }
  expect node.tick(81).repairs == [:stood_in(alps_id(1, 2))]
  expect node.disk.by_id[alps_id(1, 2)].fragment == alps_fragment(1, 2)
}

test "a restored fragment dates from its restore, and one that was there keeps its age" {
  backup = surveying(0, [1, 2]).disk.fragments()
  var node = surveying(0, [2, 3])
  expect node.restore(backup, 100) == 1
  expect node.restore(backup, 120) == 0
  expect node.answer(:fetch(alps_id(1, 0)), 120) == :fetched(alps_fragment(1, 0))
  expect node.disk.holdings(none, 140)
    == [alps_holding(2, 0), alps_holding(3, 0), alps_holding(1, 0, is_recent: true)]
  expect node.disk.holdings(none, 141).last() == alps_holding(1, 0)
}

test "a node carries on with its survey through a restore, for all that isn't in the backup" {
  var node = surveying(0, [2, 3])
  _ = node.tick(100)
  node.hear(1, 100, revision: 3)
  expect node.restore([alps_fragment(1, 0)], 102) == 1
  node.hear(2, 100, revision: 3)
  expect node.tick(140).repairs == [:discarded(alps_id(2, 0), alps(3))]

  for home in 1..3 { node.hear(home, 140, revision: 3) }
  expect node.tick(180).repairs == [:discarded(alps_id(1, 0), alps(3))]
}

test "a restored copy waits for a survey that starts 40 ticks later, even if it's uploaded again" {
  (restored, released) = each((0, 80), (1, 120), (39, 120))
  var node = surveying(3, [1])
  expect node.restore([alps_fragment(1, 0)], restored) == 0
  _ = node.answer(:store(39, alps_fragment(1, 0)), 39)
  for ends in 40..=released by 40 {
    node.hear(0, ends - 40, revision: 1)
    expect node.tick(ends).repairs == if ends == released { [:released(alps_id(1, 0))] } else { [] }
  }
}

test "a stand-in that's restored while it's being fetched isn't made again" {
  var node = substitute_waiting(40)
  expect node.run_without_home_0(1, 41) == []
  expect node.restore([alps_fragment(1, 0)], 41) == 1
  expect node.run_without_home_0(42, 200) == []
}
