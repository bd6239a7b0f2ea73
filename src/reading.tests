import ./samples { alps, alps_fragment, alps_holding, alps_id, contents, small }

// Homes 0 and 1 answer the survey that began at `started`, and say that they hold these revisions.
fn Reading.hear(edit self, started: Tick, revisions: [u32]) {
  for home in 0..2 {
    @receive(
      home,
      :holdings(started, @scene, revisions.map(revision => alps_holding(revision, home))),
    )
  }
}

test "a read fetches the newest version that it finds enough of" {
  var reading = Reading(small, "alps", 0)
  reading.hear(0, [1, 2])
  reading.receive(2, :holdings(0, "alps", [alps_holding(3, 2)]))
  expect reading.tick(40).map(call => call.request)
    == [:fetch(alps_id(2, 0)), :fetch(alps_id(2, 1))]
}

test "a read whose version is replaced halfway starts again, and doesn't mix the two" {
  var reading = Reading(small, "alps", 0)
  reading.hear(0, [1])
  _ = reading.tick(40)
  reading.receive(0, :fetched(alps_fragment(1, 0)))
  _ = reading.tick(80)
  reading.hear(80, [2])
  _ = reading.tick(120)
  reading.receive(0, :fetched(alps_fragment(1, 0)))
  reading.receive(1, :fetched(alps_fragment(2, 1)))
  expect reading.outcome(121) is none

  reading.receive(0, :fetched(alps_fragment(2, 0)))
  expect reading.outcome(122) == :found(alps(2), contents(2))
}

// In each round, homes 0 and 1 may answer the survey, and each one's fragment may then get through.
test "a read has its bytes once it's been sent enough, over any number of surveys" (
  rounds: List<(Bool, [Bool; 2])>,
) {
  var reading = Reading(small, "alps", 0), given = Set<Int>(), now = 0
  for (is_answered, gets_through) in rounds {
    if is_answered { reading.hear(now, [1]) }
    now += survey_ticks
    _ = reading.tick(now)
    if not is_answered { continue }
    for home in 0..2 {
      if not gets_through[home] { continue }
      reading.receive(home, :fetched(alps_fragment(1, home)))
      given.add(home)
    }

    expect (reading.outcome(now) == :found(alps(1), contents(1))) == (given.size == 2)
    if given.size == 2 { return }
    now += survey_ticks
    _ = reading.tick(now)
  }
}

test "a read that nobody answers gives up" {
  reading = Reading(small, "alps", 0)
  expect reading.outcome(199) is none and reading.outcome(200) == :unreadable
}

// When a read gives up, if its surveys find these revisions in rotation, and no fetch is answered.
fn gives_up_at(revisions: [u32]) -> Tick? {
  var reading = Reading(small, "alps", 0)
  for now in 0..1000 {
    if reading.outcome(now) == :unreadable { return now }
    _ = reading.tick(now)
    reading.hear(now, [revisions[now / 80 % revisions.size]])
  }

  none
}

test gives_up_at {
  [1]       => 200
  [2, 1]    => 200
  [1, 2]    => 320
  [1, 2, 3] => 400
}

test "a read takes nothing of another scene, even if that's all there is" {
  var reading = Reading(small, "nile", 0)
  reading.hear(0, [1])
  expect reading.tick(40).all(call => call.request == :list_holdings(40, "nile"))
  for home in 0..3 { reading.receive(home, :fetched(alps_fragment(1, home))) }
  expect reading.outcome(200) == :unreadable
}
