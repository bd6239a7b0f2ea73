import ./samples { alps, alps_fragment, census_of }

test "a retrieval asks the holders of what it lacks, until it has enough" {
  found = census_of([(0, 1, 0), (3, 1, 0), (1, 2, 1), (4, 1, 2)])
  var fetching = Retrieval(found, alps(1), Stalled(), 0)
  expect fetching.calls(0).map(call => call.to) == [0, 3, 4]
  fetching.assembly.add(alps_fragment(1, 0))
  expect fetching.calls(8).map(call => call.to) == [4]
  fetching.assembly.add(alps_fragment(1, 2))
  expect fetching.calls(16).is_empty()
}

test "what a stalled attempt fetched is kept until that version or a newer one is fully stored" {
  var stalled = Stalled(), attempt = Retrieval(census_of([]), alps(2), stalled, 0)
  attempt.assembly.add(alps_fragment(2, 0))
  stalled.keep(attempt)

  stored: u32 = each(1, 2, 3)
  stalled.forget_unneeded(census_of([(0, stored, 0), (1, stored, 1), (2, stored, 2)]))
  resumed = Retrieval(census_of([(0, 2, 0), (1, 2, 1)]), alps(2), stalled, 0)
  expect resumed.calls(0).map(call => call.to) == if stored == 1 { [1] } else { [0, 1] }
}
