import ./samples { alps, alps_fragment, census_of }

test "a retrieval asks the holders of what it lacks, until it has enough" {
  found = census_of([(0, 1, 0), (3, 1, 0), (1, 2, 1), (4, 1, 2)])
  var fetching = Retrieval(found, alps(1), 0)
  expect fetching.calls(0).map(call => call.to) == [0, 3, 4]
  fetching.assembly.add(alps_fragment(1, 0))
  expect fetching.calls(8).map(call => call.to) == [4]
  fetching.assembly.add(alps_fragment(1, 2))
  expect fetching.calls(16).is_empty()
}
