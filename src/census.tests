import ./samples { alps, census_of }

test "copies of one fragment count as one" {
  found = census_of([(0, 1, 0), (0, 1, 0), (3, 1, 0), (4, 1, 0)])
  expect found.distinct_fragments(alps(1)) == 1
  expect not found.is_recoverable(alps(1))
}

test "fragments of different versions don't add up" {
  expect census_of([(0, 1, 0), (1, 2, 1), (2, 3, 2)]).newest_recoverable().is_empty()
}

test "a parked fragment counts toward recovery, but not toward being fully stored" {
  found = census_of([(0, 1, 0), (3, 1, 1), (4, 1, 2)])
  expect found.is_recoverable(alps(1)) and not found.is_fully_stored(alps(1))
}

test "the newest recoverable and fully stored versions are found beneath a partial one" {
  found = census_of([(0, 3, 0), (0, 1, 0), (1, 1, 1), (2, 1, 2), (1, 2, 1), (2, 2, 2)])
  expect found.newest_recoverable().values() == [alps(2)]
  expect found.newest_fully_stored().values() == [alps(1)]
}
