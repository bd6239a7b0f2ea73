import ./samples { alps, alps_fragment, contents, small }

fn assembled(fragments: [Fragment]) -> Assembly {
  var assembly = Assembly(small, alps(1))
  for fragment in fragments { assembly.add(fragment) }
  assembly
}

test "a data fragment and parity give the bytes and the missing fragment" {
  assembly = assembled([alps_fragment(1, 2), alps_fragment(1, 0)])
  expect assembly.bytes() == contents(1)
  expect assembly.rebuild(1) == alps_fragment(1, 1)
}

test "two copies of one fragment aren't enough" {
  assembly = assembled([alps_fragment(1, 0), alps_fragment(1, 0)])
  expect assembly.bytes() is none and assembly.rebuild(1) is none
}

test "a fragment of another version is ignored, even with the same revision, station and size" {
  twin = Version.of("alps", 1, "troll", contents(2)).split(small, contents(2))[1]
  var assembly = assembled([alps_fragment(1, 0), alps_fragment(2, 1), twin])
  expect assembly.bytes() is none

  assembly.add(alps_fragment(1, 1))
  expect assembly.bytes() == contents(1)
}
