test "the higher revision is newer, and then the later station" {
  expect Version.of("alps", 10, "awarua", "x").is_newer_than(Version.of("alps", 9, "troll", "x"))
  expect Version.of("alps", 2, "troll", "x").is_newer_than(Version.of("alps", 2, "awarua", "x"))
}

test "of two uploads that differ only in their bytes, exactly one is newer" {
  first = Version.of("alps", 2, "troll", "x")
  second = Version.of("alps", 2, "troll", "y")
  expect first.is_newer_than(second) != second.is_newer_than(first)
}

test "a version of one scene is never newer than one of another" {
  alps = Version.of("alps", 1, "troll", "x")
  nile = Version.of("nile", 2, "troll", "x")
  expect not alps.is_newer_than(nile) and not nile.is_newer_than(alps)
}

test "a version doesn't describe other bytes of the same size" {
  expect not Version.of("alps", 1, "troll", "x").describes("y")
}
