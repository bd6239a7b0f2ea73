import ./samples { alps, alps_id, contents, small }

test "a station reports each job once, as it ends" {
  var troll = Station {
    uploads: [Upload(small, alps(1), contents(1), 0)],
    reads: [Reading(small, "nile", 0)],
  }

  for home in 0..3 { troll.receive([(home, :stored(0, alps_id(1, home)))]) }
  expect troll.tick(5).finished is [:upload(Receipt { at_home: 3, .. })]
  expect troll.tick(200).finished is [:read("nile", :unreadable)]
  expect troll.is_idle()
}
