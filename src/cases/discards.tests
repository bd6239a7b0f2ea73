// An older version is discarded once a newer one has been whole on its homes, and not before.
import server/scenarios
import ../main { printing, run_quietly, with_tool }

test "a version isn't discarded for one that its homes held only in turn" with scenarios {
  commands = [
    "cluster data=2 parity=1 substitutes=2; crash 0 1 2 4; upload alps 1 troll; wait 85",
    "restart 0; upload alps 2 troll stop-after=1; wait 7; wipe 0; crash 0",
    "partition 1 troll; restart 1; upload alps 2 troll stop-after=2; wait 4; heal; wait 5",
    "wipe 1; crash 1",
    "partition 2 troll; restart 2; upload alps 2 troll; wait 4; crash troll; heal; wait 395",
  ].join("; ")

  with_tool(() => {
    expect run_quietly(commands) == printing([
      "At tick 500; down: 0 1 4",
      "VERSION              STATE     FRAGMENTS  CAN LOSE               HOMES  PARKED",
      "alps/1/troll/ebeeeb  readable  3 of 3     1 fragment or 0 nodes  ..#    0 1 on node 3",
      "alps/2/troll/1152e5  partial   1 of 3     -                      ..#",
    ])
    expect run_quietly("{commands}; restart 0 1 4; wait 500") == printing([
      "At tick 1000",
      "VERSION              STATE     FRAGMENTS  CAN LOSE              HOMES  PARKED",
      "alps/1/troll/ebeeeb  readable  3 of 3     1 fragment or 1 node  ###",
      "alps/2/troll/1152e5  partial   1 of 3     -                     ..#",
    ])
  })
}

test "a substitute that's down doesn't hold up a discard, and a wipe only delays it"
    with scenarios {
  (commands, tick) = each(
    ("wait 85; upload alps 2 troll; wait 203", 288),
    ("wait 70; upload alps 2 troll; wait 25; wipe 0; wait 905", 1000),
  )
  with_tool(() => {
    expect run_quietly("crash 7; upload alps 1 kiruna; {commands}") == printing([
      "At tick {tick}; down: 7",
      "VERSION               STATE     FRAGMENTS  CAN LOSE                HOMES   PARKED",
      "alps/1/kiruna/2a45d9  gone      0 of 6     -                       ......",
      "alps/2/troll/1152e5   readable  6 of 6     2 fragments or 2 nodes  ######",
    ])
  })
}
