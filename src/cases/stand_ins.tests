// When stand-ins are made, which substitute keeps each, and when it's released.
import server/scenarios
import ../main { printing, run_quietly, with_tool }

test "stand-ins restore the margin, and a scene then outlasts two more losses" with scenarios {
  commands = [
    "cluster stand-in-after=200; upload nile 1 kiruna; upload alps 1 kiruna; wait 40",
    "crash 0 2; wait 190; report",
    "wait 210; report",
    "crash 1 3",
  ].join("; ")

  with_tool(() => {
    expect run_quietly(commands) == printing([
      "At tick 230; down: 0 2; stand-ins made: 0",
      "VERSION               STATE     FRAGMENTS  CAN LOSE                HOMES   PARKED",
      "alps/1/kiruna/2a45d9  readable  4 of 6     0 fragments or 0 nodes  x#x###",
      "nile/1/kiruna/e757e9  readable  4 of 6     0 fragments or 0 nodes  x#x###",
      "",
      "At tick 440; down: 0 2; stand-ins made: 4",
      "VERSION               STATE     FRAGMENTS  CAN LOSE                HOMES   PARKED",
      "alps/1/kiruna/2a45d9  readable  6 of 6     2 fragments or 2 nodes  x#x###  0 on node 6, 2 on node 7",
      "nile/1/kiruna/e757e9  readable  6 of 6     2 fragments or 2 nodes  x#x###  0 on node 6, 2 on node 7",
      "",
      "At tick 440; down: 0 1 2 3; stand-ins made: 4",
      "VERSION               STATE     FRAGMENTS  CAN LOSE                HOMES   PARKED",
      "alps/1/kiruna/2a45d9  readable  4 of 6     0 fragments or 0 nodes  xxxx##  0 on node 6, 2 on node 7",
      "nile/1/kiruna/e757e9  readable  4 of 6     0 fragments or 0 nodes  xxxx##  0 on node 6, 2 on node 7",
    ])
  })
}

test "an answer from a silent home, or a wipe of the substitutes, puts a stand-in off"
    with scenarios {
  commands = [
    "cluster stand-in-after=200; upload alps 1 kiruna; wait 40; crash 0; wait 150",
    "restart 0; wait 100; crash 0; wait 150; report",
    "wipe 6 7; wait 150; report",
    "wait 250",
  ].join("; ")

  with_tool(() => {
    expect run_quietly(commands) == printing([
      "At tick 440; down: 0; stand-ins made: 0",
      "VERSION               STATE     FRAGMENTS  CAN LOSE              HOMES   PARKED",
      "alps/1/kiruna/2a45d9  readable  5 of 6     1 fragment or 1 node  x#####",
      "",
      "At tick 590; down: 0; stand-ins made: 0",
      "VERSION               STATE     FRAGMENTS  CAN LOSE              HOMES   PARKED",
      "alps/1/kiruna/2a45d9  readable  5 of 6     1 fragment or 1 node  x#####",
      "",
      "At tick 840; down: 0; stand-ins made: 1",
      "VERSION               STATE     FRAGMENTS  CAN LOSE                HOMES   PARKED",
      "alps/1/kiruna/2a45d9  readable  6 of 6     2 fragments or 2 nodes  x#####  0 on node 6",
    ])
  })
}

test "older and partial versions get no new stand-ins" with scenarios {
  commands = [
    "cluster stand-in-after=200; upload alps 1 kiruna; wait 40; crash 5; wait 400",
    "upload alps 2 troll stop-after=4; upload alps 3 kiruna stop-after=3; wait 480",
    "report",
    "restart 5; wait 400",
  ].join("; ")

  with_tool(() => {
    expect run_quietly(commands) == printing([
      "At tick 920; down: 5; stand-ins made: 2",
      "VERSION               STATE     FRAGMENTS  CAN LOSE                HOMES   PARKED",
      "alps/1/kiruna/2a45d9  readable  6 of 6     2 fragments or 2 nodes  #####x  5 on node 6",
      "alps/2/troll/1152e5   readable  6 of 6     2 fragments or 2 nodes  #####.  5 on node 6",
      "alps/3/kiruna/6eae73  partial   3 of 6     -                       ###...",
      "",
      "At tick 1320; stand-ins made: 2",
      "VERSION               STATE     FRAGMENTS  CAN LOSE                HOMES   PARKED",
      "alps/1/kiruna/2a45d9  gone      0 of 6     -                       ......",
      "alps/2/troll/1152e5   readable  6 of 6     2 fragments or 2 nodes  ######",
      "alps/3/kiruna/6eae73  partial   3 of 6     -                       ###...",
    ])
  })
}

test "the number of stand-ins is reported even where no stand-in can be made" with scenarios {
  with_tool(() => {
    expect run_quietly("cluster stand-in-after=40")
      == printing(["At tick 0; stand-ins made: 0", "Nothing has been uploaded."])
    alone = "cluster substitutes=0 stand-in-after=40; upload a 1 s; wait 9; crash 0; wait 400"
    expect run_quietly(alone).stdout.starts_with("At tick 409; down: 0; stand-ins made: 0\n")
  })
}

test "a stand-in stays with its keeper until its home has the fragment" with scenarios {
  commands = [
    "cluster stand-in-after=200; upload alps 1 kiruna; wait 40; crash 2; wait 400",
    "crash 0; wait 400; report",
    "restart 2; wait 400; report",
    "wipe 0; restart 0; wait 400",
  ].join("; ")

  with_tool(() => {
    expect run_quietly(commands) == printing([
      "At tick 840; down: 0 2; stand-ins made: 2",
      "VERSION               STATE     FRAGMENTS  CAN LOSE                HOMES   PARKED",
      "alps/1/kiruna/2a45d9  readable  6 of 6     2 fragments or 2 nodes  x#x###  2 on node 6, 0 on node 7",
      "",
      "At tick 1240; down: 0; stand-ins made: 2",
      "VERSION               STATE     FRAGMENTS  CAN LOSE                HOMES   PARKED",
      "alps/1/kiruna/2a45d9  readable  6 of 6     2 fragments or 2 nodes  x#####  0 on node 7",
      "",
      "At tick 1640; stand-ins made: 2",
      "VERSION               STATE     FRAGMENTS  CAN LOSE                HOMES   PARKED",
      "alps/1/kiruna/2a45d9  readable  6 of 6     2 fragments or 2 nodes  ######",
    ])
  })
}

test "a keeper makes its own copy of what another substitute holds" with scenarios {
  commands = [
    "cluster stand-in-after=200; crash 0 2; upload alps 1 kiruna; wait 520; report",
    "crash 6; wait 400; report",
    "restart 6; wait 400",
  ].join("; ")

  with_tool(() => {
    expect run_quietly(commands) == printing([
      "At tick 520; down: 0 2; stand-ins made: 1",
      "VERSION               STATE     FRAGMENTS  CAN LOSE                HOMES   PARKED",
      "alps/1/kiruna/2a45d9  readable  6 of 6     2 fragments or 2 nodes  .#.###  0 2 on node 6, 2 on node 7",
      "",
      "At tick 920; down: 0 2 6; stand-ins made: 2",
      "VERSION               STATE     FRAGMENTS  CAN LOSE               HOMES   PARKED",
      "alps/1/kiruna/2a45d9  readable  6 of 6     2 fragments or 1 node  .#.###  0 2 on node 6, 0 2 on node 7",
      "",
      "At tick 1320; down: 0 2; stand-ins made: 2",
      "VERSION               STATE     FRAGMENTS  CAN LOSE                HOMES   PARKED",
      "alps/1/kiruna/2a45d9  readable  6 of 6     2 fragments or 2 nodes  .#.###  0 2 on node 6, 0 2 on node 7",
    ])
  })
}

test "substitutes share more missing homes than there are of them" with scenarios {
  commands = [
    "cluster data=2 parity=3 substitutes=2 stand-in-after=200; upload alps 1 kiruna",
    "wait 40; crash 0 1 3; wait 400",
  ].join("; ")

  with_tool(() => {
    expect run_quietly(commands) == printing([
      "At tick 440; down: 0 1 3; stand-ins made: 3",
      "VERSION               STATE     FRAGMENTS  CAN LOSE                HOMES  PARKED",
      "alps/1/kiruna/2a45d9  readable  5 of 5     3 fragments or 2 nodes  xx#x#  0 3 on node 5, 1 on node 6",
    ])
  })
}

test "each side of a partition makes its own stand-ins" with scenarios {
  commands = [
    "cluster data=2 parity=2 substitutes=2 stand-in-after=200; upload alps 1 kiruna",
    "wait 40; partition 0 1 4; wait 400; report",
    "heal; wait 400",
  ].join("; ")

  with_tool(() => {
    expect run_quietly(commands) == printing([
      "At tick 440; cut off: 0 1 4; stand-ins made: 4",
      "VERSION               STATE     FRAGMENTS  CAN LOSE               HOMES  PARKED",
      "alps/1/kiruna/2a45d9  readable  4 of 4     2 fragments or 1 node  xx##   2 3 on node 4, 0 1 on node 5",
      "",
      "At tick 840; stand-ins made: 4",
      "VERSION               STATE     FRAGMENTS  CAN LOSE                HOMES  PARKED",
      "alps/1/kiruna/2a45d9  readable  4 of 4     2 fragments or 2 nodes  ####",
    ])
  })
}
