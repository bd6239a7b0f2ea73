// What a restore puts back, and what the nodes then do with it.
import server/scenarios
import ../main { printing, run_quietly, run_script, with_tool }

test "a restore says what it put back, and the report counts that at once" with scenarios {
  commands = "upload alps 1 kiruna; settle; backup 0 1 2 3; wipe 0 1 2; report; restore 3 0"
  with_tool(() => {
    expect run_script(commands) == printing([
      "> cluster data=4 parity=2 substitutes=2 seed=1",
      "> upload alps 1 kiruna size=1000",
      "> settle",
      "      6  upload of alps/1/kiruna/2a45d9 ended: 6 of 6 acknowledged, 0 parked",
      "     40  settled",
      "> backup 0 1 2 3",
      "> wipe 0 1 2",
      "> report",
      "At tick 40",
      "VERSION               STATE    FRAGMENTS  CAN LOSE  HOMES   PARKED",
      "alps/1/kiruna/2a45d9  partial  3 of 6     -         ...###",
      "",
      "> restore 3 0",
      "     40  node 3 restored 0 fragments",
      "     40  node 0 restored 1 fragment",
      "At tick 40",
      "VERSION               STATE     FRAGMENTS  CAN LOSE                HOMES   PARKED",
      "alps/1/kiruna/2a45d9  readable  4 of 6     0 fragments or 0 nodes  #..###",
    ])
  })
}

test "a node that's named twice in a restore gets two lines" with scenarios {
  with_tool(() => {
    expect run_script("backup 3; restore 3 3") == printing([
      "> cluster data=4 parity=2 substitutes=2 seed=1",
      "> backup 3",
      "> restore 3 3",
      "      0  node 3 restored 0 fragments",
      "      0  node 3 restored 0 fragments",
      "At tick 0",
      "Nothing has been uploaded.",
    ])
  })
}

test "a restore uses each node's latest backup, any number of times" with scenarios {
  commands = [
    "upload alps 1 kiruna; wait 40; backup 0 1; wipe 0 1; backup 0; restore 0 1; report",
    "wipe 1; restore 1",
  ].join("; ")

  with_tool(() => {
    expect run_quietly(commands) == printing([
      "At tick 40",
      "VERSION               STATE     FRAGMENTS  CAN LOSE              HOMES   PARKED",
      "alps/1/kiruna/2a45d9  readable  5 of 6     1 fragment or 1 node  .#####",
      "",
      "At tick 40",
      "VERSION               STATE     FRAGMENTS  CAN LOSE              HOMES   PARKED",
      "alps/1/kiruna/2a45d9  readable  5 of 6     1 fragment or 1 node  .#####",
    ])
  })
}

test "restored fragments let a scene be rebuilt, but not one that's newer than the backup"
    with scenarios {
  commands = [
    "upload alps 1 kiruna; wait 40; backup 0 3; upload nile 1 kiruna; wait 100",
    "wipe 0 1 2; wait 200; report",
    "restore 0 3; wait 300",
  ].join("; ")

  with_tool(() => {
    expect run_quietly(commands) == printing([
      "At tick 340",
      "VERSION               STATE    FRAGMENTS  CAN LOSE  HOMES   PARKED",
      "alps/1/kiruna/2a45d9  partial  3 of 6     -         ...###",
      "nile/1/kiruna/e757e9  partial  3 of 6     -         ...###",
      "",
      "At tick 640",
      "VERSION               STATE     FRAGMENTS  CAN LOSE                HOMES   PARKED",
      "alps/1/kiruna/2a45d9  readable  6 of 6     2 fragments or 2 nodes  ######",
      "nile/1/kiruna/e757e9  partial   3 of 6     -                       ...###",
    ])
  })
}

test "a substitute that's down is restored, and sends its fragment home once it's up"
    with scenarios {
  commands = [
    "crash 0; upload alps 1 kiruna; wait 100; crash 6; backup 6; wipe 6; report",
    "restore 6; report",
    "restart 6; report",
    "restart 0; wait 300",
  ].join("; ")

  with_tool(() => {
    expect run_quietly(commands) == printing([
      "At tick 100; down: 0 6",
      "VERSION               STATE     FRAGMENTS  CAN LOSE              HOMES   PARKED",
      "alps/1/kiruna/2a45d9  readable  5 of 6     1 fragment or 1 node  .#####",
      "",
      "At tick 100; down: 0 6",
      "VERSION               STATE     FRAGMENTS  CAN LOSE              HOMES   PARKED",
      "alps/1/kiruna/2a45d9  readable  5 of 6     1 fragment or 1 node  .#####  0 on node 6",
      "",
      "At tick 100; down: 0",
      "VERSION               STATE     FRAGMENTS  CAN LOSE                HOMES   PARKED",
      "alps/1/kiruna/2a45d9  readable  6 of 6     2 fragments or 2 nodes  .#####  0 on node 6",
      "",
      "At tick 400",
      "VERSION               STATE     FRAGMENTS  CAN LOSE                HOMES   PARKED",
      "alps/1/kiruna/2a45d9  readable  6 of 6     2 fragments or 2 nodes  ######",
    ])
  })
}

test "a restored stand-in isn't announced or counted again" with scenarios {
  commands = [
    "cluster stand-in-after=200; upload alps 1 kiruna; wait 40; crash 0; wait 400",
    "backup 6; wipe 6; report",
    "restore 6; wait 400",
  ].join("; ")

  with_tool(() => {
    expect run_quietly(commands) == printing([
      "At tick 440; down: 0; stand-ins made: 1",
      "VERSION               STATE     FRAGMENTS  CAN LOSE              HOMES   PARKED",
      "alps/1/kiruna/2a45d9  readable  5 of 6     1 fragment or 1 node  x#####",
      "",
      "At tick 840; down: 0; stand-ins made: 1",
      "VERSION               STATE     FRAGMENTS  CAN LOSE                HOMES   PARKED",
      "alps/1/kiruna/2a45d9  readable  6 of 6     2 fragments or 2 nodes  x#####  0 on node 6",
    ])
    output = run_script(commands).stdout
    expect output.count("made a stand-in") == 1
  })
}

test "restored fragments of a replaced version are discarded again" with scenarios {
  commands = [
    "upload alps 1 kiruna; wait 40; backup 0 1 2 3; upload alps 2 troll; wait 300; report",
    "restore 0 1 2 3; report",
    "wait 300",
  ].join("; ")

  with_tool(() => {
    expect run_quietly(commands) == printing([
      "At tick 340",
      "VERSION               STATE     FRAGMENTS  CAN LOSE                HOMES   PARKED",
      "alps/1/kiruna/2a45d9  gone      0 of 6     -                       ......",
      "alps/2/troll/1152e5   readable  6 of 6     2 fragments or 2 nodes  ######",
      "",
      "At tick 340",
      "VERSION               STATE     FRAGMENTS  CAN LOSE                HOMES   PARKED",
      "alps/1/kiruna/2a45d9  readable  4 of 6     0 fragments or 0 nodes  ####..",
      "alps/2/troll/1152e5   readable  6 of 6     2 fragments or 2 nodes  ######",
      "",
      "At tick 640",
      "VERSION               STATE     FRAGMENTS  CAN LOSE                HOMES   PARKED",
      "alps/1/kiruna/2a45d9  gone      0 of 6     -                       ......",
      "alps/2/troll/1152e5   readable  6 of 6     2 fragments or 2 nodes  ######",
    ])
  })
}
