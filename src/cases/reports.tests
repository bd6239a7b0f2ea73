// What a report says of a version, and what it won't promise.
import server/scenarios
import ../main { printing, run_quietly, with_tool }

test "the winner of a tie is out of reach in a crash, and readable behind a cut" with scenarios {
  commands = [
    "upload alps 1 troll; settle; upload alps 1 kiruna; wait 300; crash 0 1 2; report",
    "restart 0 1 2; wait 100; partition 0 1 2 3",
  ].join("; ")

  with_tool(() => {
    expect run_quietly(commands) == printing([
      "At tick 340; down: 0 1 2",
      "VERSION               STATE         FRAGMENTS  CAN LOSE  HOMES   PARKED",
      "alps/1/kiruna/2a45d9  gone          0 of 6     -         ......",
      "alps/1/troll/ebeeeb   out of reach  3 of 6     -         xxx###",
      "",
      "At tick 440; cut off: 0 1 2 3",
      "VERSION               STATE                    FRAGMENTS  CAN LOSE                HOMES   PARKED",
      "alps/1/kiruna/2a45d9  gone                     0 of 6     -                       ......",
      "alps/1/troll/ebeeeb   readable behind the cut  4 of 6     0 fragments or 0 nodes  ####xx",
    ])
  })
}

test "a fragment that's parked twice is listed twice, and counted once" with scenarios {
  parked = "crash 0 1; upload alps 1 kiruna; settle"
  with_tool(() => {
    expect run_quietly("{parked}; crash 7; upload alps 1 kiruna; settle; restart 7") == printing([
      "At tick 120; down: 0 1",
      "VERSION               STATE     FRAGMENTS  CAN LOSE                HOMES   PARKED",
      "alps/1/kiruna/2a45d9  readable  6 of 6     2 fragments or 2 nodes  ..####  0 1 on node 6, 1 on node 7",
    ])
  })
}

test "a version is at risk if the parked copies that it needs are about to be released"
    with scenarios {
  commands = [
    "cluster substitutes=4; crash 0 1 2 9; upload alps 1 kiruna; settle",
    "restart 0 1 2; wait 80; wipe 0 1 2; report; settle",
  ].join("; ")

  with_tool(() => {
    expect run_quietly(commands) == printing([
      "At tick 120; down: 9",
      "VERSION               STATE    FRAGMENTS  CAN LOSE  HOMES   PARKED",
      "alps/1/kiruna/2a45d9  at risk  3 of 6     -         ...###  (1) on node 7, (2) on node 8",
      "",
      "At tick 160; down: 9",
      "VERSION               STATE    FRAGMENTS  CAN LOSE  HOMES   PARKED",
      "alps/1/kiruna/2a45d9  partial  3 of 6     -         ...###",
    ])
  })
}

// Home 2 is about to discard revision 2 for revision 3, which home 1 has lost. If revision 2 is
// uploaded again, home 0 can find it fully stored just before that, and discard revision 1.
test "a report doesn't promise a restored version that a later upload can cost" with scenarios {
  commands = [
    "cluster data=3 parity=0 substitutes=1; crash 3; upload alps 1 kiruna; wait 10; backup 0 1 2",
    "upload alps 2 troll; upload alps 3 kiruna; wait 3; crash 2; restart 2; wait 45",
    "wipe 1; restore 0 1 2",
  ].join("; ")

  sequel = "upload alps 2 troll; wait 3; partition 1; wait 41; heal; wait 400"
  with_tool(() => {
    expect run_quietly("{commands}; {sequel}").stdout.count(" partial ") == 3
    expect run_quietly(commands) == printing([
      "At tick 58; down: 3",
      "VERSION               STATE    FRAGMENTS  CAN LOSE  HOMES  PARKED",
      "alps/1/kiruna/2a45d9  at risk  3 of 3     -         ###",
      "alps/2/troll/1152e5   partial  2 of 3     -         #.#",
      "alps/3/kiruna/6eae73  partial  2 of 3     -         #.#",
    ])
  })
}
