// A node drops nothing of its backup on answers from before a restore, and waits 40 ticks longer
// to release it.
import server/scenarios
import ../main { printing, run_quietly, run_script, with_tool }

// Revision 2 has replaced revision 1. While node 7 is down, each survey lasts as long as it can, so
// the nodes have answers that they haven't yet acted on.
const replaced = "upload alps 1 kiruna; settle; backup 0 1 2 3 4 5; upload alps 2 troll; settle"
  + "; crash 7; wait 50"

// Likewise, once node 6 has sent a parked fragment home, and released it.
const gone_home =
  "crash 0; upload alps 1 kiruna; settle; backup 6; restart 0; settle; crash 7; wait 50"

test "a restored version isn't discarded for one that was lost just before" with scenarios {
  commands = "{replaced}; wipe 0 1 2; restore 0 1 2 3 4 5"
  rows: List<Text> = [
    "VERSION               STATE     FRAGMENTS  CAN LOSE                HOMES   PARKED",
    "alps/1/kiruna/2a45d9  readable  6 of 6     2 fragments or 2 nodes  ######",
    "alps/2/troll/1152e5   partial   3 of 6     -                       ...###",
  ]

  with_tool(() => {
    table = rows.join("\n")
    expect run_quietly("{commands}; report; wait 300")
      == printing(["At tick 210; down: 7", table, "", "At tick 510; down: 7", table])
    output = run_script("{commands}; settle; read alps").stdout
    expect output.contains("desk read alps/1/kiruna/2a45d9")
  })
}

test "a restored copy isn't released to a home that crashed just before" with scenarios {
  with_tool(() => {
    expect run_quietly("{gone_home}; crash 0 1 2; restore 6; report; wait 300") == printing([
      "At tick 170; down: 0 1 2 7",
      "VERSION               STATE     FRAGMENTS  CAN LOSE                HOMES   PARKED",
      "alps/1/kiruna/2a45d9  readable  4 of 6     0 fragments or 0 nodes  xxx###  0 on node 6",
      "",
      "At tick 470; down: 0 1 2 7",
      "VERSION               STATE     FRAGMENTS  CAN LOSE                HOMES   PARKED",
      "alps/1/kiruna/2a45d9  readable  4 of 6     0 fragments or 0 nodes  xxx###  0 on node 6",
    ])
  })
}

test "a restore also keeps the backup's fragments that were still on the disk" with scenarios {
  commands = [
    "crash 7; upload alps 1 kiruna; wait 40; backup 0 1 2 3 4 5; upload alps 2 troll; wait 100",
    "report; wipe 0 1 2; restore 0 1 2 3 4 5; wait 300",
  ].join("; ")

  with_tool(() => {
    expect run_quietly(commands) == printing([
      "At tick 140; down: 7",
      "VERSION               STATE     FRAGMENTS  CAN LOSE                HOMES   PARKED",
      "alps/1/kiruna/2a45d9  readable  6 of 6     2 fragments or 2 nodes  ######",
      "alps/2/troll/1152e5   readable  6 of 6     2 fragments or 2 nodes  ######",
      "",
      "At tick 440; down: 7",
      "VERSION               STATE     FRAGMENTS  CAN LOSE                HOMES   PARKED",
      "alps/1/kiruna/2a45d9  readable  6 of 6     2 fragments or 2 nodes  ######",
      "alps/2/troll/1152e5   partial   3 of 6     -                       ...###",
    ])
  })
}

test "just enough restored fragments are kept, and the rest are rebuilt" with scenarios {
  with_tool(() => {
    expect run_quietly("{replaced}; wipe 0 1 2; restore 2 3 4 5; report; wait 300") == printing([
      "At tick 210; down: 7",
      "VERSION               STATE     FRAGMENTS  CAN LOSE                HOMES   PARKED",
      "alps/1/kiruna/2a45d9  readable  4 of 6     0 fragments or 0 nodes  ..####",
      "alps/2/troll/1152e5   partial   3 of 6     -                       ...###",
      "",
      "At tick 510; down: 7",
      "VERSION               STATE     FRAGMENTS  CAN LOSE                HOMES   PARKED",
      "alps/1/kiruna/2a45d9  readable  6 of 6     2 fragments or 2 nodes  ######",
      "alps/2/troll/1152e5   partial   3 of 6     -                       ...###",
    ])
  })
}

test "answers from after a restore discard and release its fragments as usual" with scenarios {
  with_tool(() => {
    expect run_quietly("{replaced}; restore 0 1 2 3 4 5; wait 200") == printing([
      "At tick 410; down: 7",
      "VERSION               STATE     FRAGMENTS  CAN LOSE                HOMES   PARKED",
      "alps/1/kiruna/2a45d9  gone      0 of 6     -                       ......",
      "alps/2/troll/1152e5   readable  6 of 6     2 fragments or 2 nodes  ######",
    ])
    expect run_quietly("{gone_home}; restore 6; wait 200") == printing([
      "At tick 370; down: 7",
      "VERSION               STATE     FRAGMENTS  CAN LOSE                HOMES   PARKED",
      "alps/1/kiruna/2a45d9  readable  6 of 6     2 fragments or 2 nodes  ######",
    ])
  })
}

// Revision 1 is backed up while some of it is parked. Node 6's surveys are then put out of step, so
// that it asks the homes after the restore, but before they discard what their backups lack.
fn restore_after_outage(absent: Str, backed_up: Str) -> Text {
  [
    "crash {absent} 7; upload alps 1 kiruna; wait 80; backup {backed_up}; restart {absent}",
    "wait 20; crash 6; restart 6; upload alps 2 troll; wait 75; wipe 0 1 2; restore {backed_up}",
  ].join("; ")
}

test "a restored copy isn't released to a home that's about to discard it" with scenarios {
  commands =
    each(restore_after_outage("3 4 5", "0 1 2 3 4 5 6 7"), restore_after_outage("5", "0 1 2 6"))
  with_tool(() => {
    expect run_quietly("{commands}; wait 400") == printing([
      "At tick 575; down: 7",
      "VERSION               STATE     FRAGMENTS  CAN LOSE                HOMES   PARKED",
      "alps/1/kiruna/2a45d9  readable  6 of 6     2 fragments or 2 nodes  ######",
      "alps/2/troll/1152e5   partial   3 of 6     -                       ...###",
    ])
    output = run_script("{commands}; settle; read alps").stdout
    expect output.contains("desk read alps/1/kiruna/2a45d9")
  })
}

// Node 6 is backed up with fragment 0, and has since released it.
const released = "crash 0; upload alps 1 kiruna; wait 80; backup 6; restart 0; wait 120"

test "a restored copy is released, but not within 40 ticks of its last restore" with scenarios {
  (commands, tick) = each(("wait 10; restore 6", 210), ("restore 6; wait 30; restore 6", 230))
  with_tool(() => {
    expect run_quietly("{released}; {commands}; wait 40; report; wait 160") == printing([
      "At tick {tick + 40}",
      "VERSION               STATE     FRAGMENTS  CAN LOSE                HOMES   PARKED",
      "alps/1/kiruna/2a45d9  readable  6 of 6     2 fragments or 2 nodes  ######  0 on node 6",
      "",
      "At tick {tick + 200}",
      "VERSION               STATE     FRAGMENTS  CAN LOSE                HOMES   PARKED",
      "alps/1/kiruna/2a45d9  readable  6 of 6     2 fragments or 2 nodes  ######",
    ])
  })
}

// The repeated upload gives up on home 0, and parks the fragment just after the wipe.
test "a restored copy's wait outlasts a wipe, if the fragment is parked there again"
    with scenarios {
  commands = "{released}; crash 0; upload alps 1 kiruna; wait 23; restore 6; wipe 6; restart 0"
  with_tool(() => {
    expect run_quietly("{commands}; wait 40").stdout.ends_with("######  0 on node 6\n")
    expect run_quietly("{commands}; wait 200").stdout.ends_with("######\n")
  })
}

test "a restored copy is sent home while it waits for its release" with scenarios {
  with_tool(() => {
    expect run_quietly("{released}; wait 30; wipe 0 1 2; restore 6; wait 35") == printing([
      "At tick 265",
      "VERSION               STATE     FRAGMENTS  CAN LOSE                HOMES   PARKED",
      "alps/1/kiruna/2a45d9  readable  6 of 6     2 fragments or 2 nodes  ######  0 on node 6",
    ])
  })
}

test "a copy that the restored backup lacks doesn't wait for its release" with scenarios {
  commands = "backup 6; crash 0; upload alps 1 kiruna; wait 80; restart 0; wait 30; restore 6"
  with_tool(() => {
    expect run_quietly("{commands}; wait 30") == printing([
      "At tick 140",
      "VERSION               STATE     FRAGMENTS  CAN LOSE                HOMES   PARKED",
      "alps/1/kiruna/2a45d9  readable  6 of 6     2 fragments or 2 nodes  ######",
    ])
  })
}

test "a restored copy doesn't wait 40 ticks for its discard" with scenarios {
  with_tool(() => {
    expect run_quietly("{released}; upload alps 2 troll; wait 190; restore 6; wait 30")
      == printing([
        "At tick 420",
        "VERSION               STATE     FRAGMENTS  CAN LOSE                HOMES   PARKED",
        "alps/1/kiruna/2a45d9  gone      0 of 6     -                       ......",
        "alps/2/troll/1152e5   readable  6 of 6     2 fragments or 2 nodes  ######",
      ])
  })
}
