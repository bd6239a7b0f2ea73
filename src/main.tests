// These tests run the real main on a simulated machine.
import server/scenarios { CommandResult, run_command }
import ./runs { script_text }

const outage: Str = embed "../examples/outage.txt"
const outage_output: Str = embed "../examples/outage.out"
const stand_ins: Str = embed "../examples/stand-ins.txt"
const stand_ins_output: Str = embed "../examples/stand-ins.out"
const backup: Str = embed "../examples/backup.txt"
const backup_output: Str = embed "../examples/backup.out"

fn with_tool(scene: fn()) {
  scenarios.run(main, autostart: false, files: [("outage.txt", outage)], scene)
}

test "the example script prints its transcript" with scenarios {
  with_tool(() => {
    expect run_command("run outage.txt") == CommandResult { stdout: outage_output }
  })
}

test "so does the example of stand-ins" with scenarios {
  with_tool(() => {
    expect run_command("run -", input: stand_ins) == CommandResult { stdout: stand_ins_output }
  })
}

test "so does the example of backups" with scenarios {
  with_tool(() => {
    expect run_command("run -", input: backup) == CommandResult { stdout: backup_output }
  })
}

test "a storm's printed script replays it exactly" with scenarios {
  options = each(
    "storm --seed 7 --incidents 15 --data 3 --parity 1",
    "storm --seed 0 --incidents 5",
    "storm --seed 7 --stand-in-after 40",
  )
  with_tool(() => {
    direct = run_command(options)
    expect direct.exit_code == 0 and direct.stdout.contains("  settled")
    expect run_command("run -", input: run_command("{options} --print-script").stdout) == direct
  })
}

test "a quiet run prints only the report" with scenarios {
  with_tool(() => {
    expect run_command("run - --quiet", input: "crash 3\nread alps")
      == CommandResult { stdout: "At tick 201; down: 3\nNothing has been uploaded.\n" }
  })
}

test "a mistake is refused before anything runs" with scenarios {
  with_tool(() => {
    expect run_script("settle; wipe 9")
      == CommandResult { exit_code: 2, stderr: "fragments: line 2: '9' isn't a node from 0 to 7\n" }
    expect run_command("run x")
      == CommandResult { exit_code: 2, stderr: "fragments: \"x\": no such file or folder\n" }
    expect run_command("storm --data 255") is CommandResult { exit_code: 2, stdout: "", .. }
  })
}

test "a run says so when a read fails, or the nodes can't settle" with scenarios {
  with_tool(() => {
    commands = "upload a-1.b_2 1 troll; settle; wipe 0; network loss=100; read a-1.b_2; settle"
    output = run_script(commands).stdout
    expect output.contains("desk couldn't read any version of a-1.b_2\n")
    expect output.contains("still not settled after 10000 ticks\n")
  })
}

fn run_script(commands: Str) -> CommandResult { run_command("run -", input: script_text(commands)) }

fn run_quietly(commands: Str) -> CommandResult {
  run_command("--quiet run -", input: script_text(commands))
}

fn printing(lines: [Str]) -> CommandResult { CommandResult { stdout: lines.join("\n") + "\n" } }

test "a version isn't discarded for one that its homes held only in turn" with scenarios {
  commands = [
    "cluster data=2 parity=1 substitutes=2; crash 0 1 2 4; upload alps 1 troll; wait 85",
    "restart 0; upload alps 2 troll stop-after=1; wait 7; wipe 0; crash 0",
    "partition 1 troll; restart 1; upload alps 2 troll stop-after=2; wait 4; heal; wait 5",
    "wipe 1; crash 1",
    "partition 2 troll; restart 2; upload alps 2 troll; wait 4; crash troll; heal; wait 395",
  ].join("; ")

  with_tool(() => {
    expect run_quietly(commands) == printing([
      "At tick 500; down: 0 1 4",
      "VERSION              STATE     FRAGMENTS  CAN LOSE               HOMES  PARKED",
      "alps/1/troll/ebeeeb  readable  3 of 3     1 fragment or 0 nodes  ..#    0 1 on node 3",
      "alps/2/troll/1152e5  partial   1 of 3     -                      ..#",
    ])
    expect run_quietly("{commands}; restart 0 1 4; wait 500") == printing([
      "At tick 1000",
      "VERSION              STATE     FRAGMENTS  CAN LOSE              HOMES  PARKED",
      "alps/1/troll/ebeeeb  readable  3 of 3     1 fragment or 1 node  ###",
      "alps/2/troll/1152e5  partial   1 of 3     -                     ..#",
    ])
  })
}

test "a substitute that's down doesn't hold up a discard, and a wipe only delays it"
    with scenarios {
  (commands, tick) = each(
    ("wait 85; upload alps 2 troll; wait 203", 288),
    ("wait 70; upload alps 2 troll; wait 25; wipe 0; wait 905", 1000),
  )
  with_tool(() => {
    expect run_quietly("crash 7; upload alps 1 kiruna; {commands}") == printing([
      "At tick {tick}; down: 7",
      "VERSION               STATE     FRAGMENTS  CAN LOSE                HOMES   PARKED",
      "alps/1/kiruna/2a45d9  gone      0 of 6     -                       ......",
      "alps/2/troll/1152e5   readable  6 of 6     2 fragments or 2 nodes  ######",
    ])
  })
}

test "a fault on a station that nothing uses is refused" with scenarios {
  (commands, line, name) = each(
    ("upload alps 1 kiruna; settle; crash node3; read alps", 3, "node3"),
    ("partition 0 kirunna; upload alps 1 kiruna; wait 400", 1, "kirunna"),
    ("upload alps 1 kiruna; settle; partition desk; read alps troll", 3, "desk"),
  )
  stderr = "fragments: line {line}: '{name}' isn't a station that an upload or a read uses\n"
  with_tool(() => {
    expect run_script(commands) == CommandResult { exit_code: 2, stderr }
  })
}

test "a fault may name a station before it's used" with scenarios {
  faults = "crash kiruna; partition desk troll"
  with_tool(() => {
    expect run_quietly("{faults}; upload alps 1 kiruna; read alps; read alps troll; wait 300; heal")
      == printing([
        "At tick 300",
        "VERSION               STATE     FRAGMENTS  CAN LOSE                HOMES   PARKED",
        "alps/1/kiruna/2a45d9  readable  6 of 6     2 fragments or 2 nodes  ######",
      ])
  })
}

test "stand-ins restore the margin, and a scene then outlasts two more losses" with scenarios {
  commands = [
    "cluster stand-in-after=200; upload nile 1 kiruna; upload alps 1 kiruna; wait 40",
    "crash 0 2; wait 190; report",
    "wait 210; report",
    "crash 1 3",
  ].join("; ")

  with_tool(() => {
    expect run_quietly(commands) == printing([
      "At tick 230; down: 0 2; stand-ins made: 0",
      "VERSION               STATE     FRAGMENTS  CAN LOSE                HOMES   PARKED",
      "alps/1/kiruna/2a45d9  readable  4 of 6     0 fragments or 0 nodes  x#x###",
      "nile/1/kiruna/e757e9  readable  4 of 6     0 fragments or 0 nodes  x#x###",
      "",
      "At tick 440; down: 0 2; stand-ins made: 4",
      "VERSION               STATE     FRAGMENTS  CAN LOSE                HOMES   PARKED",
      "alps/1/kiruna/2a45d9  readable  6 of 6     2 fragments or 2 nodes  x#x###  0 on node 6, 2 on node 7",
      "nile/1/kiruna/e757e9  readable  6 of 6     2 fragments or 2 nodes  x#x###  0 on node 6, 2 on node 7",
      "",
      "At tick 440; down: 0 1 2 3; stand-ins made: 4",
      "VERSION               STATE     FRAGMENTS  CAN LOSE                HOMES   PARKED",
      "alps/1/kiruna/2a45d9  readable  4 of 6     0 fragments or 0 nodes  xxxx##  0 on node 6, 2 on node 7",
      "nile/1/kiruna/e757e9  readable  4 of 6     0 fragments or 0 nodes  xxxx##  0 on node 6, 2 on node 7",
    ])
  })
}

test "an answer from the home, or a wipe of the substitutes, puts a stand-in off" with scenarios {
  commands = [
    "cluster stand-in-after=200; upload alps 1 kiruna; wait 40; crash 0; wait 150",
    "restart 0; wait 100; crash 0; wait 150; report",
    "wipe 6 7; wait 150; report",
    "wait 250",
  ].join("; ")

  with_tool(() => {
    expect run_quietly(commands) == printing([
      "At tick 440; down: 0; stand-ins made: 0",
      "VERSION               STATE     FRAGMENTS  CAN LOSE              HOMES   PARKED",
      "alps/1/kiruna/2a45d9  readable  5 of 6     1 fragment or 1 node  x#####",
      "",
      "At tick 590; down: 0; stand-ins made: 0",
      "VERSION               STATE     FRAGMENTS  CAN LOSE              HOMES   PARKED",
      "alps/1/kiruna/2a45d9  readable  5 of 6     1 fragment or 1 node  x#####",
      "",
      "At tick 840; down: 0; stand-ins made: 1",
      "VERSION               STATE     FRAGMENTS  CAN LOSE                HOMES   PARKED",
      "alps/1/kiruna/2a45d9  readable  6 of 6     2 fragments or 2 nodes  x#####  0 on node 6",
    ])
  })
}

test "a stand-in stays with its keeper until its home has the fragment" with scenarios {
  commands = [
    "cluster stand-in-after=200; upload alps 1 kiruna; wait 40; crash 2; wait 400",
    "crash 0; wait 400; report",
    "restart 2; wait 400; report",
    "wipe 0; restart 0; wait 400",
  ].join("; ")

  with_tool(() => {
    expect run_quietly(commands) == printing([
      "At tick 840; down: 0 2; stand-ins made: 2",
      "VERSION               STATE     FRAGMENTS  CAN LOSE                HOMES   PARKED",
      "alps/1/kiruna/2a45d9  readable  6 of 6     2 fragments or 2 nodes  x#x###  2 on node 6, 0 on node 7",
      "",
      "At tick 1240; down: 0; stand-ins made: 2",
      "VERSION               STATE     FRAGMENTS  CAN LOSE                HOMES   PARKED",
      "alps/1/kiruna/2a45d9  readable  6 of 6     2 fragments or 2 nodes  x#####  0 on node 7",
      "",
      "At tick 1640; stand-ins made: 2",
      "VERSION               STATE     FRAGMENTS  CAN LOSE                HOMES   PARKED",
      "alps/1/kiruna/2a45d9  readable  6 of 6     2 fragments or 2 nodes  ######",
    ])
  })
}

test "a keeper makes its own copy of what another substitute holds" with scenarios {
  commands = [
    "cluster stand-in-after=200; crash 0 2; upload alps 1 kiruna; wait 520; report",
    "crash 6; wait 400; report",
    "restart 6; wait 400",
  ].join("; ")

  with_tool(() => {
    expect run_quietly(commands) == printing([
      "At tick 520; down: 0 2; stand-ins made: 1",
      "VERSION               STATE     FRAGMENTS  CAN LOSE                HOMES   PARKED",
      "alps/1/kiruna/2a45d9  readable  6 of 6     2 fragments or 2 nodes  .#.###  0 2 on node 6, 2 on node 7",
      "",
      "At tick 920; down: 0 2 6; stand-ins made: 2",
      "VERSION               STATE     FRAGMENTS  CAN LOSE               HOMES   PARKED",
      "alps/1/kiruna/2a45d9  readable  6 of 6     2 fragments or 1 node  .#.###  0 2 on node 6, 0 2 on node 7",
      "",
      "At tick 1320; down: 0 2; stand-ins made: 2",
      "VERSION               STATE     FRAGMENTS  CAN LOSE                HOMES   PARKED",
      "alps/1/kiruna/2a45d9  readable  6 of 6     2 fragments or 2 nodes  .#.###  0 2 on node 6, 0 2 on node 7",
    ])
  })
}

test "older and partial versions get no new stand-ins" with scenarios {
  commands = [
    "cluster stand-in-after=200; upload alps 1 kiruna; wait 40; crash 5; wait 400",
    "upload alps 2 troll stop-after=4; upload alps 3 kiruna stop-after=3; wait 480",
    "report",
    "restart 5; wait 400",
  ].join("; ")

  with_tool(() => {
    expect run_quietly(commands) == printing([
      "At tick 920; down: 5; stand-ins made: 2",
      "VERSION               STATE     FRAGMENTS  CAN LOSE                HOMES   PARKED",
      "alps/1/kiruna/2a45d9  readable  6 of 6     2 fragments or 2 nodes  #####x  5 on node 6",
      "alps/2/troll/1152e5   readable  6 of 6     2 fragments or 2 nodes  #####.  5 on node 6",
      "alps/3/kiruna/6eae73  partial   3 of 6     -                       ###...",
      "",
      "At tick 1320; stand-ins made: 2",
      "VERSION               STATE     FRAGMENTS  CAN LOSE                HOMES   PARKED",
      "alps/1/kiruna/2a45d9  gone      0 of 6     -                       ......",
      "alps/2/troll/1152e5   readable  6 of 6     2 fragments or 2 nodes  ######",
      "alps/3/kiruna/6eae73  partial   3 of 6     -                       ###...",
    ])
  })
}

test "substitutes share more missing homes than there are of them" with scenarios {
  commands = [
    "cluster data=2 parity=3 substitutes=2 stand-in-after=200; upload alps 1 kiruna",
    "wait 40; crash 0 1 3; wait 400",
  ].join("; ")

  with_tool(() => {
    expect run_quietly(commands) == printing([
      "At tick 440; down: 0 1 3; stand-ins made: 3",
      "VERSION               STATE     FRAGMENTS  CAN LOSE                HOMES  PARKED",
      "alps/1/kiruna/2a45d9  readable  5 of 5     3 fragments or 2 nodes  xx#x#  0 3 on node 5, 1 on node 6",
    ])
  })
}

test "each side of a partition makes its own stand-ins" with scenarios {
  commands = [
    "cluster data=2 parity=2 substitutes=2 stand-in-after=200; upload alps 1 kiruna",
    "wait 40; partition 0 1 4; wait 400; report",
    "heal; wait 400",
  ].join("; ")

  with_tool(() => {
    expect run_quietly(commands) == printing([
      "At tick 440; cut off: 0 1 4; stand-ins made: 4",
      "VERSION               STATE     FRAGMENTS  CAN LOSE               HOMES  PARKED",
      "alps/1/kiruna/2a45d9  readable  4 of 4     2 fragments or 1 node  xx##   2 3 on node 4, 0 1 on node 5",
      "",
      "At tick 840; stand-ins made: 4",
      "VERSION               STATE     FRAGMENTS  CAN LOSE                HOMES  PARKED",
      "alps/1/kiruna/2a45d9  readable  4 of 4     2 fragments or 2 nodes  ####",
    ])
  })
}

test "the count is reported even where no stand-in can be made" with scenarios {
  with_tool(() => {
    expect run_quietly("cluster stand-in-after=40")
      == printing(["At tick 0; stand-ins made: 0", "Nothing has been uploaded."])
    alone = "cluster substitutes=0 stand-in-after=40; upload a 1 s; wait 9; crash 0; wait 400"
    expect run_quietly(alone).stdout.starts_with("At tick 409; down: 0; stand-ins made: 0\n")
  })
}

test "a delay that's too short is refused before anything runs" with scenarios {
  stderr = "fragments: line 1: stand-in-after has to be from 40 to 4294967295\n"
  with_tool(() => {
    expect run_script("cluster stand-in-after=39; upload alps 1 kiruna")
      == CommandResult { exit_code: 2, stderr }
  })
}

test "a storm's delay adds only that setting to its script" with scenarios {
  with_tool(() => {
    plain = run_command("storm --print-script").stdout
    expect run_command("storm --print-script --stand-in-after 4294967295").stdout
      == plain.replace(" seed=1\n", " seed=1 stand-in-after=4294967295\n")
  })
}

test "a storm refuses any other delay with the range" with scenarios {
  delay = each(" 39", "=39", "=-40", "=4294967296", "=99999999999999999999", "=soon", "=")
  stderr = "fragments: --stand-in-after has to be from 40 to 4294967295 (see --help)\n"
  with_tool(() => {
    expect run_command("storm --stand-in-after{delay}") == CommandResult { exit_code: 2, stderr }
  })
}

test "a restore says what it put back, and the report counts that at once" with scenarios {
  commands = "upload alps 1 kiruna; settle; backup 0 1 2 3; wipe 0 1 2; report; restore 3 0"
  with_tool(() => {
    expect run_script(commands) == printing([
      "> cluster data=4 parity=2 substitutes=2 seed=1",
      "> upload alps 1 kiruna size=1000",
      "> settle",
      "      6  upload of alps/1/kiruna/2a45d9 ended: 6 of 6 acknowledged, 0 parked",
      "     40  settled",
      "> backup 0 1 2 3",
      "> wipe 0 1 2",
      "> report",
      "At tick 40",
      "VERSION               STATE    FRAGMENTS  CAN LOSE  HOMES   PARKED",
      "alps/1/kiruna/2a45d9  partial  3 of 6     -         ...###",
      "",
      "> restore 3 0",
      "     40  node 3 restored 0 fragments",
      "     40  node 0 restored 1 fragment",
      "At tick 40",
      "VERSION               STATE     FRAGMENTS  CAN LOSE                HOMES   PARKED",
      "alps/1/kiruna/2a45d9  readable  4 of 6     0 fragments or 0 nodes  #..###",
    ])
  })
}

test "restored fragments let a scene be rebuilt, but not one that's newer than the backup"
    with scenarios {
  commands = [
    "upload alps 1 kiruna; wait 40; backup 0 3; upload nile 1 kiruna; wait 100",
    "wipe 0 1 2; wait 200; report",
    "restore 0 3; wait 300",
  ].join("; ")

  with_tool(() => {
    expect run_quietly(commands) == printing([
      "At tick 340",
      "VERSION               STATE    FRAGMENTS  CAN LOSE  HOMES   PARKED",
      "alps/1/kiruna/2a45d9  partial  3 of 6     -         ...###",
      "nile/1/kiruna/e757e9  partial  3 of 6     -         ...###",
      "",
      "At tick 640",
      "VERSION               STATE     FRAGMENTS  CAN LOSE                HOMES   PARKED",
      "alps/1/kiruna/2a45d9  readable  6 of 6     2 fragments or 2 nodes  ######",
      "nile/1/kiruna/e757e9  partial   3 of 6     -                       ...###",
    ])
  })
}

test "restored fragments of a replaced version are discarded again" with scenarios {
  commands = [
    "upload alps 1 kiruna; wait 40; backup 0 1 2 3; upload alps 2 troll; wait 300; report",
    "restore 0 1 2 3; report",
    "wait 300",
  ].join("; ")

  with_tool(() => {
    expect run_quietly(commands) == printing([
      "At tick 340",
      "VERSION               STATE     FRAGMENTS  CAN LOSE                HOMES   PARKED",
      "alps/1/kiruna/2a45d9  gone      0 of 6     -                       ......",
      "alps/2/troll/1152e5   readable  6 of 6     2 fragments or 2 nodes  ######",
      "",
      "At tick 340",
      "VERSION               STATE     FRAGMENTS  CAN LOSE                HOMES   PARKED",
      "alps/1/kiruna/2a45d9  readable  4 of 6     0 fragments or 0 nodes  ####..",
      "alps/2/troll/1152e5   readable  6 of 6     2 fragments or 2 nodes  ######",
      "",
      "At tick 640",
      "VERSION               STATE     FRAGMENTS  CAN LOSE                HOMES   PARKED",
      "alps/1/kiruna/2a45d9  gone      0 of 6     -                       ......",
      "alps/2/troll/1152e5   readable  6 of 6     2 fragments or 2 nodes  ######",
    ])
  })
}

test "a substitute that's down is restored, and sends its fragment home once it's up"
    with scenarios {
  commands = [
    "crash 0; upload alps 1 kiruna; wait 100; crash 6; backup 6; wipe 6; report",
    "restore 6; report",
    "restart 6; report",
    "restart 0; wait 300",
  ].join("; ")

  with_tool(() => {
    expect run_quietly(commands) == printing([
      "At tick 100; down: 0 6",
      "VERSION               STATE     FRAGMENTS  CAN LOSE              HOMES   PARKED",
      "alps/1/kiruna/2a45d9  readable  5 of 6     1 fragment or 1 node  .#####",
      "",
      "At tick 100; down: 0 6",
      "VERSION               STATE     FRAGMENTS  CAN LOSE              HOMES   PARKED",
      "alps/1/kiruna/2a45d9  readable  5 of 6     1 fragment or 1 node  .#####  0 on node 6",
      "",
      "At tick 100; down: 0",
      "VERSION               STATE     FRAGMENTS  CAN LOSE                HOMES   PARKED",
      "alps/1/kiruna/2a45d9  readable  6 of 6     2 fragments or 2 nodes  .#####  0 on node 6",
      "",
      "At tick 400",
      "VERSION               STATE     FRAGMENTS  CAN LOSE                HOMES   PARKED",
      "alps/1/kiruna/2a45d9  readable  6 of 6     2 fragments or 2 nodes  ######",
    ])
  })
}

test "a restore uses each node's latest backup, any number of times" with scenarios {
  commands = [
    "upload alps 1 kiruna; wait 40; backup 0 1; wipe 0 1; backup 0; restore 0 1; report",
    "wipe 1; restore 1",
  ].join("; ")

  with_tool(() => {
    expect run_quietly(commands) == printing([
      "At tick 40",
      "VERSION               STATE     FRAGMENTS  CAN LOSE              HOMES   PARKED",
      "alps/1/kiruna/2a45d9  readable  5 of 6     1 fragment or 1 node  .#####",
      "",
      "At tick 40",
      "VERSION               STATE     FRAGMENTS  CAN LOSE              HOMES   PARKED",
      "alps/1/kiruna/2a45d9  readable  5 of 6     1 fragment or 1 node  .#####",
    ])
  })
}

test "a restored stand-in isn't announced or counted again" with scenarios {
  commands = [
    "cluster stand-in-after=200; upload alps 1 kiruna; wait 40; crash 0; wait 400",
    "backup 6; wipe 6; report",
    "restore 6; wait 400",
  ].join("; ")

  with_tool(() => {
    expect run_quietly(commands) == printing([
      "At tick 440; down: 0; stand-ins made: 1",
      "VERSION               STATE     FRAGMENTS  CAN LOSE              HOMES   PARKED",
      "alps/1/kiruna/2a45d9  readable  5 of 6     1 fragment or 1 node  x#####",
      "",
      "At tick 840; down: 0; stand-ins made: 1",
      "VERSION               STATE     FRAGMENTS  CAN LOSE                HOMES   PARKED",
      "alps/1/kiruna/2a45d9  readable  6 of 6     2 fragments or 2 nodes  x#####  0 on node 6",
    ])
    output = run_script(commands).stdout
    expect output.count("made a stand-in") == 1
  })
}

test "a restore with no earlier backup is refused, and so is a station's backup" with scenarios {
  (commands, message) = each(
    ("backup 0; restore 0 7; backup 7", "line 3: no earlier line backs up node 7"),
    ("backup kiruna", "line 2: 'kiruna' isn't a node from 0 to 7"),
  )
  with_tool(() => {
    expect run_script("upload alps 1 kiruna; {commands}")
      == CommandResult { exit_code: 2, stderr: "fragments: {message}\n" }
  })
}

// Revision 2 has replaced revision 1. While node 7 is down, each survey lasts as long as it can, so
// the nodes have answers that they haven't yet acted on.
const replaced = "upload alps 1 kiruna; settle; backup 0 1 2 3 4 5; upload alps 2 troll; settle"
  + "; crash 7; wait 50"

// Likewise, once node 6 has returned a parked fragment to its home.
const returned =
  "crash 0; upload alps 1 kiruna; settle; backup 6; restart 0; settle" + "; crash 7; wait 50"

test "a restored version isn't discarded for one that was lost just before" with scenarios {
  commands = "{replaced}; wipe 0 1 2; restore 0 1 2 3 4 5"
  rows: List<Text> = [
    "VERSION               STATE     FRAGMENTS  CAN LOSE                HOMES   PARKED",
    "alps/1/kiruna/2a45d9  readable  6 of 6     2 fragments or 2 nodes  ######",
    "alps/2/troll/1152e5   partial   3 of 6     -                       ...###",
  ]

  with_tool(() => {
    table = rows.join("\n")
    expect run_quietly("{commands}; report; wait 300")
      == printing(["At tick 210; down: 7", table, "", "At tick 510; down: 7", table])
    output = run_script("{commands}; settle; read alps").stdout
    expect output.contains("desk read alps/1/kiruna/2a45d9")
  })
}

test "a restored copy isn't released to a home that crashed just before" with scenarios {
  with_tool(() => {
    expect run_quietly("{returned}; crash 0 1 2; restore 6; report; wait 300") == printing([
      "At tick 170; down: 0 1 2 7",
      "VERSION               STATE     FRAGMENTS  CAN LOSE                HOMES   PARKED",
      "alps/1/kiruna/2a45d9  readable  4 of 6     0 fragments or 0 nodes  xxx###  0 on node 6",
      "",
      "At tick 470; down: 0 1 2 7",
      "VERSION               STATE     FRAGMENTS  CAN LOSE                HOMES   PARKED",
      "alps/1/kiruna/2a45d9  readable  4 of 6     0 fragments or 0 nodes  xxx###  0 on node 6",
    ])
  })
}

test "a restore also keeps the backup's fragments that were still on the disk" with scenarios {
  commands = [
    "crash 7; upload alps 1 kiruna; wait 40; backup 0 1 2 3 4 5; upload alps 2 troll; wait 100",
    "report; wipe 0 1 2; restore 0 1 2 3 4 5; wait 300",
  ].join("; ")

  with_tool(() => {
    expect run_quietly(commands) == printing([
      "At tick 140; down: 7",
      "VERSION               STATE     FRAGMENTS  CAN LOSE                HOMES   PARKED",
      "alps/1/kiruna/2a45d9  readable  6 of 6     2 fragments or 2 nodes  ######",
      "alps/2/troll/1152e5   readable  6 of 6     2 fragments or 2 nodes  ######",
      "",
      "At tick 440; down: 7",
      "VERSION               STATE     FRAGMENTS  CAN LOSE                HOMES   PARKED",
      "alps/1/kiruna/2a45d9  readable  6 of 6     2 fragments or 2 nodes  ######",
      "alps/2/troll/1152e5   partial   3 of 6     -                       ...###",
    ])
  })
}

test "just enough restored fragments are kept, and the rest are rebuilt" with scenarios {
  with_tool(() => {
    expect run_quietly("{replaced}; wipe 0 1 2; restore 2 3 4 5; report; wait 300") == printing([
      "At tick 210; down: 7",
      "VERSION               STATE     FRAGMENTS  CAN LOSE                HOMES   PARKED",
      "alps/1/kiruna/2a45d9  readable  4 of 6     0 fragments or 0 nodes  ..####",
      "alps/2/troll/1152e5   partial   3 of 6     -                       ...###",
      "",
      "At tick 510; down: 7",
      "VERSION               STATE     FRAGMENTS  CAN LOSE                HOMES   PARKED",
      "alps/1/kiruna/2a45d9  readable  6 of 6     2 fragments or 2 nodes  ######",
      "alps/2/troll/1152e5   partial   3 of 6     -                       ...###",
    ])
  })
}

test "answers from after a restore discard and release its fragments as usual" with scenarios {
  with_tool(() => {
    expect run_quietly("{replaced}; restore 0 1 2 3 4 5; wait 200") == printing([
      "At tick 410; down: 7",
      "VERSION               STATE     FRAGMENTS  CAN LOSE                HOMES   PARKED",
      "alps/1/kiruna/2a45d9  gone      0 of 6     -                       ......",
      "alps/2/troll/1152e5   readable  6 of 6     2 fragments or 2 nodes  ######",
    ])
    expect run_quietly("{returned}; restore 6; wait 200") == printing([
      "At tick 370; down: 7",
      "VERSION               STATE     FRAGMENTS  CAN LOSE                HOMES   PARKED",
      "alps/1/kiruna/2a45d9  readable  6 of 6     2 fragments or 2 nodes  ######",
    ])
  })
}

const slow_stand_in = "cluster stand-in-after=20000; upload alps 1 kiruna; settle; crash 0"

test "a quiet run says when settle gives up, in order among its reports" with scenarios {
  gave_up = "  10040  still not settled after 10000 ticks"
  short = [
    "VERSION               STATE     FRAGMENTS  CAN LOSE              HOMES   PARKED",
    "alps/1/kiruna/2a45d9  readable  5 of 6     1 fragment or 1 node  x#####",
  ].join("\n")

  with_tool(() => {
    expect run_quietly("{slow_stand_in}; settle")
      == printing([gave_up, "At tick 10040; down: 0; stand-ins made: 0", short])
    expect run_quietly("{slow_stand_in}; report; settle; report; restart 0; settle") == printing([
      "At tick 40; down: 0; stand-ins made: 0",
      short,
      "",
      gave_up,
      "At tick 10040; down: 0; stand-ins made: 0",
      short,
      "",
      "At tick 10080; stand-ins made: 0",
      "VERSION               STATE     FRAGMENTS  CAN LOSE                HOMES   PARKED",
      "alps/1/kiruna/2a45d9  readable  6 of 6     2 fragments or 2 nodes  ######",
    ])
  })
}

// Revision 1 is backed up while some of it is parked. Node 6's surveys are then put out of step, so
// that it asks the homes after the restore, but before they discard what their backups lack.
fn restore_after_outage(absent: Str, backed_up: Str) -> Text {
  [
    "crash {absent} 7; upload alps 1 kiruna; wait 80; backup {backed_up}; restart {absent}",
    "wait 20; crash 6; restart 6; upload alps 2 troll; wait 75; wipe 0 1 2; restore {backed_up}",
  ].join("; ")
}

test "a restored copy isn't released to a home that's about to discard it" with scenarios {
  commands =
    each(restore_after_outage("3 4 5", "0 1 2 3 4 5 6 7"), restore_after_outage("5", "0 1 2 6"))
  with_tool(() => {
    expect run_quietly("{commands}; wait 400") == printing([
      "At tick 575; down: 7",
      "VERSION               STATE     FRAGMENTS  CAN LOSE                HOMES   PARKED",
      "alps/1/kiruna/2a45d9  readable  6 of 6     2 fragments or 2 nodes  ######",
      "alps/2/troll/1152e5   partial   3 of 6     -                       ...###",
    ])
    output = run_script("{commands}; settle; read alps").stdout
    expect output.contains("desk read alps/1/kiruna/2a45d9")
  })
}

// Node 6 is backed up with fragment 0, and has since released it.
const released = "crash 0; upload alps 1 kiruna; wait 80; backup 6; restart 0; wait 120"

test "a restored copy is released, but not within 40 ticks of its last restore" with scenarios {
  (commands, tick) = each(("wait 10; restore 6", 210), ("restore 6; wait 30; restore 6", 230))
  with_tool(() => {
    expect run_quietly("{released}; {commands}; wait 40; report; wait 160") == printing([
      "At tick {tick + 40}",
      "VERSION               STATE     FRAGMENTS  CAN LOSE                HOMES   PARKED",
      "alps/1/kiruna/2a45d9  readable  6 of 6     2 fragments or 2 nodes  ######  0 on node 6",
      "",
      "At tick {tick + 200}",
      "VERSION               STATE     FRAGMENTS  CAN LOSE                HOMES   PARKED",
      "alps/1/kiruna/2a45d9  readable  6 of 6     2 fragments or 2 nodes  ######",
    ])
  })
}

// The repeated upload gives up on home 0, and parks the fragment just after the wipe.
test "the wait outlasts a wipe, if the fragment is parked there again" with scenarios {
  commands = "{released}; crash 0; upload alps 1 kiruna; wait 23; restore 6; wipe 6; restart 0"
  with_tool(() => {
    expect run_quietly("{commands}; wait 40").stdout.ends_with("######  0 on node 6\n")
    expect run_quietly("{commands}; wait 200").stdout.ends_with("######\n")
  })
}

test "a restored copy is sent home while it waits" with scenarios {
  with_tool(() => {
    expect run_quietly("{released}; wait 30; wipe 0 1 2; restore 6; wait 35") == printing([
      "At tick 265",
      "VERSION               STATE     FRAGMENTS  CAN LOSE                HOMES   PARKED",
      "alps/1/kiruna/2a45d9  readable  6 of 6     2 fragments or 2 nodes  ######  0 on node 6",
    ])
  })
}

test "a copy that the restored backup lacks doesn't wait" with scenarios {
  commands = "backup 6; crash 0; upload alps 1 kiruna; wait 80; restart 0; wait 30; restore 6"
  with_tool(() => {
    expect run_quietly("{commands}; wait 30") == printing([
      "At tick 140",
      "VERSION               STATE     FRAGMENTS  CAN LOSE                HOMES   PARKED",
      "alps/1/kiruna/2a45d9  readable  6 of 6     2 fragments or 2 nodes  ######",
    ])
  })
}

test "nor does the discard of a restored copy" with scenarios {
  with_tool(() => {
    expect run_quietly("{released}; upload alps 2 troll; wait 190; restore 6; wait 30")
      == printing([
        "At tick 420",
        "VERSION               STATE     FRAGMENTS  CAN LOSE                HOMES   PARKED",
        "alps/1/kiruna/2a45d9  gone      0 of 6     -                       ......",
        "alps/2/troll/1152e5   readable  6 of 6     2 fragments or 2 nodes  ######",
      ])
  })
}

// Home 2 is about to discard revision 2 for revision 3, which home 1 has lost. If revision 2 is
// uploaded again, home 0 can find it fully stored just before that, and discard revision 1.
test "a report doesn't promise a restored version that a later upload can cost" with scenarios {
  commands = [
    "cluster data=3 parity=0 substitutes=1; crash 3; upload alps 1 kiruna; wait 10; backup 0 1 2",
    "upload alps 2 troll; upload alps 3 kiruna; wait 3; crash 2; restart 2; wait 45",
    "wipe 1; restore 0 1 2",
  ].join("; ")

  sequel = "upload alps 2 troll; wait 3; partition 1; wait 41; heal; wait 400"
  with_tool(() => {
    expect run_quietly("{commands}; {sequel}").stdout.count(" partial ") == 3
    expect run_quietly(commands) == printing([
      "At tick 58; down: 3",
      "VERSION               STATE    FRAGMENTS  CAN LOSE  HOMES  PARKED",
      "alps/1/kiruna/2a45d9  at risk  3 of 3     -         ###",
      "alps/2/troll/1152e5   partial  2 of 3     -         #.#",
      "alps/3/kiruna/6eae73  partial  2 of 3     -         #.#",
    ])
  })
}

test "a run prints each upload, read and repair as it happens" with scenarios {
  commands = [
    "cluster data=2 parity=1 substitutes=1; crash 0; upload alps 1 kiruna; settle",
    "restart 0; settle; wipe 1; settle; upload alps 2 troll; settle; read alps; read nile",
  ].join("; ")

  with_tool(() => {
    expect run_script(commands) == printing([
      "> cluster data=2 parity=1 substitutes=1 seed=1",
      "> crash 0",
      "> upload alps 1 kiruna size=1000",
      "> settle",
      "     27  upload of alps/1/kiruna/2a45d9 ended: 3 of 3 acknowledged, 1 parked",
      "     40  settled",
      "> restart 0",
      "> settle",
      "     47  node 3 released fragment 0 of alps/1/kiruna/2a45d9, which is now at home",
      "     80  settled",
      "> wipe 1",
      "> settle",
      "     92  node 1 rebuilt fragment 1 of alps/1/kiruna/2a45d9",
      "    120  settled",
      "> upload alps 2 troll size=1000",
      "> settle",
      "    126  upload of alps/2/troll/1152e5 ended: 3 of 3 acknowledged, 0 parked",
      "    205  node 0 discarded fragment 0 of alps/1/kiruna/2a45d9, as alps/2/troll/1152e5 is fully stored",
      "    205  node 2 discarded fragment 2 of alps/1/kiruna/2a45d9, as alps/2/troll/1152e5 is fully stored",
      "    206  node 1 discarded fragment 1 of alps/1/kiruna/2a45d9, as alps/2/troll/1152e5 is fully stored",
      "    240  settled",
      "> read alps desk",
      "> read nile desk",
      "    252  desk read alps/2/troll/1152e5: 1,000 bytes, exactly as uploaded",
      "    440  desk couldn't read any version of nile",
      "At tick 441",
      "VERSION               STATE     FRAGMENTS  CAN LOSE              HOMES  PARKED",
      "alps/1/kiruna/2a45d9  gone      0 of 3     -                     ...",
      "alps/2/troll/1152e5   readable  3 of 3     1 fragment or 1 node  ###",
    ])
  })
}

test "a version is at risk if the parked copies that it needs are about to be released"
    with scenarios {
  commands = [
    "cluster substitutes=4; crash 0 1 2 9; upload alps 1 kiruna; settle",
    "restart 0 1 2; wait 80; wipe 0 1 2; report; settle",
  ].join("; ")

  with_tool(() => {
    expect run_quietly(commands) == printing([
      "At tick 120; down: 9",
      "VERSION               STATE    FRAGMENTS  CAN LOSE  HOMES   PARKED",
      "alps/1/kiruna/2a45d9  at risk  3 of 6     -         ...###  (1) on node 7, (2) on node 8",
      "",
      "At tick 160; down: 9",
      "VERSION               STATE    FRAGMENTS  CAN LOSE  HOMES   PARKED",
      "alps/1/kiruna/2a45d9  partial  3 of 6     -         ...###",
    ])
  })
}

test "the winner of a tie is out of reach in a crash, and readable behind a cut" with scenarios {
  commands = [
    "upload alps 1 troll; settle; upload alps 1 kiruna; wait 300; crash 0 1 2; report",
    "restart 0 1 2; wait 100; partition 0 1 2 3",
  ].join("; ")

  with_tool(() => {
    expect run_quietly(commands) == printing([
      "At tick 340; down: 0 1 2",
      "VERSION               STATE         FRAGMENTS  CAN LOSE  HOMES   PARKED",
      "alps/1/kiruna/2a45d9  gone          0 of 6     -         ......",
      "alps/1/troll/ebeeeb   out of reach  3 of 6     -         xxx###",
      "",
      "At tick 440; cut off: 0 1 2 3",
      "VERSION               STATE                    FRAGMENTS  CAN LOSE                HOMES   PARKED",
      "alps/1/kiruna/2a45d9  gone                     0 of 6     -                       ......",
      "alps/1/troll/ebeeeb   readable behind the cut  4 of 6     0 fragments or 0 nodes  ####xx",
    ])
  })
}

test "a fragment that's parked twice is listed twice, and counted once" with scenarios {
  parked = "crash 0 1; upload alps 1 kiruna; settle"
  with_tool(() => {
    expect run_quietly("{parked}; crash 7; upload alps 1 kiruna; settle; restart 7") == printing([
      "At tick 120; down: 0 1",
      "VERSION               STATE     FRAGMENTS  CAN LOSE                HOMES   PARKED",
      "alps/1/kiruna/2a45d9  readable  6 of 6     2 fragments or 2 nodes  ..####  0 1 on node 6, 1 on node 7",
    ])
  })
}

test "a node that's named twice in a restore gets two lines" with scenarios {
  with_tool(() => {
    expect run_script("backup 3; restore 3 3") == printing([
      "> cluster data=4 parity=2 substitutes=2 seed=1",
      "> backup 3",
      "> restore 3 3",
      "      0  node 3 restored 0 fragments",
      "      0  node 3 restored 0 fragments",
      "At tick 0",
      "Nothing has been uploaded.",
    ])
  })
}

test "a restore with no backup is reported before a later mistake, or an unknown station"
    with scenarios {
  stderr = "fragments: line 3: no earlier line backs up node 0\n"
  with_tool(() => {
    expect run_command(
      "run -",
      input: "crash kirunna\nupload alps 1 kiruna\nrestore 0\nwait soon\n",
    ) == CommandResult { exit_code: 2, stderr }
  })
}

test "a quiet storm prints a report before its recovery, and one after" with scenarios {
  with_tool(() => {
    expect run_command("--quiet storm --seed 7 --incidents 12 --stand-in-after 40") == printing([
      "At tick 207; stand-ins made: 0",
      "VERSION               STATE     FRAGMENTS  CAN LOSE                HOMES   PARKED",
      "alps/3/kiruna/6eae73  readable  6 of 6     2 fragments or 2 nodes  ######  3 on node 7",
      "nile/2/kiruna/8d12bc  readable  6 of 6     2 fragments or 2 nodes  ######",
      "nile/3/awarua/1db15c  partial   1 of 6     -                       #.....",
      "",
      "At tick 259; stand-ins made: 0",
      "VERSION               STATE     FRAGMENTS  CAN LOSE                HOMES   PARKED",
      "alps/3/kiruna/6eae73  readable  6 of 6     2 fragments or 2 nodes  ######",
      "nile/2/kiruna/8d12bc  readable  6 of 6     2 fragments or 2 nodes  ######",
      "nile/3/awarua/1db15c  partial   1 of 6     -                       #.....",
    ])
  })
}
