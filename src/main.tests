// These tests run the real main on a simulated machine.
import server/scenarios { CommandResult, run_command }
import ./runs { script_text }

const outage: Str = embed "../examples/outage.txt"
const outage_output: Str = embed "../examples/outage.out"
const stand_ins: Str = embed "../examples/stand-ins.txt"
const stand_ins_output: Str = embed "../examples/stand-ins.out"
const backup: Str = embed "../examples/backup.txt"
const backup_output: Str = embed "../examples/backup.out"

pub fn with_tool(scene: fn()) {
  scenarios.run(main, autostart: false, files: [("outage.txt", outage)], scene)
}

test "the example script prints its transcript" with scenarios {
  with_tool(() => {
    expect run_command("run outage.txt") == CommandResult { stdout: outage_output }
  })
}

test "so does the example of stand-ins" with scenarios {
  with_tool(() => {
    expect run_command("run -", input: stand_ins) == CommandResult { stdout: stand_ins_output }
  })
}

test "so does the example of backups" with scenarios {
  with_tool(() => {
    expect run_command("run -", input: backup) == CommandResult { stdout: backup_output }
  })
}

test "a storm's printed script replays it exactly" with scenarios {
  options = each(
    "storm --seed 7 --incidents 15 --data 3 --parity 1",
    "storm --seed 0 --incidents 5",
    "storm --seed 7 --stand-in-after 40",
  )
  with_tool(() => {
    direct = run_command(options)
    expect direct.exit_code == 0 and direct.stdout.contains("  settled")
    expect run_command("run -", input: run_command("{options} --print-script").stdout) == direct
  })
}

test "a quiet run prints only the report" with scenarios {
  with_tool(() => {
    expect run_command("run - --quiet", input: "crash 3\nread alps")
      == CommandResult { stdout: "At tick 201; down: 3\nNothing has been uploaded.\n" }
  })
}

test "a mistake is refused before anything runs" with scenarios {
  with_tool(() => {
    expect run_script("settle; wipe 9")
      == CommandResult { exit_code: 2, stderr: "fragments: line 2: '9' isn't a node from 0 to 7\n" }
    expect run_command("run x")
      == CommandResult { exit_code: 2, stderr: "fragments: \"x\": no such file or folder\n" }
    expect run_command("storm --data 255") is CommandResult { exit_code: 2, stdout: "", .. }
  })
}

test "a run says so when a read fails, or the nodes can't settle" with scenarios {
  with_tool(() => {
    commands = "upload a-1.b_2 1 troll; settle; wipe 0; network loss=100; read a-1.b_2; settle"
    output = run_script(commands).stdout
    expect output.contains("desk couldn't read any version of a-1.b_2\n")
    expect output.contains("still not settled after 10000 ticks\n")
  })
}

pub fn run_script(commands: Str) -> CommandResult {
  run_command("run -", input: script_text(commands))
}

pub fn run_quietly(commands: Str) -> CommandResult {
  run_command("--quiet run -", input: script_text(commands))
}

pub fn printing(lines: [Str]) -> CommandResult { CommandResult { stdout: lines.join("\n") + "\n" } }

test "a version isn't discarded for one that its homes held only in turn" with scenarios {
  commands = [
    "cluster data=2 parity=1 substitutes=2; crash 0 1 2 4; upload alps 1 troll; wait 85",
    "restart 0; upload alps 2 troll stop-after=1; wait 7; wipe 0; crash 0",
    "partition 1 troll; restart 1; upload alps 2 troll stop-after=2; wait 4; heal; wait 5",
    "wipe 1; crash 1",
    "partition 2 troll; restart 2; upload alps 2 troll; wait 4; crash troll; heal; wait 395",
  ].join("; ")

  with_tool(() => {
    expect run_quietly(commands) == printing([
      "At tick 500; down: 0 1 4",
      "VERSION              STATE     FRAGMENTS  CAN LOSE               HOMES  PARKED",
      "alps/1/troll/ebeeeb  readable  3 of 3     1 fragment or 0 nodes  ..#    0 1 on node 3",
      "alps/2/troll/1152e5  partial   1 of 3     -                      ..#",
    ])
    expect run_quietly("{commands}; restart 0 1 4; wait 500") == printing([
      "At tick 1000",
      "VERSION              STATE     FRAGMENTS  CAN LOSE              HOMES  PARKED",
      "alps/1/troll/ebeeeb  readable  3 of 3     1 fragment or 1 node  ###",
      "alps/2/troll/1152e5  partial   1 of 3     -                     ..#",
    ])
  })
}

test "a substitute that's down doesn't hold up a discard, and a wipe only delays it"
    with scenarios {
  (commands, tick) = each(
    ("wait 85; upload alps 2 troll; wait 203", 288),
    ("wait 70; upload alps 2 troll; wait 25; wipe 0; wait 905", 1000),
  )
  with_tool(() => {
    expect run_quietly("crash 7; upload alps 1 kiruna; {commands}") == printing([
      "At tick {tick}; down: 7",
      "VERSION               STATE     FRAGMENTS  CAN LOSE                HOMES   PARKED",
      "alps/1/kiruna/2a45d9  gone      0 of 6     -                       ......",
      "alps/2/troll/1152e5   readable  6 of 6     2 fragments or 2 nodes  ######",
    ])
  })
}

test "a fault on a station that nothing uses is refused" with scenarios {
  (commands, line, name) = each(
    ("upload alps 1 kiruna; settle; crash node3; read alps", 3, "node3"),
    ("partition 0 kirunna; upload alps 1 kiruna; wait 400", 1, "kirunna"),
    ("upload alps 1 kiruna; settle; partition desk; read alps troll", 3, "desk"),
  )
  stderr = "fragments: line {line}: '{name}' isn't a station that an upload or a read uses\n"
  with_tool(() => {
    expect run_script(commands) == CommandResult { exit_code: 2, stderr }
  })
}

test "a fault may name a station before it's used" with scenarios {
  faults = "crash kiruna; partition desk troll"
  with_tool(() => {
    expect run_quietly("{faults}; upload alps 1 kiruna; read alps; read alps troll; wait 300; heal")
      == printing([
        "At tick 300",
        "VERSION               STATE     FRAGMENTS  CAN LOSE                HOMES   PARKED",
        "alps/1/kiruna/2a45d9  readable  6 of 6     2 fragments or 2 nodes  ######",
      ])
  })
}

test "a delay that's too short is refused before anything runs" with scenarios {
  stderr = "fragments: line 1: stand-in-after has to be from 40 to 4294967295\n"
  with_tool(() => {
    expect run_script("cluster stand-in-after=39; upload alps 1 kiruna")
      == CommandResult { exit_code: 2, stderr }
  })
}

test "a storm's delay adds only that setting to its script" with scenarios {
  with_tool(() => {
    plain = run_command("storm --print-script").stdout
    expect run_command("storm --print-script --stand-in-after 4294967295").stdout
      == plain.replace(" seed=1\n", " seed=1 stand-in-after=4294967295\n")
  })
}

test "a storm refuses any other delay with the range" with scenarios {
  delay = each(" 39", "=39", "=-40", "=4294967296", "=99999999999999999999", "=soon", "=")
  stderr = "fragments: --stand-in-after has to be from 40 to 4294967295 (see --help)\n"
  with_tool(() => {
    expect run_command("storm --stand-in-after{delay}") == CommandResult { exit_code: 2, stderr }
  })
}

test "a restore with no earlier backup is refused, and so is a station's backup" with scenarios {
  (commands, message) = each(
    ("backup 0; restore 0 7; backup 7", "line 3: no earlier line backs up node 7"),
    ("backup kiruna", "line 2: 'kiruna' isn't a node from 0 to 7"),
  )
  with_tool(() => {
    expect run_script("upload alps 1 kiruna; {commands}")
      == CommandResult { exit_code: 2, stderr: "fragments: {message}\n" }
  })
}

const slow_stand_in = "cluster stand-in-after=20000; upload alps 1 kiruna; settle; crash 0"

test "a quiet run says when settle gives up, in order among its reports" with scenarios {
  gave_up = "  10040  still not settled after 10000 ticks"
  short = [
    "VERSION               STATE     FRAGMENTS  CAN LOSE              HOMES   PARKED",
    "alps/1/kiruna/2a45d9  readable  5 of 6     1 fragment or 1 node  x#####",
  ].join("\n")

  with_tool(() => {
    expect run_quietly("{slow_stand_in}; settle")
      == printing([gave_up, "At tick 10040; down: 0; stand-ins made: 0", short])
    expect run_quietly("{slow_stand_in}; report; settle; report; restart 0; settle") == printing([
      "At tick 40; down: 0; stand-ins made: 0",
      short,
      "",
      gave_up,
      "At tick 10040; down: 0; stand-ins made: 0",
      short,
      "",
      "At tick 10080; stand-ins made: 0",
      "VERSION               STATE     FRAGMENTS  CAN LOSE                HOMES   PARKED",
      "alps/1/kiruna/2a45d9  readable  6 of 6     2 fragments or 2 nodes  ######",
    ])
  })
}

// Home 2 is about to discard revision 2 for revision 3, which home 1 has lost. If revision 2 is
// uploaded again, home 0 can find it fully stored just before that, and discard revision 1.
test "a report doesn't promise a restored version that a later upload can cost" with scenarios {
  commands = [
    "cluster data=3 parity=0 substitutes=1; crash 3; upload alps 1 kiruna; wait 10; backup 0 1 2",
    "upload alps 2 troll; upload alps 3 kiruna; wait 3; crash 2; restart 2; wait 45",
    "wipe 1; restore 0 1 2",
  ].join("; ")

  sequel = "upload alps 2 troll; wait 3; partition 1; wait 41; heal; wait 400"
  with_tool(() => {
    expect run_quietly("{commands}; {sequel}").stdout.count(" partial ") == 3
    expect run_quietly(commands) == printing([
      "At tick 58; down: 3",
      "VERSION               STATE    FRAGMENTS  CAN LOSE  HOMES  PARKED",
      "alps/1/kiruna/2a45d9  at risk  3 of 3     -         ###",
      "alps/2/troll/1152e5   partial  2 of 3     -         #.#",
      "alps/3/kiruna/6eae73  partial  2 of 3     -         #.#",
    ])
  })
}

test "a run prints each upload, read and repair as it happens" with scenarios {
  commands = [
    "cluster data=2 parity=1 substitutes=1; crash 0; upload alps 1 kiruna; settle",
    "restart 0; settle; wipe 1; settle; upload alps 2 troll; settle; read alps; read nile",
  ].join("; ")

  with_tool(() => {
    expect run_script(commands) == printing([
      "> cluster data=2 parity=1 substitutes=1 seed=1",
      "> crash 0",
      "> upload alps 1 kiruna size=1000",
      "> settle",
      "     27  upload of alps/1/kiruna/2a45d9 ended: 3 of 3 acknowledged, 1 parked",
      "     40  settled",
      "> restart 0",
      "> settle",
      "     47  node 3 released fragment 0 of alps/1/kiruna/2a45d9, which is now at home",
      "     80  settled",
      "> wipe 1",
      "> settle",
      "     92  node 1 rebuilt fragment 1 of alps/1/kiruna/2a45d9",
      "    120  settled",
      "> upload alps 2 troll size=1000",
      "> settle",
      "    126  upload of alps/2/troll/1152e5 ended: 3 of 3 acknowledged, 0 parked",
      "    205  node 0 discarded fragment 0 of alps/1/kiruna/2a45d9, as alps/2/troll/1152e5 is fully stored",
      "    205  node 2 discarded fragment 2 of alps/1/kiruna/2a45d9, as alps/2/troll/1152e5 is fully stored",
      "    206  node 1 discarded fragment 1 of alps/1/kiruna/2a45d9, as alps/2/troll/1152e5 is fully stored",
      "    240  settled",
      "> read alps desk",
      "> read nile desk",
      "    252  desk read alps/2/troll/1152e5: 1,000 bytes, exactly as uploaded",
      "    440  desk couldn't read any version of nile",
      "At tick 441",
      "VERSION               STATE     FRAGMENTS  CAN LOSE              HOMES  PARKED",
      "alps/1/kiruna/2a45d9  gone      0 of 3     -                     ...",
      "alps/2/troll/1152e5   readable  3 of 3     1 fragment or 1 node  ###",
    ])
  })
}

test "a version is at risk if the parked copies that it needs are about to be released"
    with scenarios {
  commands = [
    "cluster substitutes=4; crash 0 1 2 9; upload alps 1 kiruna; settle",
    "restart 0 1 2; wait 80; wipe 0 1 2; report; settle",
  ].join("; ")

  with_tool(() => {
    expect run_quietly(commands) == printing([
      "At tick 120; down: 9",
      "VERSION               STATE    FRAGMENTS  CAN LOSE  HOMES   PARKED",
      "alps/1/kiruna/2a45d9  at risk  3 of 6     -         ...###  (1) on node 7, (2) on node 8",
      "",
      "At tick 160; down: 9",
      "VERSION               STATE    FRAGMENTS  CAN LOSE  HOMES   PARKED",
      "alps/1/kiruna/2a45d9  partial  3 of 6     -         ...###",
    ])
  })
}

test "the winner of a tie is out of reach in a crash, and readable behind a cut" with scenarios {
  commands = [
    "upload alps 1 troll; settle; upload alps 1 kiruna; wait 300; crash 0 1 2; report",
    "restart 0 1 2; wait 100; partition 0 1 2 3",
  ].join("; ")

  with_tool(() => {
    expect run_quietly(commands) == printing([
      "At tick 340; down: 0 1 2",
      "VERSION               STATE         FRAGMENTS  CAN LOSE  HOMES   PARKED",
      "alps/1/kiruna/2a45d9  gone          0 of 6     -         ......",
      "alps/1/troll/ebeeeb   out of reach  3 of 6     -         xxx###",
      "",
      "At tick 440; cut off: 0 1 2 3",
      "VERSION               STATE                    FRAGMENTS  CAN LOSE                HOMES   PARKED",
      "alps/1/kiruna/2a45d9  gone                     0 of 6     -                       ......",
      "alps/1/troll/ebeeeb   readable behind the cut  4 of 6     0 fragments or 0 nodes  ####xx",
    ])
  })
}

test "a fragment that's parked twice is listed twice, and counted once" with scenarios {
  parked = "crash 0 1; upload alps 1 kiruna; settle"
  with_tool(() => {
    expect run_quietly("{parked}; crash 7; upload alps 1 kiruna; settle; restart 7") == printing([
      "At tick 120; down: 0 1",
      "VERSION               STATE     FRAGMENTS  CAN LOSE                HOMES   PARKED",
      "alps/1/kiruna/2a45d9  readable  6 of 6     2 fragments or 2 nodes  ..####  0 1 on node 6, 1 on node 7",
    ])
  })
}

test "a restore with no backup is reported before a later mistake, or an unknown station"
    with scenarios {
  stderr = "fragments: line 3: no earlier line backs up node 0\n"
  with_tool(() => {
    expect run_command(
      "run -",
      input: "crash kirunna\nupload alps 1 kiruna\nrestore 0\nwait soon\n",
    ) == CommandResult { exit_code: 2, stderr }
  })
}

test "a quiet storm prints a report before its recovery, and one after" with scenarios {
  with_tool(() => {
    expect run_command("--quiet storm --seed 7 --incidents 12 --stand-in-after 40") == printing([
      "At tick 207; stand-ins made: 0",
      "VERSION               STATE     FRAGMENTS  CAN LOSE                HOMES   PARKED",
      "alps/3/kiruna/6eae73  readable  6 of 6     2 fragments or 2 nodes  ######  3 on node 7",
      "nile/2/kiruna/8d12bc  readable  6 of 6     2 fragments or 2 nodes  ######",
      "nile/3/awarua/1db15c  partial   1 of 6     -                       #.....",
      "",
      "At tick 259; stand-ins made: 0",
      "VERSION               STATE     FRAGMENTS  CAN LOSE                HOMES   PARKED",
      "alps/3/kiruna/6eae73  readable  6 of 6     2 fragments or 2 nodes  ######",
      "nile/2/kiruna/8d12bc  readable  6 of 6     2 fragments or 2 nodes  ######",
      "nile/3/awarua/1db15c  partial   1 of 6     -                       #.....",
    ])
  })
}
