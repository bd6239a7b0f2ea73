// The mistakes in a script or a command line that are refused before anything runs.
import server/scenarios { CommandResult, run_command }
import ../main { printing, run_quietly, run_script, with_tool }

test "a mistake is refused before anything runs" with scenarios {
  with_tool(() => {
    expect run_script("settle; wipe 9")
      == CommandResult { exit_code: 2, stderr: "fragments: line 2: '9' isn't a node from 0 to 7\n" }
    expect run_command("run x")
      == CommandResult { exit_code: 2, stderr: "fragments: \"x\": no such file or folder\n" }
    expect run_command("storm --data 255") is CommandResult { exit_code: 2, stdout: "", .. }
  })
}

test "a fault on a station that nothing uses is refused" with scenarios {
  (commands, line, name) = each(
    ("upload alps 1 kiruna; settle; crash node3; read alps", 3, "node3"),
    ("partition 0 kirunna; upload alps 1 kiruna; wait 400", 1, "kirunna"),
    ("upload alps 1 kiruna; settle; partition desk; read alps troll", 3, "desk"),
  )
  stderr = "fragments: line {line}: '{name}' isn't a station that an upload or a read uses\n"
  with_tool(() => {
    expect run_script(commands) == CommandResult { exit_code: 2, stderr }
  })
}

test "a fault may name a station before it's used" with scenarios {
  faults = "crash kiruna; partition desk troll"
  with_tool(() => {
    expect run_quietly("{faults}; upload alps 1 kiruna; read alps; read alps troll; wait 300; heal")
      == printing([
        "At tick 300",
        "VERSION               STATE     FRAGMENTS  CAN LOSE                HOMES   PARKED",
        "alps/1/kiruna/2a45d9  readable  6 of 6     2 fragments or 2 nodes  ######",
      ])
  })
}

test "a restore with no earlier backup is refused, as is a station's backup" with scenarios {
  (commands, message) = each(
    ("backup 0; restore 0 7; backup 7", "line 3: no earlier line backs up node 7"),
    ("backup kiruna", "line 2: 'kiruna' isn't a node from 0 to 7"),
  )
  with_tool(() => {
    expect run_script("upload alps 1 kiruna; {commands}")
      == CommandResult { exit_code: 2, stderr: "fragments: {message}\n" }
  })
}

test "a restore with no backup is reported before a later mistake, or an unknown station"
    with scenarios {
  stderr = "fragments: line 3: no earlier line backs up node 0\n"
  with_tool(() => {
    expect run_command(
      "run -",
      input: "crash kirunna\nupload alps 1 kiruna\nrestore 0\nwait soon\n",
    ) == CommandResult { exit_code: 2, stderr }
  })
}

test "a script's delay for stand-ins that's too short is refused before anything runs"
    with scenarios {
  stderr = "fragments: line 1: stand-in-after has to be from 40 to 4294967295\n"
  with_tool(() => {
    expect run_script("cluster stand-in-after=39; upload alps 1 kiruna")
      == CommandResult { exit_code: 2, stderr }
  })
}

test "a storm refuses a delay for stand-ins that's out of range, and gives the range"
    with scenarios {
  delay = each(" 39", "=39", "=-40", "=4294967296", "=99999999999999999999", "=soon", "=")
  stderr = "fragments: --stand-in-after has to be from 40 to 4294967295 (see --help)\n"
  with_tool(() => {
    expect run_command("storm --stand-in-after{delay}") == CommandResult { exit_code: 2, stderr }
  })
}
