// These tests run the real main on a simulated machine, and try what a run or a storm prints. Those
// in cases/ use the same helpers, with a file for each subject.
import server/scenarios { CommandResult, run_command }
import ./runs { script_text }

const outage: Str = embed "../examples/outage.txt"
const outage_output: Str = embed "../examples/outage.out"
const stand_ins: Str = embed "../examples/stand-ins.txt"
const stand_ins_output: Str = embed "../examples/stand-ins.out"
const backup: Str = embed "../examples/backup.txt"
const backup_output: Str = embed "../examples/backup.out"
const readme: Str = embed "../README.md"

pub fn with_tool(scene: fn()) {
  scenarios.run(main, autostart: false, files: [("outage.txt", outage)], scene)
}

pub fn run_script(commands: Str) -> CommandResult {
  run_command("run -", input: script_text(commands))
}

pub fn run_quietly(commands: Str) -> CommandResult {
  run_command("--quiet run -", input: script_text(commands))
}

pub fn printing(lines: [Str]) -> CommandResult { CommandResult { stdout: lines.join("\n") + "\n" } }

// The lines of README.md's code block that start at `first`, and end before `after`.
fn shown_in_readme(first: Str, after: Str) -> Text {
  lines = readme.lines()
  start = lines.find("    {first}") else panic("README.md shows the first line")
  size = lines[start..].find_where(line => line.starts_with(after)) else panic("the block ends")
  lines[start..start + size].map(line => line.trim_prefix("    ")).join("\n")
}

test "README.md's script prints just what's shown there" with scenarios {
  input = shown_in_readme("upload alps 1 kiruna", after: "    END")
  stdout = shown_in_readme("> cluster data=4 parity=2 substitutes=2 seed=1", after: "Node 6 looked")
  with_tool(() => {
    expect run_command("run -", input: input) == CommandResult { stdout }
  })
}

test "the example of an outage prints its transcript" with scenarios {
  with_tool(() => {
    expect run_command("run outage.txt") == CommandResult { stdout: outage_output }
  })
}

test "the example of stand-ins prints its transcript" with scenarios {
  with_tool(() => {
    expect run_command("run -", input: stand_ins) == CommandResult { stdout: stand_ins_output }
  })
}

test "the example of backups prints its transcript" with scenarios {
  with_tool(() => {
    expect run_command("run -", input: backup) == CommandResult { stdout: backup_output }
  })
}

test "a run prints each upload, read and repair as it happens" with scenarios {
  commands = [
    "cluster data=2 parity=1 substitutes=1; crash 0; upload alps 1 kiruna; settle",
    "restart 0; settle; wipe 1; settle; upload alps 2 troll; settle; read alps; read nile",
  ].join("; ")

  with_tool(() => {
    expect run_script(commands) == printing([
      "> cluster data=2 parity=1 substitutes=1 seed=1",
      "> crash 0",
      "> upload alps 1 kiruna size=1000",
      "> settle",
      "     27  upload of alps/1/kiruna/2a45d9 ended: 3 of 3 acknowledged, 1 parked",
      "     40  settled",
      "> restart 0",
      "> settle",
      "     47  node 3 released fragment 0 of alps/1/kiruna/2a45d9, which is now at home",
      "     80  settled",
      "> wipe 1",
      "> settle",
      "     92  node 1 rebuilt fragment 1 of alps/1/kiruna/2a45d9",
      "    120  settled",
      "> upload alps 2 troll size=1000",
      "> settle",
      "    126  upload of alps/2/troll/1152e5 ended: 3 of 3 acknowledged, 0 parked",
      "    205  node 0 discarded fragment 0 of alps/1/kiruna/2a45d9, as alps/2/troll/1152e5 is fully stored",
      "    205  node 2 discarded fragment 2 of alps/1/kiruna/2a45d9, as alps/2/troll/1152e5 is fully stored",
      "    206  node 1 discarded fragment 1 of alps/1/kiruna/2a45d9, as alps/2/troll/1152e5 is fully stored",
      "    240  settled",
      "> read alps desk",
      "> read nile desk",
      "    252  desk read alps/2/troll/1152e5: 1,000 bytes, exactly as uploaded",
      "    440  desk couldn't read any version of nile",
      "At tick 441",
      "VERSION               STATE     FRAGMENTS  CAN LOSE              HOMES  PARKED",
      "alps/1/kiruna/2a45d9  gone      0 of 3     -                     ...",
      "alps/2/troll/1152e5   readable  3 of 3     1 fragment or 1 node  ###",
    ])
  })
}

test "a run says so when a read fails, or the nodes can't settle" with scenarios {
  with_tool(() => {
    commands = "upload a-1.b_2 1 troll; settle; wipe 0; network loss=100; read a-1.b_2; settle"
    output = run_script(commands).stdout
    expect output.contains("desk couldn't read any version of a-1.b_2\n")
    expect output.contains("still not settled after 10000 ticks\n")
  })
}

test "a quiet run prints only the report" with scenarios {
  with_tool(() => {
    expect run_command("run - --quiet", input: "crash 3\nread alps")
      == CommandResult { stdout: "At tick 201; down: 3\nNothing has been uploaded.\n" }
  })
}

const slow_stand_in = "cluster stand-in-after=20000; upload alps 1 kiruna; settle; crash 0"

test "a quiet run says when settle gives up, in order among its reports" with scenarios {
  gave_up = "  10040  still not settled after 10000 ticks"
  short = [
    "VERSION               STATE     FRAGMENTS  CAN LOSE              HOMES   PARKED",
    "alps/1/kiruna/2a45d9  readable  5 of 6     1 fragment or 1 node  x#####",
  ].join("\n")

  with_tool(() => {
    expect run_quietly("{slow_stand_in}; settle")
      == printing([gave_up, "At tick 10040; down: 0; stand-ins made: 0", short])
    expect run_quietly("{slow_stand_in}; report; settle; report; restart 0; settle") == printing([
      "At tick 40; down: 0; stand-ins made: 0",
      short,
      "",
      gave_up,
      "At tick 10040; down: 0; stand-ins made: 0",
      short,
      "",
      "At tick 10080; stand-ins made: 0",
      "VERSION               STATE     FRAGMENTS  CAN LOSE                HOMES   PARKED",
      "alps/1/kiruna/2a45d9  readable  6 of 6     2 fragments or 2 nodes  ######",
    ])
  })
}

test "a quiet storm prints a report before its recovery, and one after" with scenarios {
  with_tool(() => {
    expect run_command("--quiet storm --seed 7 --incidents 12 --stand-in-after 40") == printing([
      "At tick 207; stand-ins made: 0",
      "VERSION               STATE     FRAGMENTS  CAN LOSE                HOMES   PARKED",
      "alps/3/kiruna/6eae73  readable  6 of 6     2 fragments or 2 nodes  ######  3 on node 7",
      "nile/2/kiruna/8d12bc  readable  6 of 6     2 fragments or 2 nodes  ######",
      "nile/3/awarua/1db15c  partial   1 of 6     -                       #.....",
      "",
      "At tick 259; stand-ins made: 0",
      "VERSION               STATE     FRAGMENTS  CAN LOSE                HOMES   PARKED",
      "alps/3/kiruna/6eae73  readable  6 of 6     2 fragments or 2 nodes  ######",
      "nile/2/kiruna/8d12bc  readable  6 of 6     2 fragments or 2 nodes  ######",
      "nile/3/awarua/1db15c  partial   1 of 6     -                       #.....",
    ])
  })
}

test "a storm's printed script replays it exactly" with scenarios {
  options = each(
    "storm --seed 7 --incidents 15 --data 3 --parity 1",
    "storm --seed 0 --incidents 5",
    "storm --seed 7 --stand-in-after 40",
  )
  with_tool(() => {
    direct = run_command(options)
    expect direct.exit_code == 0 and direct.stdout.contains("  settled")
    expect run_command("run -", input: run_command("{options} --print-script").stdout) == direct
  })
}

test "a storm's delay adds only that setting to its script" with scenarios {
  with_tool(() => {
    plain = run_command("storm --print-script").stdout
    expect run_command("storm --print-script --stand-in-after 4294967295").stdout
      == plain.replace(" seed=1\n", " seed=1 stand-in-after=4294967295\n")
  })
}
