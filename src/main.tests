// These tests run the real main on a simulated machine.
import server/scenarios { CommandResult, run_command }

const outage: Str = embed "../examples/outage.txt"
const outage_output: Str = embed "../examples/outage.out"

fn with_tool(scene: fn()) {
  scenarios.run(main, autostart: false, files: [("outage.txt", outage)], scene)
}

test "the example script prints its transcript" with scenarios {
  with_tool(() => {
    expect run_command("run outage.txt") == CommandResult { stdout: outage_output }
  })
}

test "a storm's printed script replays it exactly" with scenarios {
  with_tool(() => {
    options = "storm --seed 7 --incidents 15 --data 3 --parity 1"
    direct = run_command(options)
    expect direct.exit_code == 0 and direct.stdout.contains("  settled")
    expect run_command("run -", input: run_command("{options} --print-script").stdout) == direct
  })
}

test "a quiet run prints only the report" with scenarios {
  with_tool(() => {
    expect run_command("run - --quiet", input: "crash 3\nread alps")
      == CommandResult { stdout: "At tick 201; down: 3\nNothing has been uploaded.\n" }
  })
}

test "a mistake is refused before anything runs" with scenarios {
  with_tool(() => {
    expect run_command("run -", input: "settle\nwipe 9")
      == CommandResult { exit_code: 2, stderr: "fragments: line 2: '9' isn't a node from 0 to 7\n" }
    expect run_command("run x")
      == CommandResult { exit_code: 2, stderr: "fragments: \"x\": no such file or folder\n" }
    expect run_command("storm --data 255") is CommandResult { exit_code: 2, stdout: "", .. }
  })
}

test "a run says so when a read fails, or the nodes can't settle" with scenarios {
  with_tool(() => {
    input = "upload a-1.b_2 1 troll\nsettle\nwipe 0\nnetwork loss=100\nread a-1.b_2\nsettle"
    output = run_command("run -", input: input).stdout
    expect output.contains("desk couldn't read any version of a-1.b_2\n")
    expect output.contains("still not settled after 10000 ticks\n")
  })
}
