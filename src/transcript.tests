import random
import ./layout { Layout }
import ./network { Faults }
import ./simulation { Step }
import ./storm

fn lines_of(script: Script, is_quiet: Bool) -> List<Text> {
  var printed = ""
  run(script, is_quiet, text => printed.add("{text}\n"))
  printed.lines().map(line => copy line)
}

// An event's line begins with its tick.
fn is_routine(line: Str) -> Bool {
  is_event = line.words().first() is some(word) and word.to_int() is not none
  line.starts_with("> ") or (is_event and not line.contains("still not settled"))
}

// A short storm with reports and settles in it, some of which can't succeed.
fn unsettled_script(seed: u32) -> Script {
  var rng = random.new(seed), steps = List<Step>()
  layout = Layout { needed: 1, parity: 1, substitutes: 1, stand_in_after: rng.between(40, 20000) }
  for step in storm.incidents(layout, seed, 6) {
    steps.push(step)
    if rng.chance(0.05) { steps.push(:set_faults(Faults { loss: 100 })) }
    if rng.chance(0.15) { steps.push(:settle) }
    if rng.chance(0.3) { steps.push(:report) }
  }

  Script { layout, seed, steps }
}

test "a quiet run prints all of a full one but its commands and routine events" (seed: u32) {
  chosen = unsettled_script(seed)
  expect lines_of(chosen, is_quiet: true)
    == lines_of(chosen, is_quiet: false).filter(line => not is_routine(line))
}
