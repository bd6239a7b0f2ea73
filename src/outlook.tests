// Evidence is outdated for only a few ticks, so these tests try a fault at every tick in turn.
import random
import ./promises { rows_broken_by_losses }
import ./runs { after_script, parse_commands }

// Homes 0 to 2, of which two are needed, and substitutes 3 to 6.
const shape = "cluster data=2 parity=1 substitutes=4"

fn check_at_each_tick(setup: Str, fault: Str) {
  opening = "{shape}; {setup}"
  var world = after_script(opening), rng = random.new(1)

  // A restore is only accepted after its backup, so the fault is parsed with the opening.
  whole = parse_commands("{opening}; {fault}")
  fault_steps = whole.steps[parse_commands(opening).steps.size..]
  for _ in 0..205 {
    var fork = copy world
    for step in fault_steps { fork.apply(step) }
    expect rows_broken_by_losses(fork, edit rng) == []
    world.apply(:wait(1))
  }
}

// While node 6 is down, every survey lasts as long as it can.
test "a report is true whenever homes fail, as parked fragments return to them" {
  restart = each("restart 0 1", "restart 0 1 6")
  fault = each("wipe 0", "wipe 0 1", "crash 0 1", "partition 0 1", "partition 2 3 4")
  check_at_each_tick("crash 0 1 6; upload a 1 s; settle; {restart}", fault)
}

test "a report is true whenever homes fail, as a newer version replaces a parked one" {
  restart = each("restart 0 1 2", "restart 0 1 2 6")
  fault = each("wipe 0", "wipe 0 1", "crash 0 1", "partition 0 1")
  check_at_each_tick("crash 0 1 2 6; upload a 1 s; settle; wait 5; {restart}; upload a 2 s", fault)
}

// The substitutes are cut off until the newer version counts, so the older one never goes home.
test "a report is true whenever homes fail, as a version that's only parked is discarded" {
  outage = "crash 0 1 2 6; upload a 1 s; settle; partition 3 4 5"
  restart = each("restart 0 1 2", "restart 0 1 2 6")
  fault = each("wipe 0", "wipe 0 1", "crash 0 1", "partition 0 1")
  check_at_each_tick("{outage}; {restart}; upload a 2 s; wait 50; heal", fault)
}

test "a report is true whenever what was released or discarded is restored" {
  outage = "crash 0 1 6; upload a 1 s; settle; backup 2 3 4 5; restart 0 1"
  sequel = each("", "upload a 2 s")
  fault = each("", "wipe 0", "wipe 0 1", "crash 0 1")
  check_at_each_tick("{outage}; {sequel}", "{fault}; restore 2 3 4 5")
}

test "a report is true whenever homes fail, as restored copies wait to be released" {
  released = "crash 0 1 6; upload a 1 s; settle; backup 3 4 5; restart 0 1; wait {each(120, 133)}"
  check_at_each_tick("{released}; restore 3 4 5", each("wipe 0 1", "crash 0 1"))
}
