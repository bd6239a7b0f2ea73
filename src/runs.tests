// Shorthand for running a simulation. Tests write a script on one line, as in "crash 0; wait 5".
import ./layout { Layout }
import ./script { Script }
import ./simulation { NewUpload, Simulation, Step }

pub fn script_text(commands: Str) -> Text { commands.replace("; ", "\n") }

pub fn parse_commands(commands: Str) -> Script { script.parse(script_text(commands)) }

pub fn after_script(commands: Str) -> Simulation {
  parsed = parse_commands(commands)
  after_steps(parsed.layout, parsed.seed, parsed.steps)
}

pub fn after_steps(layout: Layout, seed: u64, steps: [Step]) -> Simulation {
  var world = Simulation(layout, seed)
  for step in steps { world.apply(step) }
  world
}

pub fn uploading(revision: u32, station: Str = "troll", stop_after: u32? = none) -> Step {
  :upload(NewUpload { scene: "alps", revision, station, size: 99, stop_after })
}
