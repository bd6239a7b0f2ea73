// The report's rows after a script, without the versions' names, and with single spaces.
fn rows_after(commands: Str) -> List<Text> {
  parsed = script.parse(commands.replace("; ", "\n"))
  var world = Simulation(parsed.layout, parsed.seed)
  for step in parsed.steps { world.apply(step) }
  report(world).lines()[2..].map(line => line.words().list()[1..].join(" "))
}

test rows_after {
  ""                                         => []
  "upload a 1 s; upload a 2 s; upload a 3 s stop-after=3; settle" => [
    "gone 0 of 6 - ......",
    "readable 6 of 6 2 fragments or 2 nodes ######",
    "partial 3 of 6 - ###...",
  ]
  "upload a 1 s; settle; crash 0"            => ["readable 5 of 6 1 fragment or 1 node x#####"]
  "upload a 1 s; settle; crash 0 1 2"        => ["out of reach 3 of 6 - xxx###"]
  "upload a 1 s; settle; wipe 0 1 2; settle" => ["partial 3 of 6 - ...###"]
  "upload a 1 s; settle; partition 0 1 2"    => ["out of reach 3 of 6 - xxx###"]
  "upload a 1 s; settle; partition 0 1 2 3"  => ["readable behind the cut 4 of 6 0 fragments or 0 nodes ####xx"]
  "crash 0 2; upload a 1 s; settle"          => ["readable 6 of 6 2 fragments or 1 node .#.### 0 2 on node 6"]
}
