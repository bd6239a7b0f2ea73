import ./storm

test "comments and blank lines are skipped, and settings have defaults" {
  script = parse("# demo\n\ncluster parity=3\nupload alps 2 troll  # new\nread alps\ncrash 8 troll")
  expect script.layout == Layout { needed: 4, parity: 3, substitutes: 2 }
  expect script.steps == [
    :upload(NewUpload { scene: "alps", revision: 2, station: "troll", size: 1000 }),
    :read("alps", "desk"),
    :crash([:node(8), :station("troll")]),
  ]
}

test "a script reads back as it was written" (layout: Layout, seed: u32) {
  script = Script {
    layout,
    seed,
    steps: storm.incidents(layout, seed, each(5, 30)) + storm.recovery(layout),
  }

  expect parse(script.text()) == script
}

fn complaint(text: Str) -> Text {
  _ = parse(text) catch e { return "{e.line_number}: {e.message}" }
  "accepted"
}

test complaint {
  ""                            => "accepted"
  "\nfly"                       => "2: 'fly' isn't a command"
  "heal\ncluster"               => "2: cluster has to be the first command"
  "cluster data=0"              => "1: data has to be from 1 to 256"
  "cluster data=255"            => "1: data and parity add up to more than 256"
  "cluster substitutes=17"      => "1: substitutes has to be from 0 to 16"
  "upload alps 1"               => "1: expected a station"
  "upload alps -1 troll"        => "1: '-1' isn't a number from 0 to 4294967295"
  "upload a 1 b size=1 size=2"  => "1: didn't expect 'size=2'"
  "read alps 7"                 => "1: '7' isn't a name: a letter, and then letters, digits, -, _ or ."
  "crash"                       => "1: expected a node or a station"
  "wipe 8"                      => "1: '8' isn't a node from 0 to 7"
  "backup"                      => "1: expected a node"
  "backup 8"                    => "1: '8' isn't a node from 0 to 7"
  "backup 0\nrestore"           => "2: expected a node"
  "backup 0\nrestore troll"     => "2: 'troll' isn't a node from 0 to 7"
  "# backup 0\nrestore 0"       => "2: no earlier line backs up node 0"
  "crash troll\nrestore 7\nfly" => "2: no earlier line backs up node 7"
  "crash troll\nfly"            => "2: 'fly' isn't a command"
  "crash troll\nrestore 7"      => "2: no earlier line backs up node 7"
  "fly\nrestore 7"              => "1: 'fly' isn't a command"
  "network loss=101"            => "1: loss has to be from 0 to 100"
  "wait 4294967296"             => "1: '4294967296' isn't a number from 0 to 4294967295"
}

test "a delay for stand-ins is from 40 to 4,294,967,295" {
  delay = each(40, 4294967295)
  expect parse("cluster stand-in-after={delay} seed=2").cluster_line()
    == "cluster data=4 parity=2 substitutes=2 seed=2 stand-in-after={delay}"
}

test "any other delay is refused with that range" {
  delay = each("39", "0", "-40", "4294967296", "99999999999999999999", "soon", "")
  expect complaint("cluster stand-in-after={delay}")
    == "1: stand-in-after has to be from 40 to 4294967295"
}

// `alps` is also the scene's name, which doesn't make it a station's.
type Name = desk | troll | node3 | alps
type Line = upload(Name) | read(Name?) | crash(Name, Name) | partition(Name) | comment(Name)

test "a script is refused just if a fault names a station that nothing uses" (lines: List<Line>) {
  var text = "", unknown = List<Text>()
  for at, line in lines {
    (words, named): (Text, List<Name>) = match line {
      :upload(name) => ("upload alps 1 {name}", [])
      :read(some(name)) => ("read alps {name}", [])
      :read(none) => ("read alps", [])
      :crash(first, second) => ("crash {first} 0 {second}", [first, second])
      :partition(name) => ("partition 1 {name}", [name])
      :comment(name) => ("# read alps {name}", [])
    }

    text += "{words}\n"
    for name in named {
      if lines.has(:upload(name)) or lines.has(:read(name)) { continue }
      if name == :desk and lines.has(:read(none)) { continue }
      unknown.push("{at + 1}: '{name}' isn't a station that an upload or a read uses")
    }
  }

  expect complaint(text) == (unknown.first() else "accepted")
}

test "a node may be restored after any earlier backup of it, and reads back as it was written" {
  script = parse("backup 7 0\nbackup 1\nwipe 0\nrestore 1 0 0\nrestore 7")
  expect script.steps
    == [:backup([7, 0]), :backup([1]), :wipe([0]), :restore([1, 0, 0]), :restore([7])]
  expect parse(script.text()) == script
}
