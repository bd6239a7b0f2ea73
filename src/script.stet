// Reads and writes the scripts that drive a simulation. README.md has the commands.
import ./layout { Layout, NodeId, StandInDelay, max_fragments, max_substitutes }
import ./network { Address, Faults }
import ./simulation { NewUpload, Step, stations_used }
import ./wording { spaced, stand_in_delay_range }

const default_seed = 1
const default_size = 1000
const default_reader = "desk"

pub data Script { layout: Layout = Layout {}, seed: u32 = default_seed, steps: List<Step> = [] }

pub data Invalid { line_number: Int, message: Text }
data Mistake { message: Text }

// A `cluster` command gives a script that has no steps yet.
type Command = cluster(Script) | step(Step)

pub fn parse(text: Str) -> Script {
  var script = Script {}, mentions = Mentions {}, is_first = true
  for at, line in text.lines() {
    line_number = at + 1
    words = line.cut('#').0.words().list()
    if words.is_empty() { continue }
    command = parse_command(words, script.layout, is_first) catch e {
      fail Invalid { line_number, message: e.message }
    }

    match take command {
      :cluster(shaped) => script = shaped
      :step(step) => {
        mentions.add(step, line_number)
        script.steps.push(step)
      }
    }

    is_first = false
  }

  mentions.finish(script.steps)
  script
}

// The nodes and stations that the lines so far have named, for the checks that span lines. Each
// mistake is refused as soon as no later line could mend it.
type Mentions {
  backed_up: Set<NodeId> = Set(),
  in_faults: Map<Text, Int> = Map(),  // The first line whose fault names each station.
}

fn Mentions.add(edit self, step: Step, line_number: Int) {
  match step {
    :backup(ids) => @backed_up.extend(ids)
    :restore(ids) => if ids.first_where(id => not @backed_up.has(id)) is some(node) {
      fail Invalid { line_number, message: "no earlier line backs up node {node}" }
    }
    :crash(addresses) | :partition(addresses) => for address in addresses {
      if address is :station(name) and not @in_faults.has(name) { @in_faults[name] = line_number }
    }
    else => {}
  }
}

// A fault on a station that nothing uses would do nothing, and the drill would seem to pass.
fn Mentions.finish(self, steps: [Step]) {
  used = stations_used(steps)
  for name, line_number in @in_faults {
    if used.has(name) { continue }
    fail Invalid { line_number, message: "'{name}' isn't a station that an upload or a read uses" }
  }
}

fn parse_command(words: [Str], layout: Layout, is_first: Bool) -> Command {
  var arguments = Arguments { words: words[1..].map(word => Text(word)) }
  command: Command = if words[0] == "cluster" {
    if not is_first {
      fail Mistake { message: "cluster has to be the first command" }
    }

    :cluster(Script {
      layout: arguments.layout(),
      seed: arguments.setting("seed") else default_seed,
    })
  } else {
    :step(arguments.step(words[0], layout))
  }

  if arguments.words.first() is some(word) { fail Mistake { message: "didn't expect '{word}'" } }
  command
}

// The words of a line that haven't been used yet.
type Arguments { words: List<Text> }

fn Arguments.layout(edit self) -> Layout {
  usual = Layout {}
  needed = @setting_in("data", 1, max_fragments) else usual.needed
  parity = @setting_in("parity", 0, max_fragments - 1) else usual.parity
  substitutes = @setting_in("substitutes", 0, max_substitutes) else usual.substitutes
  if needed + parity > max_fragments {
    fail Mistake { message: "data and parity add up to more than {max_fragments}" }
  }

  Layout { needed, parity, substitutes, stand_in_after: @stand_in_delay() }
}

fn Arguments.stand_in_delay(edit self) -> StandInDelay? {
  word = try @setting_text("stand-in-after")
  if word.to_u64() is some(number) and StandInDelay.of(number) is some(delay) { return delay }
  fail Mistake { message: "stand-in-after {stand_in_delay_range}" }
}

fn Arguments.step(edit self, command: Str, layout: Layout) -> Step {
  match command {
    "upload" => :upload(NewUpload {
      scene: parse_name(@next("a scene")),
      revision: parse_number(@next("a revision number")),
      station: parse_name(@next("a station")),
      size: @setting("size") else default_size,
      stop_after: @setting("stop-after"),
    })
    "read" => {
      scene = parse_name(@next("a scene"))
      :read(scene, if @words.is_empty() { default_reader } else { parse_name(@next("a station")) })
    }
    "crash" => :crash(@addresses(layout))
    "restart" => :restart(@nodes(layout))
    "wipe" => :wipe(@nodes(layout))
    "backup" => :backup(@nodes(layout))
    "restore" => :restore(@nodes(layout))
    "partition" => :partition(@addresses(layout))
    "heal" => :partition([])
    "network" => :set_faults(Faults {
      loss: @setting_in("loss", 0, 100) else 0,
      duplicates: @setting_in("duplicates", 0, 100) else 0,
      late: @setting_in("late", 0, 100) else 0,
    })
    "wait" => :wait(parse_number(@next("a number of ticks")))
    "settle" => :settle
    "report" => :report
    else => fail Mistake { message: "'{command}' isn't a command" }
  }
}

fn Arguments.next(edit self, wanted: Str) -> Text {
  if @words.is_empty() { fail Mistake { message: "expected {wanted}" } }
  @words.remove(0)
}

fn Arguments.one_or_more(edit self, wanted: Str) -> List<Text> {
  if @words.is_empty() { fail Mistake { message: "expected {wanted}" } }
  replace(edit @words, [])
}

fn Arguments.nodes(edit self, layout: Layout) -> List<NodeId> {
  @one_or_more("a node").map(word => parse_node(word, layout))
}

fn Arguments.addresses(edit self, layout: Layout) -> List<Address> {
  @one_or_more("a node or a station").map(word => {
    if word[0].is_digit() {
      Address.node(parse_node(word, layout))
    } else {
      :station(parse_name(word))
    }
  })
}

// Takes the word `name=VALUE`, if the line has one.
fn Arguments.setting_text(edit self, name: Str) -> Text? {
  prefix = "{name}="
  at = try @words.find_where(word => word.starts_with(prefix))
  word = @words.remove(at)
  Text(word.trim_prefix(prefix))
}

fn Arguments.setting(edit self, name: Str) -> u32? { parse_number(try @setting_text(name)) }

fn Arguments.setting_in(edit self, name: Str, low: Int, high: Int) -> Int? {
  number = try @setting(name)
  if not low <= number <= high {
    fail Mistake { message: "{name} has to be from {low} to {high}" }
  }

  number
}

fn parse_number(word: Str) -> u32 {
  if word.to_u64() is some(wide) and u32.of(wide) is some(number) { return number }
  fail Mistake { message: "'{word}' isn't a number from 0 to {u32.max_value()}" }
}

fn parse_node(word: Str, layout: Layout) -> NodeId {
  if word.to_u64() is some(id) and id < layout.node_count() { return NodeId(id) }
  fail Mistake { message: "'{word}' isn't a node from 0 to {layout.node_count() - 1}" }
}

// A name starts with a letter, so that a station can't be mistaken for a node.
fn parse_name(word: Str) -> Text {
  is_plain = word.bytes.all(byte => byte.is_letter() or byte.is_digit() or byte is '-' | '_' | '.')
  if is_plain and word[0].is_letter() { return word }
  fail Mistake { message: "'{word}' isn't a name: a letter, and then letters, digits, -, _ or ." }
}

pub fn Script.cluster_line(self) -> Text {
  shape = "data={@layout.needed} parity={@layout.parity} substitutes={@layout.substitutes}"
  line = "cluster {shape} seed={@seed}"
  if @layout.stand_in_after is some(delay) { "{line} stand-in-after={delay}" } else { line }
}

pub fn Script.text(self) -> Text {
  var text = "{@cluster_line()}\n"
  for step in @steps { text += "{line_of(step)}\n" }
  text
}

pub fn line_of(step: Step) -> Text {
  match step {
    :upload(new) => {
      line = "upload {new.scene} {new.revision} {new.station} size={new.size}"
      if new.stop_after is some(count) { "{line} stop-after={count}" } else { line }
    }
    :read(scene, station) => "read {scene} {station}"
    :crash(addresses) => "crash {spaced(addresses)}"
    :restart(ids) => "restart {spaced(ids)}"
    :wipe(ids) => "wipe {spaced(ids)}"
    :backup(ids) => "backup {spaced(ids)}"
    :restore(ids) => "restore {spaced(ids)}"
    :partition(cut_off) => if cut_off.is_empty() { "heal" } else { "partition {spaced(cut_off)}" }
    :set_faults(faults) =>
      "network loss={faults.loss} duplicates={faults.duplicates} late={faults.late}"
    :wait(ticks) => "wait {ticks}"
    :settle => "settle"
    :report => "report"
  }
}
