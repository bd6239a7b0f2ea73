// The table that says which versions are readable, and how many losses each can survive.
import unicode
import ./census { Census }
import ./margins
import ./script { spaced }
import ./simulation { Simulation }
import ./versions { FragmentId, Version }

const headings: List<Text> = ["VERSION", "STATE", "FRAGMENTS", "CAN LOSE", "HOMES", "PARKED"]

// What's on every disk, and on the running nodes on each side of the partition.
data Views { everywhere: Census, main_side: Census, cut_side: Census }

pub fn report(world: Simulation) -> Text {
  cluster = world.cluster
  var title = "At tick {cluster.now}"
  if not cluster.down.is_empty() { title += "; down: {spaced(cluster.down.keys().sorted())}" }
  if not cluster.network.cut_off.is_empty() {
    title += "; cut off: {spaced(cluster.network.cut_off.keys())}"
  }

  if world.uploaded.is_empty() { return "{title}\nNothing has been uploaded." }
  views = Views {
    everywhere: cluster.census(cluster.layout.nodes()),
    main_side: cluster.census(cluster.side(is_cut_off: false)),
    cut_side: cluster.census(cluster.side(is_cut_off: true)),
  }

  var rows: List<List<Text>> = [headings]
  for version in world.uploaded.keys().sorted() { rows.push(views.row(version)) }
  "{title}\n{unicode.format_table(rows, []).trim_end()}"
}

// A reader sees only one side of a partition, so the counts are those of the side that has more.
fn Views.row(self, version: Version) -> List<Text> {
  is_mostly_cut_off = @cut_side.distinct_fragments(version) > @main_side.distinct_fragments(version)
  reachable = if is_mostly_cut_off { @cut_side } else { @main_side }
  [
    "{version}",
    @state(version),
    "{reachable.distinct_fragments(version)} of {reachable.layout.fragment_count()}",
    can_lose(reachable, version),
    @homes(reachable, version),
    @parked(version),
  ]
}

fn Views.state(self, version: Version) -> Str {
  if @main_side.is_recoverable(version) { return "readable" }
  if @cut_side.is_recoverable(version) { return "readable behind the cut" }
  if @everywhere.is_recoverable(version) { return "out of reach" }
  if @everywhere.distinct_fragments(version) > 0 { "partial" } else { "gone" }
}

fn can_lose(reachable: Census, version: Version) -> Text {
  margin = margins.margin(reachable, version) else return "-"
  fragments = margin.fragments.with_noun("fragment", "fragments")
  nodes = margin.nodes.with_noun("node", "nodes")
  "{fragments} or {nodes}"
}

fn Views.homes(self, reachable: Census, version: Version) -> Text {
  var marks = ""
  for index in reachable.layout.indexes() {
    id = FragmentId { version, index }
    marks += if reachable.holds(index, id) {
      "#"
    } else if @everywhere.holds(index, id) {
      "x"
    } else {
      "."
    }
  }

  marks
}

fn Views.parked(self, version: Version) -> Text {
  layout = @everywhere.layout
  var places = List<Text>()
  for node in layout.fragment_count()..layout.node_count() {
    held = layout.indexes().filter(index => @everywhere.holds(node, FragmentId { version, index }))
    if not held.is_empty() { places.push("{spaced(held)} on node {node}") }
  }

  places.join(", ")
}
