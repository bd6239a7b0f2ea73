// The table that says which versions are readable, and how many losses each can survive.
import unicode
import ./census { Census }
import ./inspection
import ./outlook { Outlook }
import ./simulation { Simulation }
import ./versions { FragmentId, Version }
import ./wording { spaced }

const headings: List<Text> = ["VERSION", "STATE", "FRAGMENTS", "CAN LOSE", "HOMES", "PARKED"]

// What's on every disk, and on the running nodes on each side of the partition.
data Views { everywhere: Outlook, main_side: Outlook, cut_side: Outlook }

pub fn report(world: Simulation) -> Text {
  cluster = world.cluster
  var title = "At tick {cluster.now}"
  if not cluster.down.is_empty() { title += "; down: {spaced(cluster.down.keys().sorted())}" }
  if not cluster.network.cut_off.is_empty() {
    title += "; cut off: {spaced(cluster.network.cut_off.keys())}"
  }

  if cluster.layout.stand_in_after is not none {
    title += "; stand-ins made: {world.stand_ins_made}"
  }

  if world.uploaded.is_empty() { return "{title}\nNothing has been uploaded." }
  told = inspection.confirmations(cluster)
  views = Views {
    everywhere: Outlook(cluster, told, cluster.layout.nodes()),
    main_side: Outlook(cluster, told, cluster.side(is_cut_off: false)),
    cut_side: Outlook(cluster, told, cluster.side(is_cut_off: true)),
  }

  var rows: List<List<Text>> = [headings]
  for version in world.uploaded.keys().sorted() { rows.push(views.row(version)) }
  "{title}\n{unicode.format_table(rows, []).trim_end()}"
}

fn Views.row(self, version: Version) -> List<Text> {
  side = if @is_behind_cut(version) { @cut_side } else { @main_side }
  [
    "{version}",
    @state(version),
    "{side.lasting.distinct_fragments(version)} of {side.lasting.layout.fragment_count()}",
    can_lose(side, version),
    @homes(side.found, version),
    @parked(version),
  ]
}

// A reader sees only one side of a partition. The counts are for the side that the state names, or
// else for the one that has more.
fn Views.is_behind_cut(self, version: Version) -> Bool {
  if @main_side.keeps(version) { return false }
  @cut_side.keeps(version)
    or @cut_side.lasting.distinct_fragments(version)
      > @main_side.lasting.distinct_fragments(version)
}

fn Views.state(self, version: Version) -> Str {
  if @main_side.keeps(version) { return "readable" }
  if @cut_side.keeps(version) { return "readable behind the cut" }
  if @everywhere.keeps(version) { return "out of reach" }
  if @everywhere.found.is_recoverable(version) { return "at risk" }
  if @everywhere.found.distinct_fragments(version) > 0 { "partial" } else { "gone" }
}

fn can_lose(side: Outlook, version: Version) -> Text {
  margin = side.margin(version) else return "-"
  fragments = margin.fragments.with_noun("fragment", "fragments")
  nodes = margin.nodes.with_noun("node", "nodes")
  "{fragments} or {nodes}"
}

fn Views.homes(self, reachable: Census, version: Version) -> Text {
  var marks = ""
  for index in reachable.layout.indexes() {
    id = FragmentId { version, index }
    marks += if reachable.holds(index, id) {
      "#"
    } else if @everywhere.found.holds(index, id) {
      "x"
    } else {
      "."
    }
  }

  marks
}

// A copy that can't be counted on is in parentheses.
fn Views.parked(self, version: Version) -> Text {
  layout = @everywhere.found.layout
  var places = List<Text>()
  for node in layout.fragment_count()..layout.node_count() {
    held = layout.indexes().filter_map(index => {
      id = FragmentId { version, index }
      if not @everywhere.found.holds(node, id) { return none }
      is_leaving = @main_side.leaves_out(node, id) or @cut_side.leaves_out(node, id)
      some(if is_leaving { "({index})" } else { "{index}" })
    })

    if not held.is_empty() { places.push("{spaced(held)} on node {node}") }
  }

  places.join(", ")
}
