// Holds a report to its word: reads its text, and then makes the losses that it allows.
import random
import ./disks { count_on, rank }
import ./layout { NodeId }
import ./report { report }
import ./simulation { Simulation, Step }
import ./versions { Version }

// By then, every survey that was under way has been acted on.
const aftermath_ticks = 41

// The nodes in `among` will keep enough of the version, or of a newer one that replaces it.
data Promise { version: Version, among: List<NodeId>, fragments: Int = 0, nodes: Int = 0 }

fn promise_in(world: Simulation, row: Str) -> Promise? {
  version = try world.uploaded.keys().first_where(known => row.starts_with("{known} "))
  if row.contains("out of reach") {
    return Promise { version, among: world.cluster.layout.nodes() }
  }

  if not row.contains("readable") { return none }

  words = row.words().list()
  at = words.find("or") else panic("a readable version has a margin")
  Promise {
    version,
    among: world.cluster.side(is_cut_off: row.contains("behind the cut")),
    fragments: words[at - 2].to_int() else panic("a count of fragments"),
    nodes: words[at + 1].to_int() else panic("a count of nodes"),
  }
}

fn Promise.has_to_spare(self, world: Simulation, spare: Int, crashed: [NodeId]) -> Bool {
  left = @among.filter(node => not crashed.has(node))
  world.uploaded.any(version => {
    version.scene == @version.scene
      and rank(version) >= rank(@version)
      and count_on(world, left, version) >= world.cluster.layout.needed + spare
  })
}

fn Promise.is_kept_in_calm(self, take world: Simulation) -> Bool {
  world.apply(:wait(aftermath_ticks))
  @has_to_spare(world, @fragments, [])
}

fn Promise.is_kept_in_recovery(self, take world: Simulation) -> Bool {
  everyone = world.cluster.layout.nodes()
  for step in [Step.partition([]), :restart(everyone), :wait(aftermath_ticks)] { world.apply(step) }
  Promise { ..self, among: everyone }.has_to_spare(world, @fragments, [])
}

// Each loss is a wipe or a crash, at once or after a while, of a node that holds the most.
fn Promise.is_kept_in_losses(self, take world: Simulation, edit rng: random.Rng) -> Bool {
  var left = copy @among, crashed = List<NodeId>()
  rng.shuffle(edit left)
  for _ in 0..@nodes {
    if rng.chance(0.5) { world.apply(:wait(u32(rng.below(50)))) }
    at = left.find_max_by(node => count_on(world, [node], @version)) else return false
    node = left.remove(at)
    if rng.chance(0.5) {
      world.apply(:wipe([node]))
    } else {
      world.apply(:crash([:node(node)]))
      crashed.push(node)
    }
  }

  world.apply(:wait(aftermath_ticks))
  @has_to_spare(world, 0, crashed)
}

// The rows of a report, made now, that promise too much.
pub fn broken_promises(world: Simulation, edit rng: random.Rng) -> List<Text> {
  var broken = List<Text>()
  for row in report(world).lines() {
    promise = promise_in(world, row) else continue
    is_kept = promise.is_kept_in_calm(world)
      and promise.is_kept_in_recovery(world)
      and (promise.nodes == 0 or promise.is_kept_in_losses(world, edit rng))
    if not is_kept { broken.push("tick {world.cluster.now}: {row}") }
  }

  broken
}
