// Holds a report to its word: reads its text, and then makes the losses that it allows.
import random
import ./disks { count_on, rank }
import ./layout { NodeId }
import ./report { report }
import ./simulation { Simulation, Step }
import ./versions { Version }

// By then, every survey that was under way has been acted on.
const aftermath_ticks = 41

// The nodes in `among` will keep enough of the version, or of a newer one that replaces it.
data Promise { version: Version, among: List<NodeId>, fragments: Int = 0, nodes: Int = 0 }

fn promise_in(world: Simulation, row: Str) -> Promise? {
  version = try world.uploaded.keys().first_where(known => row.starts_with("{known} "))
  if row.contains("out of reach") {
    return Promise { version, among: world.cluster.layout.nodes() }
  }

  if not row.contains("readable") { return none }

  words = row.words().list()
  at = words.find("or") else panic("a readable version has a margin")
  Promise {
    version,
    among: world.cluster.side(is_cut_off: row.contains("behind the cut")),
    fragments: words[at - 2].to_int() else panic("a count of fragments"),
    nodes: words[at + 1].to_int() else panic("a count of nodes"),
  }
}

fn Promise.has_to_spare(self, world: Simulation, spare: Int, crashed: [NodeId]) -> Bool {
  left = @among.filter(node => not crashed.has(node))
  world.uploaded.any(version => {
    version.scene == @version.scene
      and rank(version) >= rank(@version)
      and count_on(world, left, version) >= world.cluster.layout.needed + spare
  })
}

fn Promise.is_kept_in_calm(self, take world: Simulation) -> Bool {
  world.apply(:wait(aftermath_ticks))
  @has_to_spare(world, @fragments, [])
}

fn Promise.is_kept_in_recovery(self, take world: Simulation) -> Bool {
  everyone = world.cluster.layout.nodes()
  for step in [Step.partition([]), :restart(everyone), :wait(aftermath_ticks)] { world.apply(step) }
  Promise { ..self, among: everyone }.has_to_spare(world, @fragments, [])
}

// Each loss is a wipe or a crash, at once or after a while, of a node that holds the most.
fn Promise.is_kept_in_losses(self, take world: Simulation, edit rng: random.Rng) -> Bool {
  var left = copy @among, crashed = List<NodeId>()
  rng.shuffle(edit left)
  for _ in 0..@nodes {
    if rng.chance(0.5) { world.apply(:wait(u32(rng.below(50)))) }
    at = left.find_max_by(node => count_on(world, [node], @version)) else return false
    node = left.remove(at)
    if rng.chance(0.5) {
      world.apply(:wipe([node]))
    } else {
      world.apply(:crash([:node(node)]))
      crashed.push(node)
    }
  }

  world.apply(:wait(aftermath_ticks))
  @has_to_spare(world, 0, crashed)
}

// This looks at every tick, since a rebuild or an upload could soon hide a shortfall.
fn Promise.is_kept_through(self, take world: Simulation, steps: [Step], spare: Int) -> Bool {
  anywhere = Promise { ..self, among: world.cluster.layout.nodes() }
  for step in steps + [:wait(aftermath_ticks)] {
    parts = if step is :wait(ticks) { List.filled(ticks, Step.wait(1)) } else { [step] }
    for part in parts {
      world.apply(part)
      if not anywhere.has_to_spare(world, spare, []) { return false }
    }
  }

  true
}

// The rows of a report, made now, that promise too much if time passes, the faults end, or the
// losses that they allow follow.
pub fn rows_broken_by_losses(world: Simulation, edit rng: random.Rng) -> List<Text> {
  var broken = List<Text>()
  for row in report(world).lines() {
    promise = promise_in(world, row) else continue
    is_kept = promise.is_kept_in_calm(world)
      and promise.is_kept_in_recovery(world)
      and (promise.nodes == 0 or promise.is_kept_in_losses(world, edit rng))
    if not is_kept { broken.push("tick {world.cluster.now}: {row}") }
  }

  broken
}

// The rows of a report, made now, that promise too much if these steps follow. They may do anything
// but wipe a disk. Each row is tried with no loss, and with all that it allows, among the steps.
pub fn rows_broken_by_sequel(
  world: Simulation,
  sequel: [Step],
  edit rng: random.Rng,
) -> List<Text> {
  var broken = List<Text>()
  for row in report(world).lines() {
    promise = promise_in(world, row) else continue
    var with_losses = copy sequel
    for node in rng.sample(promise.among, promise.nodes) {
      with_losses.insert(rng.below(with_losses.size + 1), :wipe([node]))
    }

    is_kept = promise.is_kept_through(world, sequel, promise.fragments)
      and (promise.nodes == 0 or promise.is_kept_through(world, with_losses, 0))
    if not is_kept { broken.push("tick {world.cluster.now}: {row}") }
  }

  broken
}
