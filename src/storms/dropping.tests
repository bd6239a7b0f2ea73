// Nothing is dropped too soon, every fragment has its upload's bytes, and the nodes converge once
// the faults stop. The watcher checks all three in each of these storms.
import random
import ../layout { Layout, NodeId }
import ../network { Address, Faults }
import ../runs { uploading }
import ../simulation { Step }
import ../storm { incidents }
import ./draws { heavy_incidents, small_layout, standing_in, wide_layout, with_backups }
import ./watcher { watch_storm }

test "nothing is dropped too soon in a storm, and the nodes converge after it" (seed: u64) {
  layout = small_layout(seed)
  _ = watch_storm(layout, seed, incidents(layout, seed, 40))
}

test "nothing is dropped too soon as many nodes of a wide cluster fail, and they converge" (
  seed: u64,
) {
  layout = wide_layout(seed)
  _ = watch_storm(layout, seed, heavy_incidents(layout, seed, 40))
}

test "nothing is dropped too soon in the widest cluster, and the nodes converge" {
  set_time_limit(120s)
  layout = Layout { needed: 200, parity: 56, substitutes: 16 }
  repairs = watch_storm(layout, 1, heavy_incidents(layout, 1, 25))
  expect repairs.any(repair => repair is :discarded(_, _))
  expect repairs.any(repair => repair is :released(_))
  expect repairs.any(repair => repair is :rebuilt(_))
}

// A storm seldom wipes and fills disks within one survey. Here the homes take turns to be sent
// their fragments of revision 2, to keep them for a moment or for longer than a survey, and to lose
// them.
fn turns_of_homes(layout: Layout, edit rng: random.Rng) -> List<Step> {
  var steps = List<Step>()
  for turn in 0..20 {
    home = NodeId(turn % layout.fragment_count())
    steps += [:partition([:node(home), :station("troll")]), :restart([home]), uploading(2)]
    steps += [:wait(u32(rng.between(3, if rng.chance(0.5) { 5 } else { 50 })))]
    steps += [:crash([:station("troll")]), :crash([:node(home)]), :restart([home])]
    steps += [:partition([]), :wait(u32(rng.below(10)))]
    if rng.chance(0.9) { steps.push(:wipe([home])) }
    if rng.chance(0.9) { steps.push(:crash([:node(home)])) }
  }

  steps
}

test "nothing is dropped too soon, however often disks are wiped and filled again" (seed: u64) {
  var rng = random.new(seed)
  layout = Layout { needed: 2, parity: rng.below(2), substitutes: rng.between(1, 2) }
  homes = layout.indexes().map(index => Address.node(index))
  var steps: List<Step> = [:crash(homes), uploading(1), :wait(80)]
  if rng.chance(0.5) {
    faults = Faults { loss: rng.below(30), duplicates: rng.below(101), late: rng.below(30) }
    steps.push(:set_faults(faults))
  }

  _ = watch_storm(layout, seed, steps + turns_of_homes(layout, edit rng))
}

test "with stand-ins, every fragment is right, none is dropped too soon, and the nodes converge" (
  seed: u64,
) {
  set_time_limit(120s)
  layout = standing_in(each(small_layout(seed), wide_layout(seed)), seed)
  _ = watch_storm(layout, seed, heavy_incidents(layout, seed, 30))
}

test "a restore puts back just what's lacking, nothing goes too soon, and the nodes converge" (
  seed: u64,
) {
  set_time_limit(120s)
  layout = each(small_layout(seed), standing_in(small_layout(seed), seed))
  _ = watch_storm(layout, seed, with_backups(layout, seed, incidents(layout, seed, 30)))
}

// Revision 1 is all parked. Each home is backed up with a fragment of revision 2 that's old enough
// to count, but no two ever hold theirs at once.
test "a version isn't discarded for one that's restored to its homes only in turn" (seed: u64) {
  var rng = random.new(seed)
  layout = Layout { needed: 2, parity: 1, substitutes: 2 }
  var steps: List<Step> = [
    :crash([:node(0), :node(1), :node(2), :node(4)]),
    uploading(1),
    :wait(80),
  ]
  for home in layout.indexes() {
    steps += [:partition([:node(home), :station("troll")]), :restart([home]), uploading(2)]
    steps += [:wait(80), :backup([home]), :wipe([home]), :crash([:node(home)])]
  }

  steps += [:partition([]), :wait(u32(rng.below(40)))]
  for turn in 0..12 {
    home = NodeId(turn % 3)
    steps += [:restore([home]), :restart([home]), :wait(u32(rng.between(4, 12)))]
    steps += [:wipe([home]), :crash([:node(home)])]
  }

  expect watch_storm(layout, seed, steps).all(repair => repair is not :discarded(_, _))
}
