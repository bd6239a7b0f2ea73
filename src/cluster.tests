import ./layout { Index }
import ./samples { alps_fragment, small }
import ./settling

// Each of `copies` is a node, and the revision and index of a fragment that it holds.
fn cluster_with(copies: [(NodeId, u32, Index)]) -> Cluster {
  var cluster = Cluster(small, 1)
  calls = copies.map(((to, revision, index)) => {
    Call { to, request: :store(0, alps_fragment(revision, index)) }
  })

  cluster.send(:station("troll"), calls)
  cluster.wait(3)
  cluster
}

fn Cluster.wait(edit self, ticks: Int) {
  for _ in 0..ticks { _ = @tick() }
}

fn Cluster.copies(self) -> List<(NodeId, u32, Index)> {
  @nodes
    .flat_map(node => node.disk.by_id.map((id, _) => (node.id, id.version.revision, id.index)))
    .sorted()
}

test "a mixture of versions converges on the newest recoverable one" {
  var cluster = cluster_with([(0, 1, 0), (1, 1, 1), (2, 1, 2), (0, 2, 0), (3, 2, 1), (4, 3, 2)])
  cluster.set_faults(each(Faults {}, Faults { loss: 30, duplicates: 20, late: 10 }))
  expect not settling.is_settled(cluster)
  cluster.wait(600)
  expect settling.is_settled(cluster)
  expect cluster.copies() == [(0, 2, 0), (1, 2, 1), (2, 2, 2), (2, 3, 2)]
}

test "nothing is discarded while a home is down or cut off" {
  copies: List<(NodeId, u32, Index)> = [
    (0, 1, 0),
    (0, 2, 0),
    (1, 1, 1),
    (1, 2, 1),
    (2, 1, 2),
    (3, 2, 2),
  ]
  var cluster = cluster_with(copies)
  if each(true, false) { cluster.crash(2) } else { cluster.partition([:node(2)]) }
  cluster.wait(200)
  expect settling.is_settled(cluster)
  expect cluster.copies() == copies

  cluster.restart(2)
  cluster.partition([])
  cluster.wait(200)
  expect cluster.copies() == [(0, 2, 0), (1, 2, 1), (2, 2, 2)]
}

test "a wiped home is refilled" {
  var cluster = cluster_with([(0, 1, 0), (1, 1, 1), (2, 1, 2)])
  cluster.wipe(each(0..3))
  cluster.wait(100)
  expect cluster.copies() == [(0, 1, 0), (1, 1, 1), (2, 1, 2)]
}

test "a backup outlasts crashes and wipes, and goes back only to its own node" {
  var cluster = cluster_with([(0, 1, 0), (1, 1, 1), (2, 1, 2)])
  for id in 0..3 { cluster.back_up(id) }
  cluster.crash(1)
  for _ in 0..2 {
    for id in 0..3 { cluster.wipe(id) }
    cluster.wait(100)
    expect cluster.copies() == []
    expect cluster.restore(1) == 1
    expect cluster.copies() == [(1, 1, 1)] and cluster.down.has(1)
  }
}

test "a backup takes the place of the last one, even if the disk is empty" {
  var cluster = cluster_with([(0, 1, 0)])
  cluster.back_up(0)
  cluster.wipe(0)
  cluster.back_up(0)
  expect cluster.restore(0) == 0
  expect cluster.copies() == []
}
