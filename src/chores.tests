import ./layout { Index }
import ./samples { alps, alps_id, census_of }

// What `node` does on finding these copies, each of which is a node, a revision and an index.
fn chores_of(node: NodeId, copies: [(NodeId, u32, Index)]) -> List<Chore> {
  own = copies.filter(((holder, _, _)) => holder == node)
  plan(node, own.map(((_, revision, index)) => alps_id(revision, index)), census_of(copies))
}

test "an older version is discarded once a newer one is on every home" {
  expect chores_of(0, [(0, 1, 0), (0, 2, 0), (1, 2, 1), (2, 2, 2)])
    == [:discard(alps_id(1, 0), alps(2))]
}

test "an older version is kept while the newer one is only recoverable, or partly parked" {
  expect chores_of(0, [(0, 1, 0), (0, 2, 0), (1, 2, 1)]).is_empty()
  expect chores_of(0, [(0, 1, 0), (0, 2, 0), (1, 2, 1), (3, 2, 2)]).is_empty()
}

test "a partial version is kept if it's newer than the fully stored one" {
  expect chores_of(0, [(0, 3, 0), (0, 2, 0), (1, 2, 1), (2, 2, 2)]).is_empty()
}

test "one scene's versions don't displace another's" {
  andes = FragmentId { version: Version.of("aconcagua", 1, "troll", "x"), index: 0 }
  expect plan(0, [andes], census_of([(0, 2, 0), (1, 2, 1), (2, 2, 2)])).is_empty()
}

test "a home rebuilds only the newest version that can be recovered" {
  expect chores_of(0, [(1, 1, 1), (2, 1, 2), (1, 2, 1), (2, 2, 2), (1, 3, 1), (3, 3, 1)])
    == [:rebuild(alps(2))]
}

test "a home waits for a parked copy in place of rebuilding it" {
  expect chores_of(0, [(3, 1, 0), (1, 1, 1), (2, 1, 2)]).is_empty()
}

test "a substitute lets a fragment go when its home has it, but not when another substitute does" {
  expect chores_of(3, [(3, 1, 0), (0, 1, 0)]) == [:release(alps_id(1, 0))]
  expect chores_of(3, [(3, 1, 0), (4, 1, 0)]) == [:send_home(alps_id(1, 0))]
}
