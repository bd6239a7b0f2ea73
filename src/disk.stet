// The fragments that a node keeps, and how long it has had each.
import ./messages { Holding, Tick }
import ./survey { survey_ticks }
import ./versions { Fragment, FragmentId }

pub data OnDisk { fragment: Fragment, since: Tick }

pub type Disk {
  pub readonly by_id: Map<FragmentId, OnDisk> = Map(),

  // The same names by scene, so that answering a read doesn't mean searching the disk.
  by_scene: Map<Text, Set<FragmentId>> = Map(),
}
  // A fragment is kept under its own name, and listed under its own scene.
  claim every id, kept in @by_id { kept.fragment.id == id }
  claim every id: FragmentId {
    @by_id.has(id) == (@by_scene.get(id.version.scene) is some(ids) and ids.has(id))
  }
  claim every scene, ids in @by_scene {
    every id in ids { id.version.scene == scene }
  }

pub fn Disk.new() -> Disk { Disk {} }

pub fn Disk.has(self, id: FragmentId) -> Bool { @by_id.has(id) }

pub fn Disk.ids(self) -> List<FragmentId> { @by_id.keys() }

// The disk has exactly these bytes under this name.
pub spec fn Disk.holds(self, fragment: Fragment) -> Bool {
  @by_id.get(fragment.id) is some(kept) and kept.fragment == fragment
}

pub fn Disk.fragments(self) -> List<Fragment> {
  claim every fragment in result { @holds(fragment) }
  claim every _, kept in @by_id { result.has(kept.fragment) }

  @by_id.map((_, kept) => kept.fragment)
}

// A fragment that's already there keeps its age, or repeated uploads could put off a discard.
pub fn Disk.write(edit self, fragment: Fragment, now: Tick) {
  claim @by_id.get(fragment.id)
    == OnDisk { fragment, since: (old @by_id).get(fragment.id)?.since else now }
  claim every other: FragmentId {
    other == fragment.id or @by_id.get(other) == (old @by_id).get(other)
  }

  if edit @by_id.get(fragment.id) is some(kept) {
    kept.fragment = fragment
  } else {
    @by_id[fragment.id] = OnDisk { fragment, since: now }
    @by_scene.get_or_insert(fragment.id.version.scene, Set()).add(fragment.id)
  }
}

pub fn Disk.remove(edit self, id: FragmentId) {
  @by_id.swap_remove(id)
  if edit @by_scene.get(id.version.scene) is some(ids) { ids.swap_remove(id) }
}

// Lists one scene's fragments, or with no scene, all of them.
pub fn Disk.holdings(self, scene: Text?, now: Tick) -> List<Holding> {
  claim every id: FragmentId {
    messages.includes(result, id)
      == (@by_id.has(id) and (scene is none or scene == id.version.scene))
  }

  claim every holding in result {
    @by_id.get(holding.id) is some(kept) and holding.is_recent == (now - kept.since <= survey_ticks)
  }

  name = scene else return @by_id.map((_, kept) => kept.holding(now))
  ids = @by_scene.get(name) else return []
  ids.keys().map(id => @by_id[id].holding(now))
}

// A fragment that has been here for longer than a survey lasts was here when the asker's survey
// began. So the nodes' clocks don't have to agree on when that was.
fn OnDisk.holding(self, now: Tick) -> Holding {
  Holding { id: @fragment.id, is_recent: now - @since <= survey_ticks }
}
