// The names on a node's disk, by scene, so that answering a read doesn't mean searching the disk.
import ./versions { FragmentId }

pub type Catalog { by_scene: Map<Text, Set<FragmentId>> = Map() }
  claim every scene, ids in @by_scene {
    every id in ids { id.version.scene == scene }
  }

pub fn Catalog.new() -> Catalog { Catalog {} }

pub spec fn Catalog.has(self, id: FragmentId) -> Bool {
  @by_scene.get(id.version.scene) is some(ids) and ids.has(id)
}

pub fn Catalog.add(edit self, id: FragmentId) {
  claim every other: FragmentId { @has(other) == (other == id or (old self).has(other)) }

  @by_scene.get_or_insert(id.version.scene, Set()).add(id)
}

pub fn Catalog.remove(edit self, id: FragmentId) {
  claim every other: FragmentId { @has(other) == (other != id and (old self).has(other)) }

  if edit @by_scene.get(id.version.scene) is some(ids) { ids.swap_remove(id) }
}

pub fn Catalog.of_scene(self, scene: Str) -> List<FragmentId> {
  claim every id: FragmentId { result.has(id) == (@has(id) and id.version.scene == scene) }

  if @by_scene.get(scene) is some(ids) { ids.keys() } else { [] }
}
