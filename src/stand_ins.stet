// Which substitute stands in for which missing home.
import ./census { Census }
import ./layout { Index, NodeId }
import ./versions { FragmentId, Version }

// Gives each missing home's fragment a keeper. Both lists are in rising order. Each substitute
// works this out for itself, and those that have the same answers agree.
pub fn keepers(
  census: Census,
  version: Version,
  missing: [Index],
  substitutes: [NodeId],
) -> Map<Index, NodeId> {
  require not substitutes.is_empty()
  claim every index in missing { result.get(index) is some(node) and substitutes.has(node) }

  share = missing.size.ceil_div(substitutes.size)
  var chosen = Map<Index, NodeId>(), loads = List.filled(substitutes.size, 0)
  for index in missing {
    id = FragmentId { version, index }
    for at, node in substitutes {
      if loads[at] < share and census.holds(node, id) {
        chosen[index] = node
        loads[at] += 1
        break
      }
    }
  }

  for index in missing {
    if chosen.has(index) { continue }
    at = loads.find_min_by(load => load) else panic("there's a substitute")
    chosen[index] = substitutes[at]
    loads[at] += 1
  }

  chosen
}

// The stand-ins that one of the substitutes has to make. `held` is what's on its disk.
pub fn due(
  node: NodeId,
  held: [FragmentId],
  census: Census,
  missing: [Index],
  substitutes: [NodeId],
) -> Map<Version, List<Index>> {
  // Older and partial versions get none, and nor does a home that isn't missing.
  claim every version, indexes in result {
    census.is_newest_recoverable(version) and every index in indexes {
      missing.has(index) and not held.has(FragmentId { version, index })
    }
  }

  var lacking = Map<Version, List<Index>>()
  kept = Set.of(held)
  for _, version in census.newest_recoverable() {
    chosen = keepers(census, version, missing, substitutes)
    indexes = missing.filter(index => {
      chosen.get(index) == node and not kept.has(FragmentId { version, index })
    })

    if not indexes.is_empty() { lacking[version] = indexes }
  }

  lacking
}
