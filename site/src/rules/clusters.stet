// A cluster is a set of things that are joined by touching.
import ./things { Thing }

pub spec fn is_alone(thing: Thing, things: [Thing]) -> Bool {
  every other in things { not other.area.touches(thing.area) }
}

// Gives each thing a number, which it has in common with just those that it's joined to by a chain
// of touches.
pub fn find_clusters(things: [Thing]) -> List<Int> {
  claim result.size == things.size
  claim every i in 0..things.size {
    every j in 0..things.size {
      if things[i].area.touches(things[j].area) { result[i] == result[j] }
    }
  }

  claim loners_are_apart(things, result)

  var clusters = List.filled_by(things.size, i => i)
  for i, thing in things {
    // Each thing so far is in one cluster with all that it touches, and no merge undoes that.
    invariant every a in 0..i { is_joined(things, clusters, a, things.size) }

    for j, other in things {
      invariant clusters.size == things.size and loners_are_apart(things, clusters)
      invariant is_joined(things, clusters, i, j)

      if not thing.area.touches(other.area) { continue }
      (kept, merged) = (clusters[i], clusters[j])
      clusters = clusters.map(cluster => if cluster == merged { kept } else { cluster })
    }
  }

  clusters
}

spec fn is_joined(things: [Thing], clusters: [Int], i: Int, count: Int) -> Bool {
  every j in 0..count {
    if things[i].area.touches(things[j].area) { clusters[i] == clusters[j] }
  }
}

spec fn loners_are_apart(things: [Thing], clusters: [Int]) -> Bool {
  every i in 0..things.size {
    every j in 0..things.size {
      if i != j and is_alone(things[i], things) { clusters[i] != clusters[j] }
    }
  }
}
