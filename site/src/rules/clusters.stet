// A cluster is a set of things that are joined by touching.
import ./things { Thing }

pub spec fn is_alone(thing: Thing, things: [Thing]) -> Bool {
  every other in things { not other.area.touches(thing.area) }
}

// Whether a chain of touches leads from one thing to the other. That's so just when there's no way
// to put them in different groups without parting two things that touch.
pub spec fn are_joined(things: [Thing], i: Int, j: Int) -> Bool {
  require 0 <= i < things.size and 0 <= j < things.size

  every groups: List<Int> {
    if parts_nothing(groups, things) { groups[i] == groups[j] }
  }
}

spec fn parts_nothing(groups: [Int], things: [Thing]) -> Bool {
  groups.size == things.size and every i in 0..things.size {
    every j in 0..things.size {
      if things[i].area.touches(things[j].area) { groups[i] == groups[j] }
    }
  }
}

// Gives each thing a number, which it has in common with just those that it's joined to by a chain
// of touches.
pub fn find_clusters(things: [Thing]) -> List<Int> {
  claim parts_nothing(result, things)
  claim loners_are_apart(things, result)
  claim every i in 0..things.size {
    every j in 0..things.size { (result[i] == result[j]) == are_joined(things, i, j) }
  }

  var clusters = List.filled_by(things.size, i => i)
  for i, thing in things {
    // Each thing so far is in one cluster with all that it touches, and no merge undoes that.
    invariant every a in 0..i { is_with_neighbors(things, clusters, a, things.size) }

    for j, other in things {
      invariant clusters.size == things.size and loners_are_apart(things, clusters)

      // Clusters merge only where they touch, so none has a thing that isn't joined to the rest.
      invariant every a in 0..things.size {
        every b in 0..things.size {
          if clusters[a] == clusters[b] { are_joined(things, a, b) }
        }
      }

      if not thing.area.touches(other.area) { continue }
      (kept, merged) = (clusters[i], clusters[j])
      clusters = clusters.map(cluster => if cluster == merged { kept } else { cluster })
    }
  }

  clusters
}

spec fn is_with_neighbors(things: [Thing], clusters: [Int], i: Int, count: Int) -> Bool {
  every j in 0..count {
    if things[i].area.touches(things[j].area) { clusters[i] == clusters[j] }
  }
}

spec fn loners_are_apart(things: [Thing], clusters: [Int]) -> Bool {
  every i in 0..things.size {
    every j in 0..things.size {
      if i != j and is_alone(things[i], things) { clusters[i] != clusters[j] }
    }
  }
}
