// Things that touch share their charge, and the radiator takes all of it away.
import ./clusters { are_joined, find_clusters, is_alone }
import ./things { Thing, total_charge }

spec fn touches_radiator(thing: Thing, things: [Thing]) -> Bool {
  any other in things { other.kind == :radiator and thing.area.touches(other.area) }
}

pub spec fn is_radiator_touched(things: [Thing]) -> Bool {
  any thing in things { touches_radiator(thing, things) }
}

// Whether a chain of touches leads from this thing to a radiator.
spec fn is_grounded(things: [Thing], i: Int) -> Bool {
  require 0 <= i < things.size

  any j in 0..things.size { things[j].kind == :radiator and are_joined(things, i, j) }
}

// The charge that the radiators are about to take.
pub spec fn grounded_charge(things: [Thing]) -> Int {
  range_list(0, things.size).sum(i => if is_grounded(things, i) { things[i].charge } else { 0 })
}

// A chain that leads to a radiator has to touch it, and a radiator has no charge of its own.
pub proof fn only_a_touch_drains(things: [Thing]) {
  claim is_radiator_touched(things) or grounded_charge(things) == 0

  // The clusters are a grouping in which a radiator that touches nothing is by itself.
  spec clusters = find_clusters(things)
  prove is_radiator_touched(things) or every i in 0..things.size {
    if is_grounded(things, i) { things[i].charge == 0 }
  }
}

// How much the cluster that has thing `i` gained between these two positions.
spec fn cluster_gain(before: [Thing], after: [Thing], i: Int) -> Int {
  require 0 <= i < before.size and after.size == before.size

  range_list(0, before.size)
    .sum(j => if are_joined(before, i, j) { after[j].charge - before[j].charge } else { 0 })
}

// Of any two things that are joined, the one that had more doesn't end with less.
spec fn nothing_overtakes(before: [Thing], after: [Thing]) -> Bool {
  require after.size == before.size

  every i in 0..before.size {
    every j in 0..before.size {
      if are_joined(before, i, j) and before[i].charge > before[j].charge {
        after[i].charge >= after[j].charge
      }
    }
  }
}

// There's nothing for a radiator to take, and no difference that whole units could split.
spec fn is_settled(things: [Thing]) -> Bool {
  (every i in 0..things.size {
    if is_grounded(things, i) { things[i].charge == 0 }
  })
    and every i in 0..things.size {
      every j in 0..things.size {
        if are_joined(things, i, j) { things[i].charge - things[j].charge <= 1 }
      }
    }
}

spec fn differ_only_in_charge(a: [Thing], b: [Thing]) -> Bool {
  a.size == b.size and every i in 0..a.size { a[i].kind == b[i].kind and a[i].area == b[i].area }
}

fn has_radiator(cluster: Int, things: [Thing], clusters: [Int]) -> Bool {
  any i in 0..things.size { clusters[i] == cluster and things[i].kind == :radiator }
}

// Finds the two things in one cluster whose charges are furthest apart, with the higher one first.
// A difference of one unit can't be split, so it doesn't count.
fn widest_gap(things: [Thing], clusters: [Int]) -> (Int, Int)? {
  claim is_gap_or_none(result, things, clusters)
  claim if result is none {
    every i in 0..things.size { is_level(things, clusters, i) }
  }

  var widest = 1, pair: (Int, Int)? = none
  for i, thing in things {
    invariant widest >= 1
      and (pair is none) == (widest == 1)
      and is_gap_or_none(pair, things, clusters)

    for j, other in things {
      if clusters[i] == clusters[j] and thing.charge - other.charge > widest {
        widest = thing.charge - other.charge
        pair = (i, j)
      }
    }
  }

  pair
}

spec fn is_gap_or_none(pair: (Int, Int)?, things: [Thing], clusters: [Int]) -> Bool {
  (high, low) = pair else return true
  0 <= high < things.size
    and 0 <= low < things.size
    and clusters[high] == clusters[low]
    and things[high].charge - things[low].charge > 1
}

spec fn is_level(things: [Thing], clusters: [Int], i: Int) -> Bool {
  every j in 0..things.size {
    if clusters[i] == clusters[j] { things[i].charge - things[j].charge <= 1 }
  }
}

// All that are in thing `i`'s cluster and have the same charge, including itself.
fn level_with(i: Int, things: [Thing], clusters: [Int]) -> List<Int> {
  require 0 <= i < things.size and clusters.size == things.size
  claim every j: Int {
    result.has(j)
      == (0 <= j < things.size
        and clusters[j] == clusters[i]
        and things[j].charge == things[i].charge)
  }

  claim result.has(i)

  indexes = List.filled_by(things.size, j => j)
  indexes.filter(j => clusters[j] == clusters[i] and things[j].charge == things[i].charge)
}

pub fn share(things: [Thing]) -> List<Thing> {
  claim differ_only_in_charge(result, things)

  // A radiator takes all the charge that's joined to it, and every other cluster keeps its own.
  claim total_charge(result) == total_charge(things) - grounded_charge(things)
  claim every i in 0..things.size {
    if is_grounded(things, i) {
      result[i].charge == 0
    } else {
      cluster_gain(things, result, i) == 0
    }
  }

  // Things that are joined end as level as whole units allow.
  claim every i in 0..things.size {
    every j in 0..things.size {
      if are_joined(things, i, j) { result[i].charge - result[j].charge <= 1 }
    }
  }

  // Charge never jumps a gap.
  claim every i, thing in things {
    if is_alone(thing, things) { result[i] == thing }
  }

  // The odd unit stays where it was, and nothing passes unless it has to.
  claim nothing_overtakes(things, result)
  claim if is_settled(things) { result == things }
  claim terminates

  clusters = find_clusters(things)
  var shared = List.filled_by(things.size, i => {
    if has_radiator(clusters[i], things, clusters) {
      Thing { ..things[i], charge: 0 }
    } else {
      things[i]
    }
  })

  spec drained = shared
  prove every i in 0..things.size {
    has_radiator(clusters[i], things, clusters) == is_grounded(things, i)
  }

  proof draining_takes_grounded_charge(things, drained, things.size)

  while widest_gap(shared, clusters) is some((highest, lowest)) {
    invariant differ_only_in_charge(shared, things)
    invariant total_charge(shared) == total_charge(drained)
    invariant every i in 0..things.size {
      if has_radiator(clusters[i], things, clusters) { shared[i].charge == 0 }
    }

    invariant every i, thing in things {
      if is_alone(thing, things) { shared[i] == thing }
    }

    invariant every i in 0..things.size {
      is_grounded(things, i) or cluster_gain(things, shared, i) == 0
    }

    invariant nothing_overtakes(things, shared)
    invariant if is_settled(things) { shared == things }

    // Passing a unit down a gap of two or more always shrinks the sum of the squares.
    decreases shared.sum(thing => thing.charge * thing.charge)

    // Of those that are level now, the one that began with least gives first, and takes last.
    givers = level_with(highest, shared, clusters)
    takers = level_with(lowest, shared, clusters)
    high = givers.min_by(i => things[i].charge) else panic("a thing is level with itself")
    low = takers.max_by(i => things[i].charge) else panic("a thing is level with itself")

    spec before = shared
    shared[high].charge -= 1
    spec between = shared
    shared[low].charge += 1

    // The two are in one cluster, so its loss and its gain cancel.
    prove every i in 0..things.size {
      cluster_gain(things, shared, i) == cluster_gain(things, before, i)
    } by {
      gain_at_one(things, before, between, i, high)
      gain_at_one(things, between, shared, i, low)
    }
  }

  shared
}

// This goes by induction on the first `count` things.
proof fn draining_takes_grounded_charge(things: [Thing], drained: [Thing], count: Int) {
  require drained.size == things.size and 0 <= count <= things.size
  require every i in 0..things.size {
    drained[i].charge == if is_grounded(things, i) { 0 } else { things[i].charge }
  }

  claim total_charge(drained[..count])
    == total_charge(things[..count])
      - range_list(0, count).sum(i => if is_grounded(things, i) { things[i].charge } else { 0 })

  if count > 0 { draining_takes_grounded_charge(things, drained, count - 1) }
}

// A change to one thing's charge counts toward its own cluster, and no other.
proof fn gain_at_one(things: [Thing], a: [Thing], b: [Thing], i: Int, at: Int) {
  require a.size == things.size
    and b.size == things.size
    and 0 <= i < things.size
    and 0 <= at < things.size
  require every j in 0..things.size { j == at or a[j].charge == b[j].charge }
  claim cluster_gain(things, b, i)
    == cluster_gain(things, a, i)
      + if are_joined(things, i, at) { b[at].charge - a[at].charge } else { 0 }
}
