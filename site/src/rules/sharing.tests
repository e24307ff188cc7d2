import ./grid { Area, columns }
import ./helpers { Crowd, crowded_corner, put }
import ./things { Charge }

fn charges(things: [Thing]) -> List<Int> { things.map(thing => thing.charge) }

test "two things split their charge, and the odd unit stays where it was" {
  for (a, b, expected) in [
    (8, 0, [4, 4]),
    (-5, 0, [-3, -2]),
    (0, 5, [2, 3]),
    (6, -6, [0, 0]),
    (1, -4, [-1, -2]),
    (1, 0, [1, 0]),
  ] {
    expect charges(share([put(:scrap, 0, 0, charge: a), put(:guest, 1, 0, charge: b)])) == expected
  }
}

test "among three, a tie for the odd unit goes to the one that's listed first" {
  sign = each(1, -1)
  middle = put(:own_balloon, 1, 0, charge: 8 * sign)
  (left, right) = (put(:scrap, 0, 0), put(:guest, 2, 0))
  expect charges(share([left, right, middle])) == [3 * sign, 2 * sign, 3 * sign]
  expect charges(share([right, left, middle])) == [3 * sign, 2 * sign, 3 * sign]
}

// This comes up in room 7, where the guest needs 4.
test "a guest between two richer scraps doesn't get an odd unit, whichever is listed first" {
  (above, below) = each((-6, -3), (-3, -6))
  things = [
    put(:scrap, 7, 3, charge: above),
    put(:guest, 7, 4, charge: -2),
    put(:scrap, 7, 5, charge: below),
  ]
  expect charges(share(things)) == [-4, -3, -4]
}

// Generated rooms seldom have a chain of three, so this makes nothing else.
type ChainCharges = List<Charge> where 3 <= it.size <= columns

test "a long chain settles its ties the same way for either sign" (amounts: ChainCharges) {
  chain = List.filled_by(amounts.size, x => put(:scrap, x, 0, charge: amounts[x]))
  swapped = chain.map(thing => Thing { ..thing, charge: -thing.charge })
  expect charges(share(swapped)) == charges(share(chain)).map(charge => -charge)
}

test "charge runs the whole length of a chain, but not across a corner" {
  ribbon = Thing { kind: :ribbon, area: Area { x: 1, y: 0, height: 3 } }
  things = [put(:own_balloon, 0, 0, charge: 12), put(:guest, 2, 2), put(:cat, 3, 3), ribbon]
  expect charges(share(things)) == [4, 4, 0, 4]
}

test "the radiator drains all that's joined to it, and nothing else" {
  things = [
    put(:scrap, 2, 0, charge: 7),
    put(:scrap, 1, 0, charge: -1),
    put(:radiator, 0, 0),
    put(:guest, 4, 0, charge: 3),
  ]
  expect charges(share(things)) == [0, 0, 0, 3]
}

// A slow and obvious search for all that's joined to one thing.
fn joined_to(first: Int, things: [Thing]) -> List<Int> {
  var found: List<Int> = [first]
  for _ in things {
    for i, thing in things {
      if not found.has(i) and found.any(j => things[j].area.touches(thing.area)) { found.push(i) }
    }
  }

  found
}

test "each cluster keeps exactly its own charge, unless it has a radiator" (crowd: Crowd) {
  things = crowded_corner(crowd)
  shared = share(things)
  for i in 0..things.size {
    cluster = joined_to(i, things)
    if cluster.any(j => things[j].kind == :radiator) {
      expect shared[i].charge == 0
    } else {
      expect cluster.sum(j => shared[j].charge) == cluster.sum(j => things[j].charge)
      expect cluster.all(j => (shared[j].charge - shared[i].charge).abs() <= 1)
    }
  }
}
