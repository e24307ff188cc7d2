import ./helpers { Crowd, crowded_corner, put }

test "a scrap is drawn in, takes half the charge, and flies off to the guest" {
  start = [put(:scrap, 3, 0), put(:guest, 5, 0), put(:own_balloon, 0, 0, charge: -8)]
  positions = react(start, [], 2)
  expect positions.map(things => (things[0].area.x, things[0].charge))
    == [(3, 0), (2, 0), (1, 0), (1, -4), (2, -4), (3, -4), (4, -4), (4, -2)]
}

test "a scrap that would rock between two like charges comes to rest" {
  start = [
    put(:scrap, 1, 0, charge: 4),
    put(:cat, 5, 0, charge: 4),
    put(:own_balloon, 0, 0, charge: 4),
  ]
  expect react(start, [], 1).map(things => things[0].area.x) == [1, 2, 3]
}

test "every reaction ends, with no charge left to share" (crowd: Crowd) {
  positions = react(crowded_corner(crowd), [], 99)
  end = positions[positions.size - 1]
  expect share(end) == end
}

test "a win ends a reaction at once, though the scrap is about to be pushed on" {
  start = [put(:scrap, 1, 0, charge: 6), put(:guest, 2, 1), put(:own_balloon, 0, 0, charge: 6)]
  expect react(start, [], 3).map(things => (things[0].area.x, things[1].charge))
    == [(1, 0), (2, 0), (2, 3)]
  expect react(start, [], 4)[3][0].area.x == 3
}

test "a guest who's joined to the radiator gets nothing, even for a moment" {
  start = [put(:scrap, 0, 0, charge: 12), put(:guest, 1, 0), put(:radiator, 2, 0)]
  expect react(start, [], 1).map(things => (things[0].charge, things[1].charge))
    == [(12, 0), (0, 0)]
}

fn with_signs_swapped(things: [Thing]) -> List<Thing> {
  things.map(thing => Thing { ..thing, charge: -thing.charge })
}

test "either sign will do, since swapping them all changes nothing else" (crowd: Crowd) {
  start = crowded_corner(crowd)
  expect react(with_signs_swapped(start), [], 12)
    == react(start, [], 12).map(things => with_signs_swapped(things))
}
