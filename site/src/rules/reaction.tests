import ./helpers { Crowd, crowded_corner, put }

test "a scrap is drawn in, takes half the charge, and flies off to the guest" {
  start = [put(:scrap, 3, 0), put(:guest, 5, 0), put(:own_balloon, 0, 0, charge: -8)]
  positions = react(start, [], 2)
  expect positions.map(things => (things[0].area.x, things[0].charge))
    == [(3, 0), (2, 0), (1, 0), (1, -4), (2, -4), (3, -4), (4, -4), (4, -2)]
}

test "a scrap that would rock between two like charges comes to rest" {
  start = [
    put(:scrap, 1, 0, charge: 4),
    put(:cat, 5, 0, charge: 4),
    put(:own_balloon, 0, 0, charge: 4),
  ]
  expect react(start, [], 1).map(things => things[0].area.x) == [1, 2, 3]
}

test "every reaction ends, with no charge left to share" (crowd: Crowd) {
  positions = react(crowded_corner(crowd), [], 99)
  end = positions[positions.size - 1]
  expect share(end) == end
}
