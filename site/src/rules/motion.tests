import ./helpers { put }

fn places(things: [Thing]) -> List<(Int, Int)> { things.map(it => (it.area.x, it.area.y)) }

test "loose things slide by one square, and fixed ones stay" {
  start = [
    put(:own_balloon, 2, 2, charge: 6),
    put(:scrap, 6, 2),
    put(:balloon, 2, 3, charge: 1),
    put(:cat, 0, 2),
  ]
  expect places(slide(start, [])) == [(2, 2), (5, 2), (2, 4), (0, 2)]
}

test "both of two like charges move, though either's move would put the other out of reach" {
  start = [put(:scrap, 3, 0, charge: 1), put(:scrap, 4, 0, charge: 1)]
  expect places(slide(start, [])) == [(2, 0), (5, 0)]
}

test "a thing waits for a square that's being left in the same step" {
  start = [put(:own_balloon, 0, 0, charge: 9), put(:scrap, 4, 0), put(:scrap, 5, 0)]
  expect places(slide(start, [])) == [(0, 0), (3, 0), (5, 0)]
}

test "the thing that's pushed harder gets a square that two want, and neither does in a tie" {
  uneven = [put(:scrap, 2, 0, charge: 5), put(:scrap, 4, 0, charge: -3)]
  expect places(slide(uneven, [])) == [(2, 0), (3, 0)]
  even = [put(:scrap, 2, 0, charge: 3), put(:scrap, 4, 0, charge: -3)]
  expect places(slide(even, [])) == [(2, 0), (4, 0)]
}

test "the stronger of two crossing forces wins, and a tie holds a thing still" {
  for (charge, expected) in [(4, (2, 3)), (5, (3, 3)), (6, (3, 2))] {
    start = [put(:scrap, 3, 3), put(:own_balloon, 0, 3, charge: 5), put(:cat, 3, 0, charge: charge)]
    expect places(slide(start, []))[0] == expected
  }
}

test "furniture stops a scrap, a balloon floats over it, and a wall stops both" {
  sofa = [Furniture { style: :sofa, area: Area { x: 3, y: 0, width: 2 } }]
  source = put(:own_balloon, 0, 0, charge: 12)
  expect places(slide([put(:scrap, 5, 0), source], sofa))[0] == (5, 0)
  expect places(slide([put(:balloon, 5, 0), source], sofa))[0] == (4, 0)
  expect places(slide([put(:balloon, 8, 0, charge: 1), source], sofa))[0] == (8, 0)
}

test "a ribbon is stopped if any part of it would hit something" {
  ribbon = Thing { kind: :ribbon, area: Area { x: 4, y: 0, height: 3 } }
  source = put(:own_balloon, 0, 0, charge: 12)
  expect places(slide([ribbon, source], []))[0] == (3, 0)
  expect places(slide([ribbon, source, put(:cat, 3, 2)], []))[0] == (4, 0)
}
