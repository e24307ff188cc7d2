import ./helpers { put }

fn places(things: [Thing]) -> List<(Int, Int)> { things.map(it => (it.area.x, it.area.y)) }

test "loose things slide by one square, and fixed ones stay" {
  start = [
    put(:own_balloon, 2, 2, charge: 6),
    put(:scrap, 6, 2),
    put(:balloon, 2, 3, charge: 1),
    put(:cat, 0, 2),
  ]
  expect places(slide(start, [])) == [(2, 2), (5, 2), (2, 4), (0, 2)]
}

test "both of two like charges move, though either's move would put the other out of reach" {
  start = [put(:scrap, 3, 0, charge: 1), put(:scrap, 4, 0, charge: 1)]
  expect places(slide(start, [])) == [(2, 0), (5, 0)]
}

test "a thing waits for a square that's being left in the same step" {
  start = [put(:own_balloon, 0, 0, charge: 9), put(:scrap, 4, 0), put(:scrap, 5, 0)]
  expect places(slide(start, [])) == [(0, 0), (3, 0), (5, 0)]
}

test "the thing that's pushed harder gets a square that two want, and neither does in a tie" {
  uneven = [put(:scrap, 2, 0, charge: 5), put(:scrap, 4, 0, charge: -3)]
  expect places(slide(uneven, [])) == [(2, 0), (3, 0)]
  even = [put(:scrap, 2, 0, charge: 3), put(:scrap, 4, 0, charge: -3)]
  expect places(slide(even, [])) == [(2, 0), (4, 0)]
}

test "the stronger of two crossing forces wins, and a tie holds a thing still" {
  for (charge, expected) in [(4, (2, 3)), (5, (3, 3)), (6, (3, 2))] {
    start = [put(:scrap, 3, 3), put(:own_balloon, 0, 3, charge: 5), put(:cat, 3, 0, charge: charge)]
    expect places(slide(start, []))[0] == expected
  }
}

test "furniture stops a scrap, a balloon floats over it, and a wall stops both" {
  sofa = [Furniture { style: :sofa, area: Area { x: 3, y: 0, width: 2 } }]
  source = put(:own_balloon, 0, 0, charge: 12)
  expect places(slide([put(:scrap, 5, 0), source], sofa))[0] == (5, 0)
  expect places(slide([put(:balloon, 5, 0), source], sofa))[0] == (4, 0)
  expect places(slide([put(:balloon, 8, 0, charge: 1), source], sofa))[0] == (8, 0)
}

test "a ribbon is stopped if any part of it would hit something" {
  ribbon = Thing { kind: :ribbon, area: Area { x: 4, y: 0, height: 3 } }
  source = put(:own_balloon, 0, 0, charge: 12)
  expect places(slide([ribbon, source], []))[0] == (3, 0)
  expect places(slide([ribbon, source, put(:cat, 3, 2)], []))[0] == (4, 0)
}

test "a ribbon slides lengthwise through its own squares, as far as the next thing or the wall" {
  ribbon = Thing { kind: :ribbon, area: Area { x: 3, y: 0, width: 3 }, charge: 1 }
  pusher = put(:own_balloon, 0, 0, charge: 12)
  expect places(slide([ribbon, pusher], []))[0] == (4, 0)
  expect places(slide([ribbon, put(:own_balloon, 0, 0, charge: -12)], []))[0] == (2, 0)
  expect places(slide([ribbon, pusher, put(:cat, 6, 0)], []))[0] == (3, 0)

  at_wall = Thing { ..ribbon, area: Area { x: 6, y: 0, width: 3 } }
  expect places(slide([at_wall, pusher], []))[0] == (6, 0)
}

test "a scrap that's pressed against a ribbon's side doesn't stop it sliding lengthwise" {
  start = [
    Thing { kind: :ribbon, area: Area { x: 3, y: 2, width: 3 } },
    put(:scrap, 4, 3, charge: 1),
    put(:own_balloon, 0, 2, charge: 6),  // It pulls the ribbon left by 4.
    put(:cat, 4, 5, charge: 5),  // These two push the scrap up by 7, and pull the ribbon up by 1.
    put(:guest, 4, 0, charge: -5),
  ]
  expect places(slide(start, []))[..2] == [(2, 2), (4, 3)]
}

// The ribbon is pulled left by 5, toward D1 to D3. The scrap is pulled up toward D3.
fn ribbon_against_scrap(pull_on_scrap: Int) -> List<Thing> {
  [
    Thing { kind: :ribbon, area: Area { x: 4, y: 0, height: 3 } },
    put(:scrap, 3, 3, charge: 1),
    put(:own_balloon, 0, 1, charge: 8),
    put(:guest, 3, 5, charge: pull_on_scrap + 1),
  ]
}

test "a ribbon and a scrap that want one square are judged by who's pushed harder" {
  expect places(slide(ribbon_against_scrap(4), []))[..2] == [(3, 0), (3, 3)]
  expect places(slide(ribbon_against_scrap(5), []))[..2] == [(4, 0), (3, 3)]
  expect places(slide(ribbon_against_scrap(6), []))[..2] == [(4, 0), (3, 2)]
}

test "a ribbon that's blocked, by furniture or by a thing, keeps nothing else out of a square" {
  start = ribbon_against_scrap(4)
  present = Furniture { style: :present, area: Area { x: 3, y: 0 } }
  expect places(slide(start, [present]))[..2] == [(4, 0), (3, 2)]
  expect places(slide(start + [put(:cat, 3, 0)], []))[..2] == [(4, 0), (3, 2)]
}
