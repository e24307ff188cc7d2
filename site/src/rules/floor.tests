test "a plan is read into things, furniture and rugs" {
  floor = read_plan("""
    ~ ~ . . . R R . .
    ~ ~ . r . . . . .
    . . . r . . -4 . G
    . . . r . . . . .
    . s . . . T T . .
    . . . . . T T . .
    """)
  expect floor.rugs == [Area { x: 0, y: 0, width: 2, height: 2 }]
  expect floor.furniture
    == [Furniture { style: :party_table, area: Area { x: 5, y: 4, width: 2, height: 2 } }]
  expect floor.things == [
    Thing { kind: :radiator, area: Area { x: 5, y: 0, width: 2 } },
    Thing { kind: :ribbon, area: Area { x: 3, y: 1, height: 3 } },
    Thing { kind: :balloon, area: Area { x: 6, y: 2 }, charge: -4 },
    Thing { kind: :guest, area: Area { x: 8, y: 2 } },
    Thing { kind: :scrap, area: Area { x: 1, y: 4 } },
  ]
}
