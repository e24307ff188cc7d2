import sim
import tasks

test "a sketch is read into things, furniture and rugs" {
  floor = read_sketch("""
    ~ ~ . . . R R . .
    ~ ~ . r . . . . .
    . . . r . . -4 . G
    . . . r . . . . .
    . s . . . T T . .
    . . . . . T T . .
    """)
  expect floor.rugs == [Area { x: 0, y: 0, width: 2, height: 2 }]
  expect floor.furniture
    == [Furniture { style: :party_table, area: Area { x: 5, y: 4, width: 2, height: 2 } }]
  expect floor.things == [
    Thing { kind: :radiator, area: Area { x: 5, y: 0, width: 2 } },
    Thing { kind: :ribbon, area: Area { x: 3, y: 1, height: 3 } },
    Thing { kind: :balloon, area: Area { x: 6, y: 2 }, charge: -4 },
    Thing { kind: :guest, area: Area { x: 8, y: 2 } },
    Thing { kind: :scrap, area: Area { x: 1, y: 4 } },
  ]
}

// Reads a sketch that's bare but for these marks at its top left. It's none if that panics.
fn read_corner(corner: [List<Text>]) -> Floor? {
  sketch = List
    .filled_by(rows, y => List.filled_by(columns, x => mark_at(corner, x, y)).join(" "))
    .join("\n")
  tasks.isolated(() => read_sketch(sketch)) catch _ { return none }
}

fn mark_at(corner: [List<Text>], x: Int, y: Int) -> Text {
  if y < corner.size and x < corner[y].size { corner[y][x] } else { "." }
}

test "a sketch with an L-shaped rug is refused" {
  sim.allow_panics(1)
  expect read_corner([["~", "~"], ["~", "."]]) is none
  expect read_corner([["~", "~"], ["~", "~"]]) is not none
}

test "every shape within three squares by three is read just as it's drawn, or is refused" {
  sim.allow_panics(512)
  mark = each("~", "r", "T")
  var accepted = 0
  for pattern in 0..512 {
    corner = List.filled_by(3, y => {
      List.filled_by(3, x => if ((pattern >> (3 * y + x)) & 1) == 1 { "{mark}" } else { "." })
    })

    floor = read_corner(corner) else continue
    accepted += 1
    areas = floor.rugs + floor.things.map(it => it.area) + floor.furniture.map(it => it.area)
    for y in 0..rows {
      for x in 0..columns {
        layers = areas.count(area => area.overlaps(Area { x, y }))
        expect layers == if mark_at(corner, x, y) == mark { 1 } else { 0 }
      }
    }
  }

  // This many of the patterns are made only of rectangles.
  expect accepted == 208
}
