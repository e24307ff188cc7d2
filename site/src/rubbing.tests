type Across = Int where 0 <= it <= 308
type Down = Int where 0 <= it <= 128
type Degrees = Int where 0 <= it < 360
type Moves = Int where 1 <= it <= 200

// Returns the rubs that a straight drag gives on its way.
fn drag(edit stroke: Stroke, to: Point, moves: Int) -> List<Cloth> {
  from = stroke.at
  var rubs = List<Cloth>()
  for i in 1..=moves {
    rubs.append(stroke.move_to(from + (to - from) * (F64(i) / F64(moves))))
  }

  rubs
}

test "carrying the balloon off never rubs it" (x: Across, y: Down, heading: Degrees, moves: Moves) {
  start = Point { x: F64(x), y: F64(y) }
  angle = F64(heading).to_radians()
  var stroke = Stroke(1, start)
  expect drag(edit stroke, start + Point { x: angle.cos(), y: angle.sin() } * 400.0, moves) == []
}

test "going back and forth rubs for its whole length, before it's let go" (moves: Moves) {
  (cloth, left) = each((Cloth.wool, 10.0), (Cloth.plastic, 170.0))
  start = Point { x: left, y: 10.0 }
  turn =
    start + each(Point { x: 100.0, y: 0.0 }, Point { x: 0.0, y: 100.0 }, Point { x: 60.0, y: 80.0 })
  var stroke = Stroke(1, start)
  outward = drag(edit stroke, turn, moves)
  expect outward + drag(edit stroke, start, moves) == [cloth, cloth, cloth]
}

test "a drag that goes one way rubs once it's let go on a cloth" {
  var stroke = Stroke(1, Point { x: 140.0, y: 60.0 })
  expect drag(edit stroke, Point { x: 10.0, y: 60.0 }, 13) == []
  expect stroke.rubs_on_release() == [:wool, :wool]
}

test "a carry doesn't rub if it bends on its way, or wanders about the room" {
  var stroke = Stroke(1, cloths.middle)
  for (x, y) in [(80.0, 20.0), (5.0, 70.0), (-500.0, 0.0), (-100.0, 90.0)] {
    expect drag(edit stroke, Point { x, y }, 20) == []
  }

  expect stroke.rubs_on_release() == []
}
