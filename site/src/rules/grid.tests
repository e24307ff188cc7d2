const ribbon = Area { x: 2, y: 2, width: 3 }

expect Square { x: 0, y: 0 }.name() == "A1"
expect Square { x: 8, y: 5 }.name() == "I6"

test "a long area touches the squares along its sides and ends, and none at its corners" {
  var touching = List<Text>()
  for y in 0..rows {
    for x in 0..columns {
      square = Square { x, y }
      if ribbon.touches(square.area()) { touching.push(square.name()) }
    }
  }

  expect touching == ["C2", "D2", "E2", "B3", "F3", "C4", "D4", "E4"]
}

test "distance is measured between the nearest parts" {
  expect Area { x: 7, y: 2 }.right_of(ribbon) == 3
  expect Area { x: 0, y: 2 }.right_of(ribbon) == -2
  expect Area { x: 3, y: 0 }.right_of(ribbon) == 0
  expect Area { x: 3, y: 0 }.below(ribbon) == -2
}

test "an area is on the floor only if all of it is" {
  expect Area { x: 6, y: 5, width: 3 }.is_on_floor()
  expect not Area { x: 7, y: 5, width: 3 }.is_on_floor()
  expect not Area { x: 0, y: 5, height: 2 }.is_on_floor()
  expect not Area { x: -1, y: 0 }.is_on_floor()
  expect not Area { x: 0, y: -1 }.is_on_floor()
}
