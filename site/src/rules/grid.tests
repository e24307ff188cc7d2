const ribbon = Area { x: 2, y: 2, width: 3 }

expect Square { x: 0, y: 0 }.name() == "A1"
expect Square { x: 8, y: 5 }.name() == "I6"

test "a long area touches the squares along its sides and ends, and none at its corners" {
  var touching = List<Text>()
  for y in 0..rows {
    for x in 0..columns {
      square = Square { x, y }
      if ribbon.touches(square.area()) { touching.push(square.name()) }
    }
  }

  expect touching == ["C2", "D2", "E2", "B3", "F3", "C4", "D4", "E4"]
}

test "distance is measured between the nearest parts" {
  expect Area { x: 7, y: 2 }.right_of(ribbon) == 3
  expect Area { x: 0, y: 2 }.right_of(ribbon) == -2
  expect Area { x: 3, y: 0 }.right_of(ribbon) == 0
  expect Area { x: 3, y: 0 }.below(ribbon) == -2
}

test "an area can't be shifted into a wall" {
  expect ribbon.shifted(4, 3) == Area { x: 6, y: 5, width: 3 }
  expect ribbon.shifted(-2, -2) == Area { x: 0, y: 0, width: 3 }
  for (dx, dy) in [(5, 0), (0, 4), (-3, 0), (0, -3)] { expect ribbon.shifted(dx, dy) is none }
}
