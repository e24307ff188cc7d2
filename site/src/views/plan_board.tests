import test_tabs { BrowserTab, css }
import ../helpers {
  build_first_spark, cell, color_on, contents, finish_first_spark, listed, new_room, open_listed,
  open_on_phone, open_party, put_down, said, standing,
}

with test_tabs

const table_and_cat = "table on B2 to C3; cat on F3"

fn furnish(tab: BrowserTab) {
  new_room(tab)
  put_down(tab, "table", "B2")
  put_down(tab, "cat", "F3")
}

test "a piece that's dragged makes a draft, which is still there after a reload" {
  set_time_limit(120s)
  tab = open_party()
  build_first_spark(tab)
  finish_first_spark(tab)
  tab.drag(cell("E3"), cell("D3"))
  tab.reload()
  expect listed(tab, "My rooms") == ["First Spark: Draft"]
  open_listed(tab, "My rooms", 1)
  expect contents(tab) == "rug on B3; paper scrap on D3; guest on H3" and standing(tab) == "Draft"
}

test "a piece is moved by the square that it's held by, and a refused move changes nothing" {
  set_time_limit(120s)
  tab = open_party()
  furnish(tab)
  for (to, reason) in [
    (cell("G4"), "That would overlap the cat on F3."),
    (cell("A4"), "That would leave the floor."),
    (css("#status"), "That would leave the floor."),
  ] {
    tab.drag(cell("C3"), to)
    expect said(tab) == reason and contents(tab) == table_and_cat
  }

  tab.click("Move")
  tab.click(cell("C3"))
  expect said(tab) == "Where should the table on B2 to C3 go?"
  tab.click(cell("F3"))
  expect said(tab) == "That would overlap the cat on F3."
  for square in ["C3", "C3", "C3", "D4"] { tab.click(cell(square)) }
  expect contents(tab) == "table on C3 to D4; cat on F3"
  for _ in 0..2 { tab.click("Undo") }
  expect contents(tab) == "table on B2 to C3"
}

test "a finger drags a piece at once, an unsteady tap is one tap, and an interrupted drag is none" {
  set_time_limit(120s)
  tab = open_on_phone(390, 844)
  furnish(tab)
  for is_interrupted in [true, false] {
    expect contents(tab) == table_and_cat
    tab.finger_down(cell("F3"), 18.0, 18.0)
    for square in ["F4", "F5"] { tab.finger_move(cell(square), 18.0, 18.0) }
    if is_interrupted { tab.cancel_touch() } else { tab.finger_up() }
  }

  expect contents(tab) == "table on B2 to C3; cat on F5"
  tab.tap("Move")
  for wobble in [0.0, 8.0, 13.0] {
    tab.finger_down(cell("F5"), 6.0, 18.0)
    tab.finger_move(cell("F5"), 6.0 + wobble, 18.0)
    tab.finger_up()
    expect said(tab) == "Where should the cat on F5 go?"
    tab.tap(cell("F5"))
  }
}

test "the mouse shows where a piece would go, and leaves no trace" {
  set_time_limit(120s)
  tab = open_party()
  furnish(tab)
  bare = color_on(tab, "H5", dy: -38.0)
  tab.hover(cell("H5"))
  expect color_on(tab, "H5", dy: -38.0) == allowed_color
  tab.click("Add a ribbon, 3 across")
  expect color_on(tab, "H5", dy: -38.0) == bare
  tab.hover(cell("H5"))
  expect color_on(tab, "H5", dy: -38.0) == refused_color and contents(tab) == table_and_cat
}

test "a piece that's dragged away and back again isn't also clicked" {
  set_time_limit(120s)
  tab = open_party()
  furnish(tab)
  tab.click("Remove")
  tab.hover(cell("F3"))
  tab.pointer_down()
  for square in ["H3", "F3"] { tab.point_at(cell(square), 30.0, 30.0) }
  tab.pointer_up()
  expect contents(tab) == table_and_cat
  tab.click(cell("F3"))
  expect contents(tab) == "table on B2 to C3"
}

test "a flip in the middle of a drag puts the piece back, and the rest of the drag moves nothing" {
  set_time_limit(120s)
  tab = open_party()
  furnish(tab)
  put_down(tab, "guest", "D3")
  has_left_its_square = each(true, false)
  tab.hover(cell("F3"))
  tab.pointer_down()
  if has_left_its_square { tab.point_at(cell("F4"), 30.0, 30.0) }
  tab.press("f")
  for square in ["F5", "F6"] { tab.point_at(cell(square), 30.0, 30.0) }
  tab.pointer_up()
  expect contents(tab) == "table on G2 to H3; cat on D3; guest on F3"
}

test "Escape puts a dragged piece back for good, and choosing a tool puts a clicked one back" {
  set_time_limit(120s)
  tab = open_party()
  build_first_spark(tab)
  tab.hover(cell("E3"))
  tab.pointer_down()
  tab.point_at(cell("E5"), 30.0, 30.0)
  expect said(tab) == "Where should the paper scrap on E3 go?"
  tab.press("escape")
  tab.point_at(cell("E6"), 30.0, 30.0)
  tab.pointer_up()
  expect contents(tab) == "rug on B3; paper scrap on E3; guest on H3"

  tab.click("Move")
  tab.click(cell("E3"))
  expect said(tab) == "Where should the paper scrap on E3 go?"
  put_down(tab, "cat", "A1")
  expect contents(tab) == "cat on A1; rug on B3; paper scrap on E3; guest on H3"
}

test "a second finger on the floor or the guest doesn't spoil the scrap's drag" {
  set_time_limit(120s)
  touched = each("I6", "H3")
  tab = open_on_phone(390, 844)
  build_first_spark(tab)
  finish_first_spark(tab)
  tab.finger_down(cell("E3"), 18.0, 18.0)
  tab.finger_move(cell("E5"), 18.0, 18.0)
  tab.finger_down(cell(touched), 18.0, 18.0, finger: 2)
  tab.finger_up(finger: 2)
  tab.finger_up()
  expect said(tab).starts_with("Moved it to E5.")
  tab.tap(cell("A1"))
  expect said(tab) == "There's nothing on A1."
  expect contents(tab) == "rug on B3; guest on H3; paper scrap on E5"
  tab.tap("Undo")
  expect contents(tab) == "rug on B3; paper scrap on E3; guest on H3" and standing(tab) == "Par 1"
}

// The second finger comes down after `lands` of the first one's moves. It slides off the floor, and
// is lifted at once or else after the drop.
test "a drag ends as it would have, wherever and whenever another finger touches the floor" {
  set_time_limit(300s)
  touched = each("I6", "B2", "F3", "F5")
  tab = open_on_phone(390, 844)
  furnish(tab)
  for lands in 0..3 {
    for stays in [false, true] {
      tab.finger_down(cell("F3"), 18.0, 18.0)
      for moves, square in ["F4", "F5", ""] {
        if moves == lands {
          tab.finger_down(cell(touched), 8.0, 8.0, finger: 2)
          tab.finger_move(css("#status"), 100.0, 20.0, finger: 2)
          if not stays { tab.finger_up(finger: 2) }
        }

        if square == "" { tab.finger_up() } else { tab.finger_move(cell(square), 18.0, 18.0) }
      }

      if stays { tab.finger_up(finger: 2) }
      expect contents(tab) == "table on B2 to C3; cat on F5" and said(tab) == "Moved it to F5."
      tab.press("z")
    }
  }
}

// A browser makes a click of a lone finger's tap, which it doesn't of a second finger's.
test "a tap on the floor does nothing while the mouse has hold of a piece" {
  set_time_limit(120s)
  tab = open_party()
  furnish(tab)
  tab.click("Remove")
  tab.hover(cell("F3"))
  tab.pointer_down()
  for square in ["F3", "F5"] {
    tab.point_at(cell(square), 30.0, 30.0)
    tab.tap(cell("B2"))
  }

  tab.pointer_up()
  expect contents(tab) == "table on B2 to C3; cat on F5"
}
