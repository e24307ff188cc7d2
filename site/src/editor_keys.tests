import test_tabs { BrowserTab }
import ./helpers {
  build_first_spark, cell, contents, finish_first_spark, new_room, open_party, put_down, said,
  settle, standing,
}

with test_tabs

fn press_each(tab: BrowserTab, keys: Str) {
  for key in keys.words() { tab.press(key) }
}

fn tab_to(tab: BrowserTab, target: Str, key: Str = "tab") {
  for _ in 0..30 {
    if tab.is_focused(target) { return }
    tab.press(key)
  }

  expect tab.is_focused(target)
}

test "a room can be built, named, tried and its link copied by keys alone" {
  set_time_limit(240s)
  tab = open_party()
  for button in ["Rooms", "New room"] {
    tab_to(tab, button)
    tab.press("enter")
  }

  press_each(
    tab,
    "down down down n right enter n right right right enter p p right right right enter",
  )
  built = "rug on B3; paper scrap on E3; guest on H3"
  expect contents(tab) == built

  tab_to(tab, "Guest's name", key: "shift+tab")
  press_each(tab, "r h z t n m left backspace enter")
  expect tab.value("Guest's name").ends_with("rhztm") and contents(tab) == built
  expect tab.is_checked("Add a guest")

  tab_to(tab, "Try it")
  press_each(tab, "enter {"left ".repeat(12)} down enter")
  settle(tab)
  tab_to(tab, "Copy link")
  tab.press("enter")
  expect tab.copied() == tab.value("Link")
  tab.press("escape")
  tab_to(tab, "Back to building", key: "shift+tab")
  press_each(tab, "enter down")
  expect standing(tab) == "Par 1" and tab.is_focused(cell("H3"))
}

test "the keys move, put back, remove and undo, and stop at the walls" {
  set_time_limit(120s)
  tab = open_party()
  new_room(tab)
  put_down(tab, "sofa, 2 across", "A1")
  press_each(tab, "left up m down escape")
  expect contents(tab) == "sofa on A1 to B1" and tab.is_focused(cell("A2"))
  press_each(tab, "up m down right enter m down m")
  expect contents(tab) == "sofa on B3 to C3"
  press_each(tab, "right delete")
  expect contents(tab) == "an empty floor"
  press_each(tab, "z z t")
  expect contents(tab) == "sofa on B2 to C2" and said(tab).starts_with("It needs a guest")
}

test "the arrows go through the pieces when those have the focus" {
  set_time_limit(120s)
  tab = open_party()
  new_room(tab)
  tab_to(tab, "Add a guest")
  tab.press("right")
  expect tab.is_checked("Add a rug") and said(tab) == "Choose a square for the rug."
  tab.click("How to play")
  expect tab.is_visible("Next piece")
}

test "F puts a held piece back and flips, but not in a name, under a dialog or during play" {
  set_time_limit(180s)
  tab = open_party()
  build_first_spark(tab)
  finish_first_spark(tab)
  tab.click("Move")
  tab.click(cell("B3"))
  expect said(tab) == "Where should the rug on B3 go?"
  tab.press("f")
  flipped = "guest on B3; paper scrap on E3; rug on H3"
  expect contents(tab) == flipped and said(tab) == "Flipped the room from left to right."
  tab.click(cell("A1"))
  expect said(tab) == "There's nothing on A1."

  // Two stray flips would cancel out, so this looks after each key.
  tab.type("Guest's name", "")
  for key in ["shift+f", "i", "f", "i", "enter"] {
    tab.press(key)
    expect contents(tab) == flipped
  }

  expect tab.value("Guest's name") == "Fifi"
  for dialog in ["Copy link", "Rooms", "How to play"] {
    tab.click(dialog)
    press_each(tab, "f escape")
    expect contents(tab) == flipped
  }

  press_each(tab, "t f")
  expect contents(tab) == "guest on B3; paper scrap on E3"
  tab.click("Back to building")
  expect contents(tab) == flipped and standing(tab) == "Par 1"
}
