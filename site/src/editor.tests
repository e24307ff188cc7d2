import test_tabs { BrowserTab }
import ./helpers {
  balloon_charge, build_first_spark, cell, color_on, contents, copy_listed, enter, fill_in,
  finish_first_spark, link_from, listed, new_room, open_listed, open_party, play_move, put_down,
  said, score, show_list, standing,
}

with test_tabs

const first_spark = "rug on B3; paper scrap on E3; guest on H3"
const flipped_spark = "guest on B3; paper scrap on E3; rug on H3"

test "a room is built, tried and finished, and playing doesn't change it" {
  set_time_limit(120s)
  tab = open_party()
  build_first_spark(tab)
  expect contents(tab) == first_spark and standing(tab) == "Draft"
  expect color_on(tab, "E3", dy: -5.0) == "#ffffff" and color_on(tab, "B3") == "#7a52b3"
  tab.click("Try it")
  play_move(tab, -12, "B3")
  expect contents(tab).starts_with("paper scrap on G3 with −3; guest on H3 with −3;")
  expect said(tab) == "Sam's hair is standing on end!" and score(tab) == ["3 goal 2", "1 par 1"]
  tab.click("Back to building")
  expect contents(tab) == first_spark and standing(tab) == "Par 1"

  // The renaming came before the win, and undoing it keeps the par.
  tab.click("Undo")
  expect tab.value("Guest's name") == "Alex" and standing(tab) == "Par 1"
  for _ in 0..2 { tab.click("Undo") }
  expect standing(tab) == "Draft" and said(tab).ends_with("so it's a draft again.")
}

test "a new goal or floor makes a draft, Undo brings the par back, and a new name keeps it" {
  set_time_limit(120s)
  tab = open_party()
  build_first_spark(tab)
  finish_first_spark(tab)
  fill_in(tab, "Room's name", "<b>Zoë & 100%</b> #1?")
  expect listed(tab, "My rooms") == ["<b>Zoë & 100%</b> #1?: Par 1"]
  tab.type("Goal", "3")
  expect standing(tab) == "Draft" and said(tab).starts_with("The goal is now 3. It's a draft again")
  tab.click("Try it")
  expect score(tab) == ["0 goal 3", "0 draft"] and tab.is_disabled("Hint")
  tab.click("Back to building")
  tab.click("Undo")
  expect standing(tab) == "Par 1" and tab.value("Goal") == "2"

  tab.click("Remove")
  tab.click(cell("E3"))
  expect contents(tab) == "rug on B3; guest on H3" and standing(tab) == "Draft"
  tab.click("Undo")
  expect contents(tab) == first_spark and standing(tab) == "Par 1"
}

test "a goal that's changed back by hand leaves a draft, until both changes are undone" {
  set_time_limit(120s)
  tab = open_party()
  build_first_spark(tab)
  finish_first_spark(tab)
  for goal in ["3", "2"] { tab.type("Goal", goal) }
  expect standing(tab) == "Draft" and said(tab) == "The goal is now 2."
  tab.click("Undo")
  expect standing(tab) == "Draft" and tab.value("Goal") == "3"
  tab.click("Undo")
  expect standing(tab) == "Par 1" and tab.value("Goal") == "2"
}

test "the game's Undo takes back a maker's winning placement, but not the par that it earned" {
  set_time_limit(120s)
  tab = open_party()
  build_first_spark(tab)
  tab.click("Try it")
  play_move(tab, -12, "B3")
  tab.click("Undo")
  expect contents(tab) == "paper scrap on E3; guest on H3" and balloon_charge(tab) == "−12"
  expect score(tab)[1] == "0 par 1"
  tab.click("Back to building")
  expect standing(tab) == "Par 1"
}

test "a name loses the spaces at its ends, and its length is counted without them" {
  set_time_limit(120s)
  tab = open_party()
  build_first_spark(tab)
  finish_first_spark(tab)
  fill_in(tab, "Guest's name", " Mary Ann ")
  expect tab.value("Guest's name") == "Mary Ann" and standing(tab) == "Par 1"
  longest = "x".repeat(24)
  tab.type("Room's name", " {longest} ")
  expect not said(tab).starts_with("A name has to have")
  tab.press("enter")
  expect tab.value("Room's name") == longest
  fill_in(tab, "Guest's name", "   ")
  expect said(tab) == "A name has to have 1 to 24 characters."
  tab.click("Try it")
  expect tab.is_visible("Make Mary Ann's hair stand up!") and tab.is_visible("Mary Ann's charge")
}

test "things that begin touching share nothing until the first placement" {
  set_time_limit(120s)
  tab = open_party()
  new_room(tab)
  put_down(tab, "guest", "F3")
  tab.type("Balloon's charge", "+5")
  tab.click(cell("E3"))
  put_down(tab, "cat", "D3")
  put_down(tab, "rug", "I6")
  tab.click("Try it")
  expect contents(tab) == "cat on D3; stray balloon on E3 with +5; guest on F3"
  play_move(tab, 0, "I6")
  expect contents(tab)
    .starts_with("cat on D3 with +2; stray balloon on E3 with +2; guest on F3 with +1;")
  expect score(tab) == ["1 goal 2", "1 draft"] and said(tab).starts_with("Not enough yet.")
}

test "an edit that breaks a rule is refused with its reason, and leaves the floor and Undo alone" {
  set_time_limit(180s)
  tab = open_party()
  new_room(tab)
  put_down(tab, "guest", "I6")
  for (piece, count, rows) in [("paper scrap", 11, "12"), ("rug", 12, "34")] {
    tab.click("Add a {piece}")
    for i in 0..count {
      tab.click(cell("{Char("ABCDEF"[i % 6])}{Char(rows[i / 6])}"))
    }
  }

  full = contents(tab)
  for (piece, square, reason) in [
    ("ribbon, 3 across", "H1", "That would leave the floor."),
    ("paper scrap", "A3", "That would overlap the rug on A3."),
    ("guest", "A6", "A room can have only one guest."),
    ("cat", "A6", "A room can have only 12 things, counting the guest but no furniture."),
    ("rug", "A6", "A room can have only 12 squares of rug."),
  ] {
    put_down(tab, piece, square)
    expect said(tab) == reason and contents(tab) == full
  }

  for name in ["", "   ", "x".repeat(25)] {
    fill_in(tab, "Room's name", name)
    expect said(tab) == "A name has to have 1 to 24 characters."
      and tab.value("Room's name") == "My room"
  }

  put_down(tab, "present", "A6")
  expect contents(tab) == full.replace("guest on", "present on A6; guest on")
  for _ in 0..2 { tab.click("Undo") }
  expect contents(tab) == full.replace("rug on F4; ", "")
}

test "a room with no guest or no rug says what it needs" {
  set_time_limit(120s)
  tab = open_party()
  new_room(tab)
  tab.click("Try it")
  expect said(tab) == "It needs a guest and a rug before you can try it."
  for (piece, need) in [("guest", "a rug"), ("rug", "a guest")] {
    put_down(tab, piece, "A1")
    tab.click("Try it")
    expect said(tab) == "It needs {need} before you can try it."
    tab.click("Undo")
  }

  expect contents(tab) == "an empty floor" and tab.is_disabled("Undo")
}

test "Undo never carries one room's past into another" {
  set_time_limit(120s)
  tab = open_party()
  new_room(tab)
  put_down(tab, "cat", "A1")
  copy_listed(tab, "My rooms", 1)
  expect contents(tab) == "cat on A1" and tab.is_disabled("Undo")
  put_down(tab, "cat", "B1")
  tab.click("Undo")
  expect contents(tab) == "cat on A1" and tab.is_disabled("Undo")
  put_down(tab, "cat", "C1")
  open_listed(tab, "My rooms", 1)
  expect contents(tab) == "cat on A1" and tab.is_disabled("Undo")
}

test "the editor opens with Move if the room has a guest, and with Guest if it hasn't" {
  set_time_limit(180s)
  tab = open_party()
  copy_listed(tab, "The party", 14)
  expect tab.is_checked("Move") and said(tab).starts_with("Drag a piece")
  for button in ["Remove", "Try it", "Back to building"] { tab.click(button) }
  expect tab.is_checked("Move")
  new_room(tab)
  expect tab.is_checked("Add a guest") and said(tab) == "Choose a square for the guest."
  put_down(tab, "cat", "A1")
  for (number, tool) in [(2, "Add a guest"), (1, "Move"), (2, "Add a guest")] {
    open_listed(tab, "My rooms", number)
    expect tab.is_checked(tool)
  }
}

fn hint(tab: BrowserTab) -> Text {
  tab.click("Hint")
  said(tab)
}

test "a flipped room keeps its par, and its hint and its link are mirrored" {
  set_time_limit(180s)
  maker = open_party()
  build_first_spark(maker)
  finish_first_spark(maker)
  first_link = link_from(maker)
  maker.click("Flip")
  expect contents(maker) == flipped_spark and standing(maker) == "Par 1"
  expect said(maker) == "Flipped the room from left to right."
  expect color_on(maker, "H3") == "#7a52b3" and color_on(maker, "A3") != "#7a52b3"
  expect ["Room's name", "Guest's name", "Goal"].map(it => maker.value(it))
    == ["First Spark", "Sam", "2"]

  friend = open_party(address: link_from(maker), browser: "friend")
  maker.click("Try it")
  for tab in [maker, friend] {
    expect hint(tab) == "Hint: rub the balloon to −12, and set it on H3."
    play_move(tab, -12, "H3")
    expect contents(tab)
      == "guest on B3 with −3; paper scrap on C3 with −3; your balloon on H3 with −6"
  }

  friend.visit(first_link)
  expect contents(friend) == "paper scrap on E3; guest on H3"
  expect friend.is_visible("Set the balloon on B3")
  expect listed(friend, "From friends") == ["First Spark: Par 1", "First Spark: Par 1"]
}

test "one Undo takes a flip back with its par and hint, and a flip is there after a reload" {
  set_time_limit(180s)
  tab = open_party()
  build_first_spark(tab)
  finish_first_spark(tab)
  for button in ["Flip", "Undo"] { tab.click(button) }
  expect contents(tab) == first_spark and standing(tab) == "Par 1"
  tab.click("Try it")
  expect hint(tab) == "Hint: rub the balloon to −12, and set it on B3."
  for button in ["Back to building", "Flip"] { tab.click(button) }
  tab.drag(cell("E3"), cell("F3"))
  expect contents(tab) == "guest on B3; paper scrap on F3; rug on H3" and standing(tab) == "Draft"
  tab.click("Undo")
  expect contents(tab) == flipped_spark and standing(tab) == "Par 1"
  tab.reload()
  open_listed(tab, "My rooms", 1)
  expect contents(tab) == flipped_spark and standing(tab) == "Par 1"
}

test "a copy of room 6 flips there and back, and room 6 and its result never change" {
  set_time_limit(240s)
  tab = open_party()
  result = `{"best":{"Mind the Radiator":3}}`
  tab.store(:local, "progress", result)
  enter(tab, 6)
  original = contents(tab)
  copy_listed(tab, "The party", 6)
  tab.click("Try it")
  for (charge, square) in [(-8, "A2"), (-12, "F1")] { play_move(tab, charge, square) }
  tab.click("Back to building")
  link = link_from(tab)
  tab.click("Flip")
  expect standing(tab) == "Par 2"
  expect contents(tab)
    == "radiator on A1 to B1; rug on C1; rug on D1; rug on E1; paper scrap on G2; rug on I2; "
      + "rug on I3; table on A4 to B5; guest on D6; present on I6"

  tab.click("Try it")
  for (charge, square) in [(8, "I2"), (12, "D1")] {
    expect hint(tab) == "Hint: rub the balloon to −{charge}, and set it on {square}."
    play_move(tab, -charge, square)
  }

  expect said(tab) == "Jun's hair is standing on end!"
  for button in ["Back to building", "Flip"] { tab.click(button) }
  expect link_from(tab) == link
  show_list(tab, "The party")
  expect tab.is_visible("2 of 48 stars")
  open_listed(tab, "The party", 6)
  expect contents(tab) == original and tab.stored(:local, "progress") == result
}

test "a draft flips with its long pieces and its charges, and is still a draft" {
  set_time_limit(120s)
  tab = open_party()
  new_room(tab)
  tab.type("Balloon's charge", "−7")
  for (piece, square) in [
    ("ribbon, 3 across", "A1"), ("ribbon, 2 down", "B3"), ("stray balloon", "D5"),
    ("sofa, 2 across", "G6"),
  ] {
    put_down(tab, piece, square)
  }

  tab.click("Flip")
  expect contents(tab)
    == "ribbon on G1 to I1; ribbon on H3 to H4; stray balloon on F5 with −7; sofa on B6 to C6"
  expect said(tab) == "Flipped the room from left to right." and standing(tab) == "Draft"
  expect not tab.is_visible("Copy link") and not tab.is_visible("Hint")
}

test "a floor that's its own mirror image says so, and leaves Undo alone" {
  set_time_limit(120s)
  tab = open_party()
  new_room(tab)
  tab.click("Flip")
  expect said(tab) == "The room is the same either way round." and tab.is_disabled("Undo")
  for (piece, square) in [("guest", "E1"), ("paper scrap", "E4"), ("rug", "E6")] {
    put_down(tab, piece, square)
  }

  tab.click("Flip")
  expect said(tab) == "The room is the same either way round."
  tab.click("Undo")
  expect contents(tab) == "guest on E1; paper scrap on E4"
}

test "a flip that spoils the win says so, leaves a draft that opens, and can be undone" {
  set_time_limit(180s)
  (tab, other) = (open_party(), open_party())
  new_room(tab)
  for (piece, square) in [("guest", "D3"), ("rug", "E3"), ("cat", "F3")] {
    put_down(tab, piece, square)
  }

  tab.click("Try it")
  play_move(tab, 5, "E3")
  tab.click("Back to building")
  link = link_from(tab)
  tab.click("Flip")
  expect contents(tab) == "cat on D3; rug on E3; guest on F3" and standing(tab) == "Draft"
  expect said(tab)
    == "Flipped, but charge now splits another way and spoils your win. It's a draft again, unless you undo that."
  expect not tab.is_visible("Copy link") and listed(other, "My rooms") == ["My room: Draft"]
  tab.click("Undo")
  expect standing(tab) == "Par 1" and link_from(tab) == link
}

test "random use doesn't break the editor" {
  set_time_limit(240s)
  tab = open_party()
  tab.set_frame_rate(2)
  for _ in 0..3 {
    tab.reload()
    copy_listed(tab, "The party", 16)
    tab.run_random_steps(25)
  }
}
