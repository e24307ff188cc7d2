import json
import test_tabs { BoundingBox, BrowserTab, css, wait }
import ../helpers {
  build_first_spark, cell, contents, copy_listed, fill_in, finish_first_spark, is_crowded,
  open_on_phone, open_listed, open_party, play_move, put_down, settle, standing,
}
import ../rules/helpers as rules { design_with, misses, piece, won }
import ../rules/rooms { placement }

with test_tabs

// Nothing overlaps or runs off the side, in the dialog that's open or else on the page.
fn fits(tab: BrowserTab) -> Bool {
  scope = if tab.count(css("dialog")) > 0 { "dialog" } else { ".party" }
  parts = "{scope} :is(h1, h2, p, dt, dd, label, button:not(.spot), #room, #cloths, #link)"
  not is_crowded(tab, parts, "html, dialog, button, .panel, .tool, .buttons, .score")
    and not (tab.count(css(".rooms")) > 0 and tab.overflows_horizontally(css("[role=tablist]")))
}

test "a finger alone builds, tries and sends a room, on a phone either way up" {
  set_time_limit(240s)
  (width, height) = each((390, 844), (844, 390))
  tab = open_on_phone(width, height)
  tab.tap("Rooms")
  expect fits(tab)
  tab.tap("New room")
  for (piece, square) in [("rug", "B3"), ("paper scrap", "E3"), ("guest", "H3")] {
    tab.tap("Add a {piece}")
    tab.tap(cell(square))
  }

  tab.type("Room's name", "First Spark")
  tab.type("Guest's name", "Sam")
  expect contents(tab) == "rug on B3; paper scrap on E3; guest on H3" and fits(tab)
  try_it = tab.bounding_box("Try it")
  expect try_it.y + try_it.height <= F64(height)
  tab.tap("Try it")
  expect tab.is_visible("First Spark") and tab.is_visible("Sam's charge") and fits(tab)
  for _ in 0..12 { tab.tap("Rub on wool") }
  tab.tap("Set the balloon on B3")
  settle(tab)
  expect fits(tab)
  tab.tap("Back to building")
  expect standing(tab) == "Par 1" and fits(tab)
  tab.tap("Copy link")
  expect tab.copied() == tab.value("Link") and fits(tab)
}

test "a finger can press each of a finished room's buttons, on a phone either way up" {
  set_time_limit(240s)
  (width, height) = each((390, 844), (844, 390))
  tab = open_on_phone(width, height)
  build_first_spark(tab)
  finish_first_spark(tab)
  for button in ["Undo", "Flip", "Try it", "Copy link"] {
    box = tab.bounding_box(button)
    expect box.width >= 44.0 and box.height >= 42.0
    expect box.x >= 0.0 and box.x + box.width <= F64(width) and box.y + box.height <= F64(height)
  }

  tab.tap("Flip")
  expect contents(tab) == "guest on B3; paper scrap on E3; rug on H3" and fits(tab)
  tab.tap("Undo")
  expect contents(tab) == "rug on B3; paper scrap on E3; guest on H3" and fits(tab)
  tab.tap("Copy link")
  expect tab.copied() == tab.value("Link")
  for button in ["Done", "Try it"] { tab.tap(button) }
  expect tab.is_visible("Back to building")
}

// Presses a point of the window, whatever is there by now.
fn press_at(tab: BrowserTab, x: F64, y: F64, has_mouse: Bool) {
  party = tab.bounding_box(css(".party"))
  if has_mouse {
    tab.point_at(css(".party"), x - party.x, y - party.y)
    tab.pointer_down()
    tab.pointer_up()
  } else {
    tab.finger_down(css(".party"), x - party.x, y - party.y)
    tab.finger_up()
  }
}

test "two presses on the right end of Undo take back two edits" {
  set_time_limit(240s)
  (width, height) = each((390, 844), (844, 390), (820, 1180), (1280, 800))
  has_mouse = width == 1280
  tab = if has_mouse { open_party() } else { open_on_phone(width, height) }
  build_first_spark(tab)
  finish_first_spark(tab)
  for pause in [1s, 0s] {
    fill_in(tab, "Room's name", "Encore")
    put_down(tab, "cat", "A1")
    undo = tab.bounding_box("Undo")
    for _ in 0..2 {
      press_at(tab, undo.x + undo.width - 3.0, undo.y + undo.height / 2.0, has_mouse)
      wait(pause)
    }

    expect contents(tab) == "rug on B3; paper scrap on E3; guest on H3"
    expect tab.value("Room's name") == "First Spark" and standing(tab) == "Par 1" and fits(tab)
  }

  for button in ["Flip", "Undo", "Copy link", "Done", "Try it"] { tab.click(button) }
  expect tab.is_visible("Back to building")
}

// Where the buttons are on the page. Its height counts too, since one that's scrolled to its end
// moves if it gets shorter.
fn places(tab: BrowserTab) -> (List<BoundingBox>, F64) {
  page = tab.bounding_box(css("html"))
  boxes = ["Undo", "Flip", "Try it"].map(button => tab.bounding_box(button))
  (boxes.map(box => BoundingBox { ..box, y: box.y - page.y }), page.height)
}

// It has the widest par, a piece with a long name, and a win that a flip spoils.
fn wordiest_room() -> Design {
  draft = design_with([
    piece(:guest, "D3"), piece(:rug, "E3"), piece(:cat, "F3"), piece(:rug, "A6"),
    piece(:scrap, "B6"), piece(:balloon, "I1", charge: -12),
  ])
  won(draft, misses(9, on: "A6", charge: 2) + [placement("E3", 5)])
}

test "no edit that makes a draft moves Undo, Flip or Try it, and nor does undoing it" {
  set_time_limit(300s)
  tab = open_on_phone(390, 844)
  tab.store_file("my-rooms/1", json.encode(wordiest_room()).bytes)
  tab.reload()
  open_listed(tab, "My rooms", 1)
  tab.click("Remove")
  for (width, height) in [
    (320, 568), (360, 640), (390, 844), (744, 1133), (820, 1180), (568, 320), (740, 360),
    (844, 390), (900, 303), (1024, 600), (1280, 800),
  ] {
    tab.resize(width, height)
    at_first = places(tab)
    for control in [cell("I1"), "Flip", "Goal"] {
      if control == "Goal" { tab.type("Goal", "12") } else { tab.click(control) }
      expect standing(tab) == "Draft" and places(tab) == at_first
      tab.click("Undo")
      expect standing(tab) == "Par 10" and places(tab) == at_first
    }

    tab.click("Flip")
    expect fits(tab) and not tab.is_visible("Copy link")
    tab.click("Undo")
    expect fits(tab) and tab.is_visible("Copy link")
  }
}

fn misfits(tab: BrowserTab) -> List<(Int, Int)> {
  sizes: List<(Int, Int)> = [
    (340, 700), (390, 844), (568, 320), (740, 360), (844, 390), (1280, 800),
  ]
  sizes.filter(((width, height)) => {
    tab.resize(width, height)
    not fits(tab)
  })
}

test "the widest names fit every screen, at every size" {
  set_time_limit(300s)
  tab = open_on_phone(390, 844)
  copy_listed(tab, "The party", 1)
  for field in ["Room's name", "Guest's name"] { fill_in(tab, field, "W".repeat(24)) }
  tab.click("Try it")
  expect misfits(tab) == []
  play_move(tab, -8, "B3")
  expect misfits(tab) == []
  for button in ["Back to building", "Copy link"] {
    tab.click(button)
    expect misfits(tab) == []
  }

  tab.click("Done")
  tab.click("Rooms")
  expect misfits(tab) == []
}
