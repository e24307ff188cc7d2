import test_tabs { BrowserTab, css, wait }
import ../helpers { cell, copy_listed, hex, new_room, open_party, said, settle, tap_on }
import ./layout

with test_tabs

// The color at this point of a room's drawing, wherever that should be on the canvas.
fn color_in(tab: BrowserTab, canvas: Str, x: F64, y: F64) -> Text {
  wait(200ms)
  box = tab.bounding_box(css(canvas))
  hex(tab.color_at(css(canvas), x * box.width / layout.width, y * box.height / layout.height))
}

// This is the floor's border, which is drawn below the sixth row.
fn has_last_row(tab: BrowserTab, canvas: Str) -> Bool {
  color_in(tab, canvas, 112.0, 620.0) == "#d9ab7c"
}

// It has its rug on B3 and its present on H6.
fn shows_room_1(tab: BrowserTab, canvas: Str) -> Bool {
  has_last_row(tab, canvas)
    and color_in(tab, canvas, 152.0, 324.0) == "#7a52b3"
    and color_in(tab, canvas, 617.0, 578.0) == "#58cfb0"
}

test "each picture in Rooms is whole on an upright iPad mini" {
  set_time_limit(120s)
  tab = open_party(size: (744, 1133), pixel_ratio: 2.0)
  tab.click("Rooms")
  for number in 1..=16 {
    expect has_last_row(tab, ".rooms li:nth-child({number}) canvas")
  }

  expect shows_room_1(tab, ".rooms li:first-child canvas")
}

test "a room that's 300 pixels wide is whole, in play and in the editor" {
  set_time_limit(120s)
  (width, height) = each((320, 700), (900, 303))
  tab = open_party(size: (width, height))
  expect shows_room_1(tab, "#room")
  for _ in 0..12 { tab.press("left") }
  tap_on(tab, "B3")
  settle(tab)
  expect said(tab) == "Mia's hair is standing on end!"
  copy_listed(tab, "The party", 1)
  expect shows_room_1(tab, "#room")
}

// It has one pixel for each of the screen's, both across and down, give or take rounding.
fn is_in_proportion(tab: BrowserTab, canvas: Str, pixel_ratio: F64) -> Bool {
  wait(200ms)
  box = tab.bounding_box(css(canvas))
  [("width", box.width), ("height", box.height)].all(((side, length)) => {
    pixels = tab.attribute(css(canvas), side)?.to_float() else return false
    (pixels - length * pixel_ratio).abs() <= 0.5 + pixel_ratio / 2.0
  })
}

fn show(tab: BrowserTab, canvas: Str) {
  if canvas.starts_with(".rooms") { tab.click("Rooms") }
  if canvas.starts_with(".tool") { new_room(tab) }
}

test "every kind of picture is in proportion, however many pixels wide it is" {
  set_time_limit(240s)
  canvas = each(
    "#room",
    "#cloths",
    "#portrait",
    ".rooms li:first-child canvas",
    ".tool:nth-child(3) canvas",
  )
  tab = open_party(size: (900, 700))
  show(tab, canvas)
  width = tab.bounding_box(css(canvas)).width.round()
  for pixels in [150.0, 299.0, 300.0, 301.0] {
    tab.resize(900, 700, pixel_ratio: pixels / width)
    tab.reload()
    show(tab, canvas)
    expect is_in_proportion(tab, canvas, pixels / width)
  }
}

test "a square is drawn where a tap finds it, on screens of every shape and density" {
  set_time_limit(240s)
  tab = open_party(size: (320, 700))
  for (width, height, pixel_ratio) in [
    (320, 700, 1.0), (220, 480, 1.5), (390, 844, 3.0), (412, 915, 2.625), (900, 303, 1.0),
    (844, 390, 2.0), (744, 1133, 2.0), (1280, 800, 0.75), (1920, 1080, 1.25),
  ] {
    tab.resize(width, height, pixel_ratio: pixel_ratio)
    new_room(tab)
    tab.click("Add a rug")
    for square in ["A1", "I6"] {
      tab.tap(cell(square))
      wait(200ms)
      (room, spot) = (tab.bounding_box(css("#room")), tab.bounding_box(cell(square)))
      (x, y) = (spot.x + spot.width / 2.0 - room.x, spot.y + spot.height / 2.0 - room.y)
      expect hex(tab.color_at(css("#room"), x, y)) == "#7a52b3"
    }

    expect is_in_proportion(tab, "#room", pixel_ratio)
    tab.reload()
  }
}
