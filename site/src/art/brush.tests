import test_tabs { BrowserTab, css, open_blank_tab, wait }
import ../helpers { copy_listed, hex, said, settle, tap_on }
import ./layout { Point }

with test_tabs

// The screen has its size before the page loads, since a canvas begins as 300 pixels by 150.
fn open_on_screen(width: Int, height: Int, pixel_ratio: F64) -> BrowserTab {
  tab = open_blank_tab()
  tab.resize(width, height, pixel_ratio: pixel_ratio)
  tab.visit("/")
  tab.set_frame_rate(10)
  tab
}

// The color at this point of a room's drawing, wherever that should be on the canvas.
fn color_in(tab: BrowserTab, canvas: Str, x: F64, y: F64) -> Text {
  wait(200ms)
  box = tab.bounding_box(css(canvas))
  hex(tab.color_at(css(canvas), x * box.width / layout.width, y * box.height / layout.height))
}

// This is the floor's border, which is drawn below the sixth row.
fn has_last_row(tab: BrowserTab, canvas: Str) -> Bool {
  color_in(tab, canvas, 112.0, 620.0) == "#d9ab7c"
}

// It has its rug on B3 and its present on H6.
fn shows_room_1(tab: BrowserTab, canvas: Str) -> Bool {
  has_last_row(tab, canvas)
    and color_in(tab, canvas, 152.0, 324.0) == "#7a52b3"
    and color_in(tab, canvas, 617.0, 578.0) == "#58cfb0"
}

test "each picture in Rooms is whole on an upright iPad mini" {
  set_time_limit(120s)
  tab = open_on_screen(744, 1133, 2.0)
  tab.click("Rooms")
  for number in 1..=16 {
    expect has_last_row(tab, ".rooms li:nth-child({number}) canvas")
  }

  expect shows_room_1(tab, ".rooms li:first-child canvas")
}

test "a room that's 300 pixels wide is whole, in play and in the editor" {
  set_time_limit(120s)
  (width, height) = each((320, 700), (900, 303))
  tab = open_on_screen(width, height, 1.0)
  expect shows_room_1(tab, "#room")
  for _ in 0..12 { tab.press("left") }
  tap_on(tab, "B3")
  settle(tab)
  expect said(tab) == "Mia's hair is standing on end!"
  copy_listed(tab, "The party", 1)
  expect shows_room_1(tab, "#room")
}
