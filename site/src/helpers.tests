import test_tabs { BrowserTab, TestColor, becomes_true, css, open_blank_tab, role, wait }
import ./art/layout { Point, center_of }
import ./rules/rooms { placement }

// Tabs share what's saved only if they're in the same browser. The screen is set up before the page
// loads, since a canvas begins as 300 pixels by 150.
pub fn open_party(
  address: Str = "/",
  browser: Str = "tab",
  size: (Int, Int)? = none,
  pixel_ratio: F64 = 1.0,
  has_touch: Bool = false,
) -> BrowserTab {
  tab = open_blank_tab(browser: browser)
  if has_touch { tab.add_touch_screen() }
  if size is some((width, height)) { tab.resize(width, height, pixel_ratio: pixel_ratio) }
  tab.visit(address)
  tab.set_frame_rate(10)
  tab
}

pub fn open_on_phone(width: Int, height: Int) -> BrowserTab {
  open_party(size: (width, height), has_touch: true)
}

// Whether any two of the `parts` overlap, or any of the `frames` has more than it has width for.
pub fn is_crowded(tab: BrowserTab, parts: Str, frames: Str) -> Bool {
  boxes = tab.bounding_boxes(css(parts))
  (any i in 0..boxes.size { boxes[..i].any(earlier => earlier.overlaps(boxes[i])) })
    or tab.overflows_horizontally(css(frames))
}

pub const pad = css("#cloths")

pub fn enter(tab: BrowserTab, room_number: Int) {
  tab.click("Rooms")
  tab.click(css(".rooms li:nth-child({room_number}) button"))
}

// A negative number of units is rubbed on the wool, and a positive one on the plastic.
pub fn rub(tab: BrowserTab, units: Int) {
  for _ in 0..units.abs() {
    tab.click(if units < 0 { "Rub on wool" } else { "Rub on plastic" })
  }
}

pub fn place(tab: BrowserTab, square: Str) {
  tab.click("Set the balloon on {square}")
  settle(tab)
}

pub fn settle(tab: BrowserTab) { expect becomes_true(20s, () => said(tab) != "Crackle…") }

pub fn said(tab: BrowserTab) -> Text { tab.texts(css("#status")).join("") }

pub fn score(tab: BrowserTab) -> List<Text> { tab.texts(css(".score dd")) }

// At first, rubbed in, drained, and in the room.
pub fn ledger(tab: BrowserTab) -> List<Text> { tab.texts(css(".ledger dd")) }

pub fn contents(tab: BrowserTab) -> Text { tab.name_of(css("#room")) }

pub fn balloon_charge(tab: BrowserTab) -> Text {
  tab.name_of(pad).replace("Your balloon has a charge of ", "")
}

// Where this offset from the middle of a square is on the room's canvas, as it's sized now.
fn point_on(tab: BrowserTab, square: Str, dx: F64 = 0.0, dy: F64 = 0.0) -> Point {
  scale = tab.bounding_box(css("#room")).width / layout.width
  (center_of(placement(square, 0).square.area()) + Point { x: dx, y: dy }) * scale
}

pub fn tap_on(tab: BrowserTab, square: Str, dy: F64 = 0.0) {
  point = point_on(tab, square, dy: dy)
  tab.finger_down(css(".board"), point.x, point.y)
  tab.finger_up()
}

pub fn point_to(tab: BrowserTab, square: Str) {
  point = point_on(tab, square)
  tab.point_at(css(".board"), point.x, point.y)
}

// Slides the finger that's down to a square, and lifts it.
pub fn drop_on(tab: BrowserTab, square: Str) {
  point = point_on(tab, square)
  tab.finger_move(css(".board"), point.x, point.y)
  tab.finger_up()
}

// The color of the next frame, at this offset from the middle of a square.
pub fn color_on(tab: BrowserTab, square: Str, dx: F64 = 0.0, dy: F64 = 0.0) -> Text {
  wait(100ms)
  point = point_on(tab, square, dx: dx, dy: dy)
  hex(tab.color_at(css("#room"), point.x, point.y))
}

pub fn hex(color: TestColor) -> Text { "#{color.r.hex(2)}{color.g.hex(2)}{color.b.hex(2)}" }

// Rubs the balloon from whatever charge it has to this one, and sets it down.
pub fn play_move(tab: BrowserTab, charge: Int, square: Str) {
  now = balloon_charge(tab).replace("−", "-").to_int() else panic("that isn't a charge")
  for _ in 0..(charge - now).abs() {
    tab.press(if charge < now { "left" } else { "right" })
  }

  place(tab, square)
}

pub fn show_list(tab: BrowserTab, list: Str) {
  if tab.count(css(".rooms")) == 0 { tab.click("Rooms") }
  tab.click(role(:tab, list))
}

// The name and the par of each room in the list. It leaves Rooms closed.
pub fn listed(tab: BrowserTab, list: Str) -> List<Text> {
  show_list(tab, list)
  (names, pars) = (tab.texts(css(".room-card .name")), tab.texts(css(".room-card .par")))
  tab.click("Close")
  List.filled_by(names.size, i => "{names[i]}: {pars[i]}")
}

pub fn open_listed(tab: BrowserTab, list: Str, number: Int) {
  show_list(tab, list)
  tab.click(css(".rooms li:nth-child({number}) .room-card"))
}

pub fn copy_listed(tab: BrowserTab, list: Str, number: Int) {
  show_list(tab, list)
  tab.click("Copy a room")
  open_listed(tab, list, number)
}

pub fn new_room(tab: BrowserTab) {
  tab.click("Rooms")
  tab.click("New room")
}

// A square of the editor's floor.
pub fn cell(square: Str) -> Text { css(".spot[aria-label^='{square},']") }

pub fn put_down(tab: BrowserTab, piece: Str, square: Str) {
  tab.click("Add a {piece}")
  tab.click(cell(square))
}

pub fn fill_in(tab: BrowserTab, field: Str, text: Str) {
  tab.type(field, text)
  tab.press("enter")
}

pub fn standing(tab: BrowserTab) -> Text { tab.texts(css(".standing")).join("") }

// Builds the draft that `first_spark` in rules/helpers.tests returns.
pub fn build_first_spark(tab: BrowserTab) {
  new_room(tab)
  for (piece, square) in [("rug", "B3"), ("paper scrap", "E3"), ("guest", "H3")] {
    put_down(tab, piece, square)
  }

  fill_in(tab, "Room's name", "First Spark")
  fill_in(tab, "Guest's name", "Sam")
}

pub fn finish_first_spark(tab: BrowserTab) {
  tab.click("Try it")
  play_move(tab, -12, "B3")
  tab.click("Back to building")
}

// Presses Copy link, and returns the link's path and fragment.
pub fn link_from(tab: BrowserTab) -> Text {
  tab.click("Copy link")
  link = tab.value("Link")
  expect tab.copied() == link
  tab.click("Done")
  "/#{link.cut('#').1 else panic("the link holds nothing")}"
}
