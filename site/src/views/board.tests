import test_tabs { BrowserTab, css }
import ../helpers {
  color_on, enter, contents, open_on_phone, open_party, place, rub, said, score, settle, tap_on,
}
import ../rules/hints { after }
import ../rules/rooms { placement }

with test_tabs

fn is_tinted(tab: BrowserTab, square: Str) -> Bool {
  color_on(tab, square, dx: -28.0, dy: 20.0) is not ("#fbecd2" | "#f4dfbd")
}

test "aiming shows how far the balloon reaches, and which way things will start to move" {
  set_time_limit(120s)
  tab = open_party()
  rub(tab, -4)
  expect not is_tinted(tab, "C3")
  tab.hover("Set the balloon on B3")
  expect ["C3", "F3", "G3", "B6", "C2"].map(square => is_tinted(tab, square))
    == [true, true, false, true, false]
  expect color_on(tab, "E3", dx: -45.0) == brush.gold
    and color_on(tab, "E3", dx: 45.0) != brush.gold
  tab.hover("Hint")
  expect not is_tinted(tab, "C3")
}

test "pointing at a charged thing shows its reach, and a hint marks its square" {
  set_time_limit(120s)
  tab = open_party()
  enter(tab, 3)
  tab.point_at(css("#room"), 312.0, 324.0)
  expect is_tinted(tab, "D6") and not is_tinted(tab, "E6")
  tab.click("Hint")
  expect color_on(tab, "A3", dy: -9.0) == "#dc3440" and color_on(tab, "A2", dy: -9.0) == "#7a52b3"
}

const rug_purple = "#8a63c4"

fn is_balloon_drawn_on(tab: BrowserTab, square: Str) -> Bool {
  color_on(tab, square, dx: 20.0, dy: -9.0) != rug_purple
}

test "a balloon that was dropped by a finger leaves no ghost on the rug after Start over" {
  set_time_limit(120s)
  tab = open_party()
  rub(tab, -4)
  tab.finger_down(css("#cloths"), 10.0, 60.0)
  tab.finger_move("Set the balloon on B3", 40.0, 40.0)
  expect is_balloon_drawn_on(tab, "B3")
  tab.finger_up()
  settle(tab)
  tab.tap("Start over")
  expect not is_balloon_drawn_on(tab, "B3")
}

test "no preview outlasts a touch, wherever it began and however it ended" {
  set_time_limit(120s)
  tab = open_party()
  for origin in [css("#room"), css("#cloths")] {
    for is_interrupted in [true, false] {
      tab.finger_down(origin, 10.0, 60.0)
      tab.finger_move("Set the balloon on B2", 40.0, 40.0)
      if is_interrupted { tab.cancel_touch() } else { tab.finger_up() }
      expect not is_balloon_drawn_on(tab, "B2")
    }
  }
}

test "a stray balloon's reach can be seen with the keyboard alone" {
  set_time_limit(120s)
  tab = open_party()
  enter(tab, 3)
  tab.hover("Hint")
  expect not is_tinted(tab, "D6")
  tab.press("t")
  expect is_tinted(tab, "D6") and not is_tinted(tab, "E6")
}

fn tints(tab: BrowserTab) -> List<Text> {
  ["C1", "G5", "I1"].map(square => color_on(tab, square, dx: -28.0, dy: 20.0))
}

test "T shows what the mouse does for each charged thing in turn, and then for the chosen square" {
  set_time_limit(180s)
  game = after(rooms.all[10].start(), placement("A1", 9)) else panic("that was refused")
  charged = game.position().filter(thing => thing.charge != 0)
  tab = open_party()
  enter(tab, 11)
  rub(tab, 9)
  place(tab, "A1")

  scale = tab.bounding_box(css("#room")).width / layout.width
  by_mouse = (charged.map(thing => thing.area) + [Square { x: 1, y: 0 }.area()]).map(area => {
    point = layout.center_of(area) * scale
    tab.point_at(css(".board"), point.x, point.y)
    tints(tab)
  })

  expect Set.of(by_mouse).size == 4

  tab.hover("Hint")
  tab.press("down")
  for expected in by_mouse + by_mouse[..1] {
    tab.press("t")
    expect tints(tab) == expected
  }
}

// Those of these squares that are marked with a reach, on the bare floor or on a rug.
fn marked(tab: BrowserTab, squares: Str) -> Text {
  plain = ["#fbecd2", "#f4dfbd", rug_purple]
  squares.words()
    .list()
    .filter(square => not plain.has(color_on(tab, square, dx: -18.0, dy: 18.0)))
    .join(" ")
}

test "a tap on a stray balloon leaves its reach on the floor, until the next tap" {
  set_time_limit(120s)
  tab = open_on_phone(390, 844)
  enter(tab, 3)
  tap_on(tab, "D3")
  expect marked(tab, "A2 A3 C3 H3 D1 D6 E6") == "A3 C3 H3 D1 D6"
  expect said(tab) == "That's a stray balloon on D3 with +6, which reaches 6 squares."
  expect score(tab)[1] == "0 par 1" and tab.is_disabled("Undo")
  tap_on(tab, "B5")
  expect marked(tab, "A3 C3 D6") == "" and said(tab).starts_with("No sneaking closer!")
}

test "a tap on the guest puts a scrap's reach away, and Undo takes no notice of either" {
  set_time_limit(120s)
  tab = open_on_phone(390, 844)
  enter(tab, 6)
  rub(tab, -8)
  place(tab, "A2")
  tap_on(tab, "F2")
  expect marked(tab, "B2 I2 F5 F1 E1 A3") == "B2 I2 F5 F1"

  // The balloon hides most of A2.
  expect color_on(tab, "A2", dx: -21.0, dy: 20.0) == rug_purple
  tap_on(tab, "F6")
  expect marked(tab, "B2 I2 F4 F1") == "" and said(tab) == "The guest on F6 has no charge."
  expect score(tab)[1] == "1 par 2"
  tab.tap("Undo")
  expect contents(tab).contains("paper scrap on C2;") and tab.is_disabled("Undo")
}
