import test_tabs { BrowserTab, css }
import ../helpers {
  color_on, contents, drop_on, enter, ledger, open_on_phone, open_party, pad, place, point_to, rub,
  said, score, settle, tap_on,
}
import ../rules/helpers as rules { played_on }
import ../rules/rooms { placement }

with test_tabs

fn is_tinted(tab: BrowserTab, square: Str) -> Bool {
  color_on(tab, square, dx: -28.0, dy: 20.0) is not ("#fbecd2" | "#f4dfbd")
}

test "aiming shows how far the balloon reaches, and which way things will start to move" {
  set_time_limit(120s)
  tab = open_party()
  rub(tab, -4)
  expect not is_tinted(tab, "C3")
  tab.hover("Set the balloon on B3")
  expect ["C3", "F3", "G3", "B6", "C2"].map(square => is_tinted(tab, square))
    == [true, true, false, true, false]
  expect color_on(tab, "E3", dx: -45.0) == brush.gold
    and color_on(tab, "E3", dx: 45.0) != brush.gold
  tab.hover("Hint")
  expect not is_tinted(tab, "C3")
}

test "pointing at a charged thing shows its reach, and a hint marks its square" {
  set_time_limit(120s)
  tab = open_party()
  enter(tab, 3)
  tab.point_at(css("#room"), 312.0, 324.0)
  expect is_tinted(tab, "D6") and not is_tinted(tab, "E6")
  tab.click("Hint")
  expect color_on(tab, "A3", dy: -9.0) == "#dc3440" and color_on(tab, "A2", dy: -9.0) == "#7a52b3"
}

const rug_purple = "#8a63c4"

fn is_balloon_drawn_on(tab: BrowserTab, square: Str) -> Bool {
  color_on(tab, square, dx: 20.0, dy: -9.0) != rug_purple
}

test "a balloon that was dropped by a finger leaves no ghost on the rug after Start over" {
  set_time_limit(120s)
  tab = open_party()
  rub(tab, -4)
  tab.finger_down(pad, 10.0, 60.0)
  tab.finger_move("Set the balloon on B3", 40.0, 40.0)
  expect is_balloon_drawn_on(tab, "B3")
  tab.finger_up()
  settle(tab)
  tab.tap("Start over")
  expect not is_balloon_drawn_on(tab, "B3")
}

test "no preview outlasts a touch, wherever it began and however it ended" {
  set_time_limit(120s)
  tab = open_party()
  for origin in [css("#room"), pad] {
    for is_interrupted in [true, false] {
      tab.finger_down(origin, 10.0, 60.0)
      tab.finger_move("Set the balloon on B2", 40.0, 40.0)
      if is_interrupted { tab.cancel_touch() } else { tab.finger_up() }
      expect not is_balloon_drawn_on(tab, "B2")
    }
  }
}

test "a stray balloon's reach can be seen with the keyboard alone" {
  set_time_limit(120s)
  tab = open_party()
  enter(tab, 3)
  tab.hover("Hint")
  expect not is_tinted(tab, "D6")
  tab.press("t")
  expect is_tinted(tab, "D6") and not is_tinted(tab, "E6")
}

fn tints(tab: BrowserTab) -> List<Text> {
  ["C1", "G5", "I1"].map(square => color_on(tab, square, dx: -28.0, dy: 20.0))
}

test "T shows what the mouse does for each charged thing in turn, and then for the chosen square" {
  set_time_limit(180s)
  game = played_on(rooms.all[10].start(), [placement("A1", 9)])
  charged = game.position().filter(thing => thing.charge != 0)
  tab = open_party()
  enter(tab, 11)
  rub(tab, 9)
  place(tab, "A1")

  scale = tab.bounding_box(css("#room")).width / layout.width
  by_mouse = (charged.map(thing => thing.area) + [Square { x: 1, y: 0 }.area()]).map(area => {
    point = layout.center_of(area) * scale
    tab.point_at(css(".board"), point.x, point.y)
    tints(tab)
  })

  expect Set.of(by_mouse).size == 4

  tab.hover("Hint")
  tab.press("down")
  for expected in by_mouse + by_mouse[..1] {
    tab.press("t")
    expect tints(tab) == expected
  }
}

// Those of these squares that are marked with a reach, on the bare floor or on a rug.
fn marked(tab: BrowserTab, squares: Str) -> Text {
  plain = ["#fbecd2", "#f4dfbd", rug_purple]
  squares.words()
    .list()
    .filter(square => not plain.has(color_on(tab, square, dx: -18.0, dy: 18.0)))
    .join(" ")
}

test "a tap on a stray balloon leaves its reach on the floor, until the next tap" {
  set_time_limit(120s)
  tab = open_on_phone(390, 844)
  enter(tab, 3)
  tap_on(tab, "D3")
  expect marked(tab, "A2 A3 C3 H3 D1 D6 E6") == "A3 C3 H3 D1 D6"
  expect said(tab) == "That's a stray balloon on D3 with +6, which reaches 6 squares."
  expect score(tab)[1] == "0 par 1" and tab.is_disabled("Undo")
  tap_on(tab, "B5")
  expect marked(tab, "A3 C3 D6") == "" and said(tab).starts_with("No sneaking closer!")
}

test "a tap on the guest puts a scrap's reach away, and Undo takes no notice of either" {
  set_time_limit(120s)
  tab = open_on_phone(390, 844)
  enter(tab, 6)
  rub(tab, -8)
  place(tab, "A2")
  tap_on(tab, "F2")
  expect marked(tab, "B2 I2 F5 F1 E1 A3") == "B2 I2 F5 F1"

  // The balloon hides most of A2.
  expect color_on(tab, "A2", dx: -21.0, dy: 20.0) == rug_purple
  tap_on(tab, "F6")
  expect marked(tab, "B2 I2 F4 F1") == "" and said(tab) == "The guest on F6 has no charge."
  expect score(tab)[1] == "1 par 2"
  tab.tap("Undo")
  expect contents(tab).contains("paper scrap on C2;") and tab.is_disabled("Undo")
}

const all_squares: List<Square> = List.filled_by(54, i => Square { x: i % 9, y: i / 9 })

fn figures(tab: BrowserTab) -> List<Text> { [contents(tab)] + score(tab) + ledger(tab) }

// This leaves a stray balloon with +1 on the rug's B3.
fn open_with_balloon_on_rug() -> BrowserTab {
  tab = open_on_phone(390, 844)
  enter(tab, 11)
  rub(tab, -7)
  place(tab, "A3")
  tab
}

// Between them these have every kind of thing, one that's on a rug and one that's half on.
test "a tap on any square of any thing names it, and changes nothing" {
  set_time_limit(300s)
  (number, square, charge) = each((9, "B1", -7), (11, "A3", -7), (16, "I6", -10))
  game = played_on(rooms.all[number - 1].start(), [placement(square, charge)])
  tab = open_on_phone(390, 844)
  enter(tab, number)
  rub(tab, charge)
  before = figures(tab)
  place(tab, square)
  placed = figures(tab)
  for thing in game.things {
    for part in all_squares.filter(it => thing.area.overlaps(it.area())) {
      tap_on(tab, part.name())
      told = said(tab)
      expect told.contains("{thing.kind.label} on {words.area_name(thing.area)} ")
      expect told.contains(
        if thing.charge == 0 { "has no charge" } else { "with {words.signed(thing.charge)}," }
      )
      expect figures(tab) == placed
    }
  }

  tab.tap("Undo")
  expect figures(tab) == before and tab.is_disabled("Undo")
}

test "a tapped thing's reach is marked on just the open squares that feel it, rug or floor" {
  set_time_limit(300s)
  number = each(4, 15)
  floor = rooms.all[number - 1].floor
  source = floor.things.first_where(thing => thing.charge != 0) else panic("nothing is charged")
  covered = floor.things.map(thing => thing.area) + floor.furniture.map(it => it.area)
  open = all_squares.filter(square => not covered.any(area => area.overlaps(square.area())))
  felt = open.filter(square => {
    (across, down) = ((square.x - source.area.x).abs(), (square.y - source.area.y).abs())
    min(across, down) == 0 and across + down <= source.charge.abs()
  })

  tab = open_on_phone(390, 844)
  enter(tab, number)
  tap_on(tab, words.area_name(source.area))
  expect marked(tab, open.map(it => it.name()).join(" ")) == felt.map(it => it.name()).join(" ")
}

test "a tapped reach outlasts a hint, but no tap on the room and no change to the game" {
  set_time_limit(300s)
  step = each("wall", "rub", "placement", "Undo", "Start over", "room")
  tab = open_with_balloon_on_rug()
  rub(tab, -5)
  tap_on(tab, "F1")
  tab.tap("Hint")
  expect marked(tab, "F3") == "F3" and said(tab).starts_with("Hint:")
  tap_on(tab, "F1")
  expect marked(tab, "F3") == "F3" and said(tab).contains("F1")
  match step {
    "wall" => tap_on(tab, "E1", dy: -90.0)
    "rub" => tab.tap("Rub on wool")
    "placement" => tap_on(tab, "B1")
    "room" => enter(tab, 1)
    else => tab.tap(step)
  }

  expect marked(tab, "F3") == "" and not said(tab).contains("F1")
}

test "the reaches that the mouse and the preview show are marked on rugs too" {
  set_time_limit(120s)
  tab = open_party()
  enter(tab, 3)
  rub(tab, -1)
  point_to(tab, "D3")
  expect marked(tab, "A2 A3 A4") == "A3"
  point_to(tab, "A2")
  expect marked(tab, "A3 A4") == "A3"
}

test "a drop on a thing is refused, and so are Enter on one and a tap on furniture" {
  set_time_limit(120s)
  tab = open_with_balloon_on_rug()
  placed = figures(tab)
  for (square, refusal) in [("B3", "Something is on that square"), ("F1", "No sneaking closer!")] {
    tab.finger_down(pad, 60.0, 10.0)
    drop_on(tab, square)
    expect said(tab).starts_with(refusal) and marked(tab, "B2 F3") == ""
  }

  tab.press_in("Set the balloon on B3", "enter")
  expect said(tab) == "Something is on that square already."
  tap_on(tab, "H2")
  expect said(tab).starts_with("No sneaking closer!") and figures(tab) == placed
}

test "a tap on your own balloon is a placement" {
  set_time_limit(120s)
  tab = open_on_phone(390, 844)
  rub(tab, -7)
  place(tab, "B3")
  tap_on(tab, "B3")
  expect score(tab)[1] == "2 par 1"
}

test "a tap on a thing does nothing during a reaction, or after a win" {
  set_time_limit(120s)
  (charge, ending) = each((-6, "Not enough yet."), (-8, "Mia's hair is standing on end!"))
  tab = open_on_phone(390, 844)
  rub(tab, charge)
  tap_on(tab, "B3")
  tap_on(tab, "H3")
  expect said(tab) == "Crackle…"
  settle(tab)
  if charge == -8 { tap_on(tab, "H3") }
  expect said(tab).starts_with(ending) and marked(tab, "H4") == ""
}

test "a clicked reach stays once the mouse has gone, and gives way to a preview for a while" {
  set_time_limit(120s)
  tab = open_party()
  enter(tab, 11)
  rub(tab, -7)
  place(tab, "A3")
  place(tab, "B3")
  expect said(tab) == "That's a stray balloon on B3 with +1, which reaches 1 square."
  point_to(tab, "A1")
  expect marked(tab, "B2 C3") == ""
  tab.hover("Hint")
  expect marked(tab, "B1 B2 C3") == "B2 C3"
  tab.press("left")
  expect marked(tab, "B2 C3") == ""
}
