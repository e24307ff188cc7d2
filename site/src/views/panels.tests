import test_tabs { BrowserTab, css }
import ../helpers {
  balloon_charge, contents, drop_on, enter, is_crowded, open_on_phone, open_party, pad, settle,
}

with test_tabs

// Those of the parts that a player needs between a rub and its placement that aren't wholly in
// view.
fn cut_off(tab: BrowserTab, width: Int, height: Int) -> List<Text> {
  needed: List<Text> = ["#room", "#status", "#cloths", ".score"]
  needed.filter(part => {
    box = tab.bounding_box(css(part))
    box.x < 0.0 or box.y < 0.0 or box.x + box.width > F64(width) or box.y + box.height > F64(height)
  })
}

fn game_fits(tab: BrowserTab) -> Bool {
  not is_crowded(
    tab,
    "h1, button:not(.spot), canvas, #status, hgroup, dt, dd, .tip",
    "html, header, button, .panel, .score, .buttons",
  )
}

test "a phone on its side shows the whole game, and one drag rubs and places" {
  set_time_limit(120s)
  tab = open_on_phone(844, 390)
  enter(tab, 13)
  expect cut_off(tab, 844, 390) == [] and game_fits(tab)
  scale = tab.bounding_box(pad).width / 308.0
  tab.finger_down(pad, 140.0 * scale, 40.0)
  for _ in 0..3 {
    for x in [15.0, 140.0] { tab.finger_move(pad, x * scale, 40.0) }
  }

  expect balloon_charge(tab) == "−12"
  drop_on(tab, "C5")
  settle(tab)
  expect contents(tab).starts_with("paper scrap on C1 with −6;") and cut_off(tab, 844, 390) == []
}

// From the smallest to the largest. The two shortest have lost some height to the browser's bars.
const sideways_phones = [
  (568, 320), (667, 375), (740, 360), (750, 310), (844, 390), (915, 330), (956, 440),
]

test "every room fits each phone on its side, with the longest message" {
  set_time_limit(300s)
  tab = open_on_phone(844, 390)
  for number in 1..=rooms.all.size {
    enter(tab, number)
    for _ in 0..10 { tab.press("left") }
    for (width, height) in sideways_phones {
      tab.resize(width, height)
      expect cut_off(tab, width, height) == [] and game_fits(tab)
      expect tab.bounding_box(css("#room")).height >= 0.65 * F64(height)
    }
  }
}

test "an upright phone has the cloths below the room, and a desktop has them beside it" {
  set_time_limit(120s)
  tab = open_party()
  for (width, height, room_width, is_below) in [
    (390, 844, 370.0, true), (1280, 800, 789.0, false), (1280, 480, 440.0, false),
  ] {
    tab.resize(width, height)
    (room, cloths) = (tab.bounding_box(css("#room")), tab.bounding_box(pad))
    expect room.width.round() == room_width
    expect if is_below { cloths.y > room.y + room.height } else { cloths.x > room.x + room.width }
  }
}
