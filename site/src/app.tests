import test_tabs { BrowserTab, css, wait }
import ./helpers {
  balloon_charge, color_on, contents, enter, open_party, place, point_to, rub, said, score, settle,
}

with test_tabs

const negative_blue = "#1f6fe0"
const positive_red = "#dc3440"

// There are gaps between the strands, so this looks at several points above Mia's head.
fn is_hair_drawn_up(tab: BrowserTab) -> Bool {
  [-4.0, -2.0, 0.0, 2.0].any(dx => color_on(tab, "H3", dx: dx, dy: -46.0) != color_on(tab, "H2"))
}

fn is_portrait_hair_up(tab: BrowserTab) -> Bool {
  [64.0, 67.0, 70.0, 73.0].any(x => tab.color_at(css("#portrait"), x, 40.0).a > 0)
}

test "rubbing and placing sends the scrap to Mia, whose hair stands up" {
  set_time_limit(120s)
  tab = open_party()
  expect contents(tab) == "paper scrap on E3; guest on H3; table on E5 to F6; present on H6"
  expect score(tab) == ["0 goal 2", "0 par 1"]
  expect color_on(tab, "E3", dy: -5.0) == "#ffffff"
  expect not is_hair_drawn_up(tab) and not is_portrait_hair_up(tab)

  rub(tab, -8)
  expect said(tab).starts_with("A charge of −8 reaches 8 squares.")
  place(tab, "B3")
  expect said(tab) == "Mia's hair is standing on end!"
  expect score(tab) == ["2 goal 2", "1 par 1"]
  expect contents(tab)
    .starts_with("paper scrap on G3 with −2; guest on H3 with −2; your balloon on B3 with −4;")
  wait(5s)
  expect color_on(tab, "G3", dy: -5.0) == "#ffffff" and color_on(tab, "E3", dy: -5.0) != "#ffffff"
  expect is_hair_drawn_up(tab) and is_portrait_hair_up(tab)
  expect color_on(tab, "H3", dx: 12.0, dy: 17.0) == negative_blue
}

test "too little charge leaves the scrap short of the guest" {
  set_time_limit(120s)
  tab = open_party()
  rub(tab, 4)
  place(tab, "B3")
  expect said(tab).starts_with("Not enough yet.") and score(tab) == ["0 goal 2", "1 par 1"]
  expect contents(tab).starts_with("paper scrap on E3 with +2; guest on H3;")
  expect color_on(tab, "E3", dx: 12.0, dy: 17.0) == positive_red
}

test "a placement that can't do anything is explained, and isn't counted" {
  set_time_limit(120s)
  tab = open_party()
  place(tab, "B3")
  expect said(tab) == "Nothing stirs, so that one's free. Rub the balloon first."
  rub(tab, -13)
  expect said(tab).starts_with("The balloon can't hold more than 12.")
  place(tab, "B2")
  expect said(tab).ends_with("Try another square, or another charge.")
  point_to(tab, "D3")
  tab.pointer_down()
  tab.pointer_up()
  expect said(tab).starts_with("No sneaking closer!")
  expect score(tab) == ["0 goal 2", "0 par 1"]
}

test "the figures keep pace with the picture, and a click during a reaction is ignored" {
  set_time_limit(120s)
  tab = open_party()
  rub(tab, -8)
  tab.double_click("Set the balloon on B3")
  tab.click("Set the balloon on B2")
  expect said(tab) == "Crackle…" and score(tab) == ["0 goal 2", "1 par 1"]
  settle(tab)
  expect score(tab) == ["2 goal 2", "1 par 1"]
}

test "a good second placement has to wait until the first has played out" {
  set_time_limit(120s)
  tab = open_party()
  enter(tab, 7)
  rub(tab, -8)
  tab.click("Set the balloon on B4")
  place(tab, "B6")
  expect score(tab)[1] == "1 par 2"
  place(tab, "B6")
  expect score(tab)[1] == "2 par 2"
}

test "rubbing during a reaction skips to its end" {
  set_time_limit(120s)
  tab = open_party()
  rub(tab, -6)
  tab.click("Set the balloon on B3")
  rub(tab, -1)
  expect said(tab).starts_with("A charge of −4 ")
  expect contents(tab).starts_with("paper scrap on F3 with −3; guest on H3; table")
}

test "it fits a small phone, and can be played there by touch" {
  set_time_limit(120s)
  tab = open_party()
  tab.resize(340, 700)
  expect not tab.overflows_horizontally(css("html, button, .panel"))
  for _ in 0..8 { tab.tap("Rub on wool") }
  tab.tap("Set the balloon on B3")
  settle(tab)
  expect tab.is_visible("Hair-raising!") and not tab.overflows_horizontally(css("html"))
}

test "muting is remembered" {
  set_time_limit(120s)
  tab = open_party()
  tab.click("Mute")
  tab.reload()
  expect tab.is_visible("Unmute")
}

test "random use doesn't break the page" {
  set_time_limit(180s)
  tab = open_party()
  tab.set_frame_rate(2)
  tab.run_random_steps(40)
}
