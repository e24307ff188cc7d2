import test_tabs { BrowserTab, css }
import ./helpers { balloon_charge, contents, open_party, said, score, settle }

with test_tabs

test "Undo takes back one placement, even during its reaction, and it also undoes Start over" {
  set_time_limit(120s)
  tab = open_party()
  start = contents(tab)
  expect tab.is_disabled("Undo") and tab.is_disabled("Start over")
  helpers.rub(tab, -6)
  tab.click("Set the balloon on B3")
  tab.click("Undo")
  expect contents(tab) == start and balloon_charge(tab) == "−6" and tab.is_disabled("Undo")

  helpers.place(tab, "B3")
  placed = contents(tab)
  tab.click("Start over")
  expect contents(tab) == start and balloon_charge(tab) == "0" and score(tab)[1] == "0 par 1"
  tab.click("Undo")
  expect contents(tab) == placed and score(tab)[1] == "1 par 1"
  helpers.enter(tab, 2)
  expect tab.is_disabled("Undo")
}

fn units(text: Str) -> Int {
  text.replace("−", "-").to_int() else panic("that isn't a charge")
}

test "doing just what the hints say wins the last room at par" {
  set_time_limit(180s)
  tab = open_party()
  helpers.enter(tab, 16)
  helpers.rub(tab, 3)
  helpers.place(tab, "I3")
  tab.click("Hint")
  expect said(tab) == "Hint: the way I know goes differently. Undo 1 placement and ask again."
  tab.click("Undo")
  for _ in 0..3 {
    tab.click("Hint")
    advice = said(tab).replace("Hint: rub the balloon to ", "").replace(".", "")
    (charge, some(square)) = advice.cut_text(", and set it on ") else panic("there's no hint")
    helpers.rub(tab, units(charge) - units(balloon_charge(tab)))
    helpers.place(tab, square)
  }

  expect score(tab) == ["4 goal 4", "3 par 3"] and tab.is_disabled("Hint")
  tab.click("See your stars")
  expect tab.is_visible("3 of 48 stars")
}

test "the ledger adds up, and counts a loss only once the radiator has been reached" {
  set_time_limit(120s)
  tab = open_party()
  helpers.enter(tab, 6)
  helpers.rub(tab, -11)
  tab.click("Set the balloon on A2")
  expect tab.texts(css(".ledger dd")) == ["0", "−11", "0", "−11"]
  settle(tab)

  // The balloon kept 6, which pushed the scrap and its 5 as far as the radiator.
  helpers.rub(tab, -6)
  tab.click("Set the balloon on A2")
  expect tab.texts(css(".ledger dd")) == ["0", "−17", "−5", "−12"]
  settle(tab)

  // The scrap came back for half of the 12, and lost that too.
  expect tab.texts(css(".ledger dd")) == ["0", "−17", "−11", "−6"]
  helpers.enter(tab, 3)
  helpers.rub(tab, -2)
  expect tab.texts(css(".ledger dd")) == ["+6", "−2", "0", "+4"]
}
