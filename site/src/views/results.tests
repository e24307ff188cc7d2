import test_tabs { css }
import ../helpers { enter, open_party, place, rub, score }

with test_tabs

test "a win earns stars, the best result is kept, and a reload goes on from there" {
  set_time_limit(120s)
  tab = open_party()
  for is_direct in [false, true, false] {
    if not is_direct {
      rub(tab, -4)
      place(tab, "B3")
      rub(tab, 14)
    } else {
      rub(tab, -8)
    }

    place(tab, "B3")
    expect tab.name_of(css(".victory .stars")) == if is_direct { "3 stars" } else { "2 stars" }
    expect tab.has_text(
      css(".victory"),
      if is_direct {
        "in 1 placement. That can't be beaten."
      } else {
        "in 2 placements. It can be done in 1."
      },
    )
    tab.click("Play again")
  }

  tab.reload()
  expect tab.is_visible("The Long Ribbon")
  tab.click("Rooms")
  expect tab.is_visible("3 of 48 stars") and tab.count(css(".rooms li:first-child .earned")) == 3
}

test "the next room starts afresh, and choosing the current room loses nothing" {
  set_time_limit(120s)
  tab = open_party()
  rub(tab, -8)
  place(tab, "B3")
  tab.click("Next room")
  expect tab.is_visible("Room 2 of 16") and score(tab) == ["0 goal 2", "0 par 1"]
  rub(tab, -4)
  place(tab, "A3")
  enter(tab, 2)
  expect score(tab) == ["0 goal 2", "1 par 1"]
}

test "leaving during a winning reaction keeps the win, and none of it follows the player" {
  set_time_limit(120s)
  tab = open_party()
  rub(tab, -8)
  tab.click("Set the balloon on B3")
  enter(tab, 3)
  expect score(tab) == ["0 goal 3", "0 par 1"] and not tab.is_visible("Crackle…")
  tab.click("Rooms")
  expect tab.is_visible("3 of 48 stars")
}

test "saved progress that can't be read is no obstacle" {
  set_time_limit(120s)
  tab = open_party()
  tab.store(:local, "progress", "[oops")
  tab.reload()
  expect tab.is_visible("First Spark")
}
