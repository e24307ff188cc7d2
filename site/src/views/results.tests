import test_tabs { BrowserTab, css }
import ../helpers {
  build_first_spark, enter, open_party, place, play_move, rub, score, settle, standing,
}
import ../rules/helpers as rules { in_one, misses }

with test_tabs

test "a win earns stars, the best result is kept, and a reload goes on from there" {
  set_time_limit(120s)
  tab = open_party()
  for is_direct in [false, true, false] {
    if not is_direct {
      rub(tab, -4)
      place(tab, "B3")
      rub(tab, 14)
    } else {
      rub(tab, -8)
    }

    place(tab, "B3")
    expect tab.name_of(css(".victory .stars")) == if is_direct { "3 stars" } else { "2 stars" }
    expect tab.has_text(
      css(".victory"),
      if is_direct {
        "in 1 placement. That can't be beaten."
      } else {
        "in 2 placements. It can be done in 1."
      },
    )
    tab.click("Play again")
  }

  tab.reload()
  expect tab.is_visible("The Long Ribbon")
  tab.click("Rooms")
  expect tab.is_visible("3 of 48 stars") and tab.count(css(".rooms li:first-child .earned")) == 3
}

test "the next room starts afresh, and choosing the current room loses nothing" {
  set_time_limit(120s)
  tab = open_party()
  rub(tab, -8)
  place(tab, "B3")
  tab.click("Next room")
  expect tab.is_visible("Room 2 of 16") and score(tab) == ["0 goal 2", "0 par 1"]
  rub(tab, -4)
  place(tab, "A3")
  enter(tab, 2)
  expect score(tab) == ["0 goal 2", "1 par 1"]
}

test "leaving during a winning reaction keeps the win, and none of it follows the player" {
  set_time_limit(120s)
  tab = open_party()
  rub(tab, -8)
  tab.click("Set the balloon on B3")
  enter(tab, 3)
  expect score(tab) == ["0 goal 3", "0 par 1"] and not tab.is_visible("Crackle…")
  tab.click("Rooms")
  expect tab.is_visible("3 of 48 stars")
}

test "saved progress that can't be read is no obstacle" {
  set_time_limit(120s)
  tab = open_party()
  tab.store(:local, "progress", "[oops")
  tab.reload()
  expect tab.is_visible("First Spark")
}

fn saved_in(tab: BrowserTab) -> Text? { tab.stored(:local, "progress") }

test "a miss saves nothing, and a win is saved under its own room and outlasts Undo" {
  set_time_limit(120s)
  tab = open_party()
  enter(tab, 2)
  rub(tab, -4)
  place(tab, "A3")
  expect score(tab) == ["0 goal 2", "1 par 1"] and saved_in(tab) is none

  // The placement that's undone isn't counted.
  tab.click("Undo")
  rub(tab, -6)
  place(tab, "A3")
  expect saved_in(tab) == `{"best":{"The Long Ribbon":1}}`
  tab.click("Undo")
  tab.click("Start over")
  expect saved_in(tab) == `{"best":{"The Long Ribbon":1}}`
}

test "two tabs that play at once keep each other's wins, and those from before" {
  set_time_limit(120s)
  (first, second) = (open_party(), open_party())
  first.store(:local, "progress", `{"best":{"Limbo":6}}`)
  enter(second, 3)
  rub(first, -8)
  rub(second, 8)
  first.click("Set the balloon on B3")
  second.click("Set the balloon on A3")
  for tab in [first, second] {
    settle(tab)
    expect saved_in(tab) == `{"best":{"Limbo":6,"First Spark":1,"Over the Cake":1}}`
    tab.click("Rooms")
    expect tab.is_visible("7 of 48 stars")
  }
}

test "a player who has won every room comes back to the first" {
  set_time_limit(120s)
  tab = open_party()
  results = rooms.all.map(room => "\"{room.name}\":{room.par()}").join(",")
  tab.store(:local, "progress", `{"best":{` + results + "}}")
  tab.reload()
  expect tab.is_visible("Room 1 of 16")
  tab.click("Rooms")
  expect tab.is_visible("48 of 48 stars")
}

test "a maker's win in eleven placements leaves a draft, and the card says so" {
  set_time_limit(240s)
  tab = open_party()
  build_first_spark(tab)
  tab.click("Try it")
  for move in misses(10) + in_one { play_move(tab, move.charge, move.square.name()) }
  expect tab.texts(css(".victory p"))
    == ["You did it in 11 placements. It's a draft until you do it in 10 or fewer."]
  expect tab.texts(css(".victory button")) == ["Play again", "Back to building"]
  expect not tab.is_visible("Copy link")
  tab.click("Back to building")
  expect standing(tab) == "Draft"
}

test "the last room's card wishes Grandma a happy birthday, and has no next room" {
  set_time_limit(180s)
  tab = open_party()
  enter(tab, 16)
  for (charge, square) in [(-10, "I6"), (-11, "I3"), (-12, "I6")] { play_move(tab, charge, square) }
  expect tab.texts(css(".victory :is(h2, p)"))
    == ["Happy birthday, Grandma!", "You did it in 3 placements. That can't be beaten."]
  expect tab.texts(css(".victory button")) == ["Play again", "See your stars"]
  tab.reload()
  expect tab.is_visible("Room 1 of 16")
}
