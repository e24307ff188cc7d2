import test_tabs { css }
import ../helpers { contents, listed, open_party, play_move, score, show_list }
import ../rules/helpers as rules { first_spark_link }

with test_tabs

const chosen_list = css("[role=tab][aria-selected=true]")

test "Copy a room leaves an empty list for the party's, and a second press calls it off" {
  set_time_limit(120s)
  tab = open_party()
  show_list(tab, "From friends")
  expect tab.is_visible("When you open a friend's link, their room is kept here.")
  prompt = "Choose the room to copy, from any list."
  tab.click("Copy a room")
  expect tab.texts(chosen_list) == ["The party"] and tab.is_visible(prompt)
  tab.click("Copy a room")
  expect not tab.is_visible(prompt)
  tab.click(css(".room-card", showing: "The Long Ribbon"))
  expect tab.is_visible("Room 2 of 16") and listed(tab, "My rooms") == []
}

test "More rooms shows a friend's room as the current one, and Play again starts it afresh" {
  set_time_limit(120s)
  tab = open_party(address: first_spark_link)
  play_move(tab, -12, "B3")
  tab.click("More rooms")
  expect tab.texts(chosen_list) == ["From friends"]
  expect tab.texts(css(".room-card[aria-current=true] .name")) == ["First Spark"]
  expect tab.name_of(css(".room-card .stars")) == "3 stars"
  for button in ["Close", "Play again"] { tab.click(button) }
  expect tab.is_visible("From a friend") and contents(tab) == "paper scrap on E3; guest on H3"
  expect score(tab) == ["0 goal 2", "0 par 1"]
}
