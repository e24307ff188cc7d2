import test_tabs { BrowserTab, becomes_true, css }
import ./helpers {
  build_first_spark, contents, copy_listed, fill_in, listed, new_room, open_listed, open_party,
  play_move, put_down, said, score, show_list,
}
import ./rules/helpers as rules { first_spark_json, first_spark_link }

with test_tabs

test "a copy is a draft until it's won, and its par is the maker's best" {
  set_time_limit(240s)
  tab = open_party()
  expect listed(tab, "My rooms") == []
  copy_listed(tab, "The party", 6)
  tab.click("Try it")
  expect score(tab) == ["0 goal 2", "0 draft"] and tab.is_disabled("Hint")
  tab.press("h")
  expect said(tab).starts_with("A draft has no hints.")
  expect listed(tab, "My rooms") == ["Mind the Radiator: Draft"]

  for (is_long, verdict, par) in [
    (true, "3 placements. That's its par", 3),
    (false, "2 placements. That's its par", 2),
    (true, "3 placements. Its par is still 2.", 2),
  ] {
    if is_long { play_move(tab, -12, "A2") }
    play_move(tab, -8, "A2")
    play_move(tab, -12, "F1")
    expect tab.has_text(css(".victory"), verdict) and score(tab)[1].ends_with("par {par}")
    tab.click("Play again")
  }

  tab.reload()
  expect listed(tab, "My rooms") == ["Mind the Radiator: Par 2"]
  expect tab.stored(:local, "progress") is none
  open_listed(tab, "My rooms", 1)
  tab.click("Try it")
  tab.click("Hint")
  expect said(tab) == "Hint: rub the balloon to −8, and set it on A2."
}

test "winning one room leaves another of the same name a draft" {
  set_time_limit(120s)
  tab = open_party()
  for _ in 0..2 { copy_listed(tab, "The party", 1) }
  tab.click("Try it")
  play_move(tab, -12, "B3")
  expect listed(tab, "My rooms") == ["First Spark: Draft", "First Spark: Par 1"]
}

fn delete_listed(tab: BrowserTab, list: Str, number: Int, answer: Str = "Delete") {
  show_list(tab, list)
  tab.click(css(".rooms li:nth-child({number}) .delete"))
  tab.click(css(".confirm-buttons button", text: answer))
  tab.click("Close")
}

test "a room is deleted only after a yes, and others of the same name stay" {
  set_time_limit(180s)
  tab = open_party(address: first_spark_link)
  copy_listed(tab, "From friends", 1)
  copy_listed(tab, "The party", 1)
  delete_listed(tab, "My rooms", 2, answer: "Cancel")
  expect listed(tab, "My rooms").size == 2 and tab.is_visible("Try it")
  delete_listed(tab, "My rooms", 2)
  expect tab.is_visible("Room 1 of 16")

  tab.visit(first_spark_link)
  delete_listed(tab, "From friends", 1)
  expect tab.is_visible("Room 1 of 16")
  tab.reload()
  expect listed(tab, "From friends") == [] and listed(tab, "My rooms") == ["First Spark: Draft"]
  open_listed(tab, "My rooms", 1)
  expect tab.value("Guest's name") == "Sam"
}

test "two tabs that each make a room keep both, and deleting one leaves the other" {
  set_time_limit(180s)
  (first, second) = (open_party(), open_party())
  for tab in [first, second] { new_room(tab) }
  for tab in [first, second] { put_down(tab, "cat", "A1") }
  fill_in(first, "Room's name", "One")
  fill_in(second, "Room's name", "Two")

  // A save of another room leaves Undo alone.
  for _ in 0..2 { first.click("Undo") }
  expect contents(first) == "an empty floor" and contents(second) == "cat on A1"
  for tab in [first, second] {
    tab.reload()
    expect listed(tab, "My rooms").sorted() == ["My room: Draft", "Two: Draft"]
  }

  kept = listed(first, "My rooms")[1]
  delete_listed(first, "My rooms", 1)
  second.reload()
  expect listed(second, "My rooms") == [kept]
}

test "two tabs that open one link list it once, and keep the better win" {
  set_time_limit(180s)
  (first, second) = (open_party(address: first_spark_link), open_party(address: first_spark_link))
  play_move(second, 6, "B3")
  for tab in [first, second] { play_move(tab, -12, "B3") }
  expect second.has_text(css(".victory"), "in 2 placements. Its maker did it in 1.")
  second.reload()
  show_list(second, "From friends")
  expect second.count(css(".room-card")) == 1 and second.count(css(".rooms .earned")) == 3
}

test "a tab can't win, undo or bring back a room that another has changed or deleted" {
  set_time_limit(180s)
  (first, second) = (open_party(), open_party())
  build_first_spark(first)
  first.click("Try it")
  open_listed(second, "My rooms", 1)
  put_down(second, "present", "F3")
  play_move(first, -12, "B3")
  expect first.has_text(css(".victory"), "Another tab has changed or deleted this room")
  expect listed(first, "My rooms") == ["First Spark: Draft"] and not first.is_visible("Copy link")
  first.click("Back to building")
  expect contents(first).contains("present on F3") and first.is_disabled("Undo")

  delete_listed(second, "My rooms", 1)
  expect becomes_true(5s, () => first.is_visible("Room 1 of 16"))
  expect listed(first, "My rooms") == []
}

test "a saved room that can't be read, or can't be won in its par, costs no other room" {
  set_time_limit(120s)
  tab = open_party()
  tab.store_file("my-rooms/1", "[oops".bytes)
  tab.store_file("my-rooms/2", first_spark_json.replace(`"goal":2`, `"goal":12`).bytes)
  tab.store_file("my-rooms/3", first_spark_json.bytes)
  tab.reload()
  expect listed(tab, "My rooms") == ["First Spark: Par 1"]
}
