import test_tabs { css }
import ./helpers { copy_listed, listed, open_listed, open_party, play_move, said, score }

with test_tabs

test "a copy is a draft until it's won, and its par is the maker's best" {
  set_time_limit(240s)
  tab = open_party()
  expect listed(tab, "My rooms") == []
  copy_listed(tab, "The party", 6)
  tab.click("Try it")
  expect score(tab) == ["0 goal 2", "0 draft"] and tab.is_disabled("Hint")
  tab.press("h")
  expect said(tab).starts_with("A draft has no hints.")
  expect listed(tab, "My rooms") == ["Mind the Radiator: Draft"]

  for (is_long, verdict, par) in [
    (true, "3 placements. That's its par", 3),
    (false, "2 placements. That's its par", 2),
    (true, "3 placements. Its par is still 2.", 2),
  ] {
    if is_long { play_move(tab, -12, "A2") }
    play_move(tab, -8, "A2")
    play_move(tab, -12, "F1")
    expect tab.has_text(css(".victory"), verdict) and score(tab)[1].ends_with("par {par}")
    tab.click("Play again")
  }

  tab.reload()
  expect listed(tab, "My rooms") == ["Mind the Radiator: Par 2"]
  expect tab.stored(:local, "progress") is none
  open_listed(tab, "My rooms", 1)
  tab.click("Try it")
  tab.click("Hint")
  expect said(tab) == "Hint: rub the balloon to −8, and set it on A2."
}

test "winning one room leaves another of the same name a draft" {
  set_time_limit(120s)
  tab = open_party()
  for _ in 0..2 { copy_listed(tab, "The party", 1) }
  tab.click("Try it")
  play_move(tab, -12, "B3")
  expect listed(tab, "My rooms") == ["First Spark: Draft", "First Spark: Par 1"]
}
