import test_tabs { css }
import ./helpers { balloon_charge, open_party, said, score, settle }

with test_tabs

test "a room can be won, and the next one begun, with the keyboard alone" {
  set_time_limit(120s)
  tab = open_party()
  for key in ["right", "right", "r", "h"] { tab.press(key) }
  expect balloon_charge(tab) == "0"
  for _ in 0..10 { tab.press("left") }
  expect said(tab) == "Hint: rub the balloon to −10, and set it on B3."
  for key in ["down", "up", "up"] { tab.press(key) }
  expect tab.is_focused("Set the balloon on B3")
  for key in ["enter", "z"] { tab.press(key) }
  expect score(tab)[1] == "0 par 1"
  tab.press("enter")
  settle(tab)
  for key in ["enter", "right", "down"] { tab.press(key) }
  expect tab.is_focused("Set the balloon on A2") and balloon_charge(tab) == "+1"
}

test "keys don't reach the game while the rules are open" {
  set_time_limit(120s)
  tab = open_party()
  tab.click("How to play")
  expect tab.is_visible("Push and pull")
  for key in ["left", "escape"] { tab.press(key) }
  expect not tab.is_visible("Push and pull") and balloon_charge(tab) == "0"
}

test "the arrows move on from a square that was clicked, once the mouse has left the room" {
  set_time_limit(120s)
  tab = open_party()
  tab.click("Set the balloon on B2")
  tab.hover("Hint")
  tab.press("down")
  expect tab.is_focused("Set the balloon on B3")
}

test "each arrow goes one square from the chosen one, wherever the mouse has been since" {
  set_time_limit(240s)
  tab = open_party()
  spots = ["B2", "B3", "B4"].map(square => "Set the balloon on {square}")
  for resting_place in spots + [css("#room"), "Hint"] {
    for from, spot in spots {
      for (key, steps) in [("up", -1), ("down", 1)] {
        tab.click(spot)
        tab.hover(resting_place)
        tab.press(key)
        expect tab.is_focused(spots[(from + steps).floor_mod(spots.size)])
      }
    }
  }
}
