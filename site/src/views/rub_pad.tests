import test_tabs { BrowserTab }
import ../helpers {
  balloon_charge, contents, drop_on, enter, ledger, open_on_phone, open_party, pad, place, rub,
  said, score, settle,
}

with test_tabs

// Takes the mouse to each of these distances across the cloths.
fn sweep(tab: BrowserTab, stops: [Int]) {
  for x in stops { tab.point_at(pad, F64(x), 60.0) }
}

fn pick_up(tab: BrowserTab, x: Int) {
  sweep(tab, [x])
  tab.pointer_down()
}

fn carry_over_wool_to(tab: BrowserTab, square: Str) {
  sweep(tab, [120, 90, 60, 30, 0, -30])
  tab.point_at("Set the balloon on {square}", 40.0, 40.0)
}

test "dragging back and forth on a cloth charges the balloon, and hovering doesn't" {
  set_time_limit(120s)
  tab = open_party()
  sweep(tab, [10, 130, 10])
  expect balloon_charge(tab) == "0"
  tab.pointer_down()
  sweep(tab, [130, 10])
  expect balloon_charge(tab) == "−4"

  // Moving off the cloths or over the other one does nothing, until a new stroke begins.
  sweep(tab, [-8, -400, 180, 290])
  tab.pointer_up()
  sweep(tab, [170])
  expect balloon_charge(tab) == "−4"
  tab.pointer_down()
  sweep(tab, [240])
  tab.pointer_up()
  expect balloon_charge(tab) == "−3"
}

test "the balloon can be rubbed and carried to the rug in one drag" {
  set_time_limit(120s)
  tab = open_party()
  pick_up(tab, 130)
  sweep(tab, [10, 130, 10, 130])
  tab.point_at("Set the balloon on B3", 40.0, 40.0)
  tab.pointer_up()
  settle(tab)
  expect score(tab) == ["2 goal 2", "1 par 1"]
}

test "a balloon that's carried over the wool to a rug keeps its charge" {
  set_time_limit(120s)
  tab = open_party()
  enter(tab, 9)
  rub(tab, 12)
  pick_up(tab, 150)
  sweep(tab, [120, 90, 60, 30, 0])
  tab.point_at("Set the balloon on C1", 40.0, 40.0)
  expect balloon_charge(tab) == "+12"
  tab.pointer_up()
  settle(tab)
  expect said(tab) == "Lena's hair is standing on end!"
}

test "a tap is one rub, an interrupted touch is none, and two fingers don't rub between them" {
  set_time_limit(120s)
  tab = open_party()
  tab.finger_down(pad, 280.0, 60.0)
  tab.finger_up()
  expect balloon_charge(tab) == "+1"
  tab.finger_down(pad, 170.0, 20.0)
  tab.finger_down(pad, 290.0, 100.0, finger: 2)
  tab.finger_move(pad, 175.0, 20.0)
  tab.finger_move(pad, 285.0, 100.0, finger: 2)
  tab.cancel_touch()
  sweep(tab, [170, 300])
  expect balloon_charge(tab) == "+1"
}

test "a balloon that's rubbed to −8 and carried out over the wool lands with −8" {
  set_time_limit(120s)
  tab = open_party()
  enter(tab, 6)
  pick_up(tab, 145)
  sweep(tab, [30, 145, 30, 145])
  expect balloon_charge(tab) == "−8"
  carry_over_wool_to(tab, "A2")
  expect balloon_charge(tab) == "−8"
  tab.pointer_up()
  settle(tab)
  expect contents(tab).contains("paper scrap on F2 with −4") and balloon_charge(tab) == "−4"
  expect ledger(tab) == ["0", "−8", "0", "−8"]
  rub(tab, -8)
  place(tab, "F1")
  expect score(tab) == ["4 goal 2", "2 par 2"]
}

test "a finger can rub to +5 on the plastic, and carry that out over both cloths" {
  set_time_limit(120s)
  tab = open_party()
  enter(tab, 13)
  rub(tab, -12)
  place(tab, "C5")
  expect balloon_charge(tab) == "−6"
  tab.finger_down(pad, 175.0, 60.0)
  for x in [300.0, 175.0, 300.0, 175.0, 300.0] { tab.finger_move(pad, x, 60.0) }
  expect balloon_charge(tab) == "+5"
  tab.finger_move(pad, -10.0, 60.0)
  tab.finger_move("Set the balloon on C6", 40.0, 40.0)
  expect balloon_charge(tab) == "+5"
  tab.finger_up()
  settle(tab)
  expect ledger(tab) == ["0", "−1", "0", "−1"]
  rub(tab, -12)
  expect balloon_charge(tab) == "−12"
  place(tab, "B5")
  expect score(tab) == ["3 goal 3", "3 par 3"]
}

test "a balloon that fills up, before its last turn or after, lands as it was at the turn" {
  set_time_limit(120s)
  (laps, charge) = each((3, "−12"), (2, "−11"))
  tab = open_party()
  pick_up(tab, 20)
  sweep(tab, [145])
  for _ in 0..laps { sweep(tab, [20, 145]) }
  expect balloon_charge(tab) == charge
  carry_over_wool_to(tab, "B3")
  tab.pointer_up()
  expect contents(tab).contains("your balloon on B3 with {charge}")
  expect ledger(tab) == ["0", charge, "0", charge]
}

test "what a key does on the way out isn't taken back" {
  set_time_limit(120s)
  (key, charge) = each(("r", "0"), ("left", "−11"))
  tab = open_party()
  pick_up(tab, 145)
  sweep(tab, [30, 145, 30, 145, 20])
  expect ledger(tab) == ["0", "−10", "0", "−10"]
  tab.press(key)
  sweep(tab, [-30])
  expect balloon_charge(tab) == charge and ledger(tab) == ["0", charge, "0", charge]
}

test "a second finger on the plastic doesn't rub, or spoil the first one's drag" {
  set_time_limit(120s)
  tab = open_on_phone(390, 844)
  tab.finger_down(pad, 130.0, 50.0)
  for x in [10.0, 130.0, 30.0] { tab.finger_move(pad, x, 50.0) }
  expect balloon_charge(tab) == "−6"
  tab.finger_down(pad, 250.0, 90.0, finger: 2)
  tab.finger_up(finger: 2)
  expect balloon_charge(tab) == "−6"
  for x in [130.0, 10.0, 130.0] { tab.finger_move(pad, x, 50.0) }
  expect balloon_charge(tab) == "−12"
  drop_on(tab, "B3")
  settle(tab)
  expect score(tab) == ["3 goal 2", "1 par 1"] and contents(tab).contains("guest on H3 with −3")
  expect ledger(tab) == ["0", "−12", "0", "−12"]
}

// The second finger comes down after `lands` of the first one's strokes. It rubs, and is lifted at
// once or else after the drop.
test "a drag ends as it would have, wherever and whenever another finger touches the cloths" {
  set_time_limit(300s)
  (from, to) = each((20.0, 120.0), (260.0, 160.0))
  tab = open_on_phone(390, 844)
  for lands in 0..3 {
    for stays in [false, true] {
      tab.finger_down(pad, 130.0, 50.0)
      for strokes, x in [10.0, 130.0, 130.0] {
        if strokes == lands {
          tab.finger_down(pad, from, 90.0, finger: 2)
          tab.finger_move(pad, to, 90.0, finger: 2)
          if not stays { tab.finger_up(finger: 2) }
        }

        tab.finger_move(pad, x, 50.0)
      }

      drop_on(tab, "B3")
      if stays {
        tab.finger_move(pad, from, 90.0, finger: 2)
        tab.finger_up(finger: 2)
      }

      expect ledger(tab) == ["0", "−4", "0", "−4"] and score(tab)[1] == "1 par 1"
      tab.press("r")
    }
  }
}

test "a touch that's interrupted doesn't end the mouse's drag" {
  set_time_limit(120s)
  tab = open_party()
  pick_up(tab, 145)
  sweep(tab, [30, 145])
  tab.finger_down(pad, 250.0, 90.0)
  tab.cancel_touch()
  sweep(tab, [30, 145])
  carry_over_wool_to(tab, "B3")
  tab.pointer_up()
  expect contents(tab).contains("your balloon on B3 with −8")
}
