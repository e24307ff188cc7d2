import test_tabs { BrowserTab, css, wait }
import ./helpers {
  balloon_charge, drop_on, open_on_phone, open_party, pad, place, rub, said, settle,
}

// Like a browser's, it keeps what it's given before it's running, and sounds it all when it starts.
// A sound is known by its first pitch.
type FakeSpeaker {
  is_allowed: Bool = true,
  is_warm: Bool = true,
  is_started: Bool = false,
  kept: List<F64> = [],
  heard: List<F64> = [],
}

FakeSpeaker is Speaker {
  fn start(edit self) {
    if @is_allowed { @is_started = true }
  }

  fn is_running(self) -> Bool { @is_started and @is_warm }

  fn play(edit self, tones: [Tone]) {
    @kept.push(tones[0].from)
    if @is_running() { @heard.append(replace(edit @kept, [])) }
  }
}

with test_tabs, Speaker = FakeSpeaker {}

const first_squeak = 425.0
const plop_pitch = 300.0
const crackle_pitch = 2400.0
const fanfare_pitch = 392.0

test "rubs, a placement and its spark are heard, until Mute" {
  set_time_limit(120s)
  tab = open_party()
  rub(tab, 4)
  place(tab, "B3")
  tab.click("Mute")
  rub(tab, 1)
  expect Speaker.heard == [first_squeak, 470.0, 515.0, 560.0, plop_pitch, crackle_pitch]
}

test "a first drag's squeaks aren't saved up for the drop, when the browser first allows sound" {
  set_time_limit(120s)
  Speaker.is_allowed = false
  tab = open_on_phone(390, 844)
  tab.finger_down(pad, 130.0, 50.0)
  for _ in 0..3 {
    for x in [10.0, 130.0] { tab.finger_move(pad, x, 50.0) }
  }

  expect balloon_charge(tab) == "−12" and Speaker.heard == []
  Speaker.is_allowed = true
  drop_on(tab, "B3")
  settle(tab)
  expect said(tab) == "Mia's hair is standing on end!"
  tab.tap("Play again")
  wait(1s)
  tab.tap("Rub on wool")
  expect Speaker.heard == [plop_pitch, crackle_pitch, crackle_pitch, fanfare_pitch, first_squeak]
}

test "a sound waits a moment for a speaker that's starting, but not for long, nor with others" {
  set_time_limit(120s)
  (time_to_start, count) = each((50ms, 1), (2s, 0))
  Speaker.is_warm = false
  tab = open_party()
  for _ in 0..3 { tab.press("left") }
  wait(time_to_start)
  Speaker.is_warm = true
  wait(1s)
  tab.press("left")
  expect Speaker.heard == List.filled(count, 515.0) + [560.0]
}
