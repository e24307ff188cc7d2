import test_tabs
import ./helpers { open_party, place, rub }

type FakeSpeaker { heard: List<F64> = [] }

FakeSpeaker is Speaker {
  fn play(edit self, tones: [Tone]) { @heard.push(tones[0].from) }
}

with test_tabs, Speaker = FakeSpeaker {}

test "rubs, a placement and its spark are heard, until Mute" {
  set_time_limit(120s)
  tab = open_party()
  rub(tab, 4)
  place(tab, "B3")
  tab.click("Mute")
  rub(tab, 1)
  expect Speaker.heard == [425.0, 470.0, 515.0, 560.0, 300.0, 2400.0]
}
