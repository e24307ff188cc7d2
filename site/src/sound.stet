// The party's sounds, which are all made from plain tones.
import storage
import ./speaker { Speaker, Tone }

live muted = storage.slot("muted", false)

pub live is_on = not @muted.value

pub fn toggle() { @muted.set(@is_on) }

// The squeak rises as the balloon fills with charge.
pub fn squeak(charge: Int) {
  pitch = 380.0 + 45.0 * F64(charge.abs())
  play([Tone { from: pitch, to: pitch * 1.35, seconds: 0.09 }])
}

pub fn plop() { play([Tone { from: 300.0, to: 140.0, seconds: 0.14 }]) }

pub fn crackle() {
  play(List.filled_by(4, i => Tone {
    from: 2400.0 - 350.0 * F64(i),
    to: 200.0,
    seconds: 0.04,
    delay: 0.035 * F64(i),
    is_harsh: true,
  }))
}

// This is the first line of "Happy Birthday", as pitches and their lengths in seconds.
const tune = [(392.0, 0.2), (392.0, 0.1), (440.0, 0.3), (392.0, 0.3), (523.3, 0.3), (493.9, 0.6)]

pub fn fanfare() {
  var notes = List<Tone>(), delay = 0.0
  for (pitch, seconds) in tune {
    notes.push(Tone { from: pitch, to: pitch, seconds: seconds * 2.0, delay })
    delay += seconds
  }

  play(notes)
}

const longest_wait = 200ms

// A sound may wait a moment for the speaker to start, unless a newer one comes. If the browser
// doesn't allow sound yet, it's never heard.
pub action play(tones: List<Tone>) {
  restart if running

  // No sound is left with the browser, to be heard long after it happened.
  claim before Speaker.play(_) { last Speaker.is_running() returned true }

  if not @is_on { return }
  happened = Clock.monotonic()
  Speaker.start()
  while not Speaker.is_running() {
    await sleep(10ms)
    if Clock.monotonic() - happened > longest_wait { return }
  }

  Speaker.play(tones)
}
