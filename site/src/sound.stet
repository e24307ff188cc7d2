// The party's sounds, which are all made from plain tones.
import browser
import storage

live muted = storage.slot("muted", false)

pub live is_on = not @muted.value

// A browser allows sound only after a click or a key press, so this is made for the first tone.
var audio: AudioContext? = none

pub fn toggle() { @muted.set(@is_on) }

// The squeak rises as the balloon fills with charge.
pub fn squeak(charge: Int) {
  pitch = 380.0 + 45.0 * F64(charge.abs())
  tone(pitch, pitch * 1.35, 0.09)
}

pub fn plop() { tone(300.0, 140.0, 0.14) }

pub fn crackle() {
  for i in 0..4 {
    tone(2400.0 - 350.0 * F64(i), 200.0, 0.04, delay: 0.035 * F64(i), wave: :sawtooth)
  }
}

// This is the first line of "Happy Birthday", as pitches and their lengths in seconds.
const tune = [(392.0, 0.2), (392.0, 0.1), (440.0, 0.3), (392.0, 0.3), (523.3, 0.3), (493.9, 0.6)]

pub fn fanfare() {
  var delay = 0.0
  for (pitch, seconds) in tune {
    tone(pitch, pitch, seconds * 2.0, delay: delay)
    delay += seconds
  }
}

fn tone(from: F64, to: F64, seconds: F64, delay: F64 = 0.0, wave: OscillatorType = :triangle) {
  if not @is_on { return }
  if @audio is none and window.supports("AudioContext") { @audio = AudioContext() }
  context = @audio else return
  start = context.current_time + delay
  voice = OscillatorNode(context, type: wave)
  voice.frequency.set_value_at_time(from, start)
  voice.frequency.exponential_ramp_to_value_at_time(to, start + seconds)
  volume = GainNode(context)
  volume.gain.set_value_at_time(0.12, start)
  volume.gain.exponential_ramp_to_value_at_time(0.001, start + seconds)
  voice.connect(volume)
  volume.connect(context.destination)
  voice.start(start)
  voice.stop(start + seconds)
}
