// The browser's sound, behind a port so that a test can listen to it.
import browser

// It slides from one pitch to another, and begins `delay` seconds into its sound.
pub data Tone { from: F64, to: F64, seconds: F64, delay: F64 = 0.0, is_harsh: Bool = false }

pub port Speaker {
  // This may take a moment, and does nothing if the browser doesn't allow sound yet.
  start()
  is_running() -> Bool

  // Until it's running, it keeps all that it's given, and then sounds it at once.
  play(tones: [Tone])
}

// A browser allows sound only after a click or a key press, so this is made for the first sound.
var audio: AudioContext? = none

pub data BrowserSpeaker {}

pub BrowserSpeaker is Speaker {
  fn start(self) { resume() }
  fn is_running(self) -> Bool { audio_context()?.state == :running }

  fn play(self, tones: [Tone]) {
    context = audio_context() else return
    for tone in tones { schedule(context, tone) }
  }
}

fn audio_context() -> AudioContext? {
  if @audio is none and window.supports("AudioContext") { @audio = AudioContext() }
  @audio
}

// A browser that refuses leaves the game silent, and is asked again at the next sound.
action resume() {
  restart if running

  context = audio_context() else return
  if context.state != :running {
    await context.resume() catch _ {}
  }
}

fn schedule(context: AudioContext, tone: Tone) {
  start = context.current_time + tone.delay
  voice = OscillatorNode(context, type: if tone.is_harsh { :sawtooth } else { :triangle })
  voice.frequency.set_value_at_time(tone.from, start)
  voice.frequency.exponential_ramp_to_value_at_time(tone.to, start + tone.seconds)
  volume = GainNode(context)
  volume.gain.set_value_at_time(0.12, start)
  volume.gain.exponential_ramp_to_value_at_time(0.001, start + tone.seconds)
  voice.connect(volume)
  volume.connect(context.destination)
  voice.start(start)
  voice.stop(start + tone.seconds)
}
