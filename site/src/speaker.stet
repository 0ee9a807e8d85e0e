// The page's audio. It's a port so that a test can stand in for the browser, and suspend it.
import browser

pub port Speaker {
  play(frequency: F64, loudness: F64, seconds: F64)
}

// A browser allows sound only after a press, so this is made for the first note.
var audio: AudioContext? = none

pub data WebAudio {}

pub WebAudio is Speaker {
  fn play(self, frequency: F64, loudness: F64, seconds: F64) {
    play_note(frequency, loudness, seconds)
  }
}

fn play_note(frequency: F64, loudness: F64, seconds: F64) {
  if @audio is none and window.supports("AudioContext") { @audio = AudioContext() }
  context = @audio else return
  now = context.current_time
  tone = OscillatorNode(context, frequency: frequency, type: :triangle)
  volume = GainNode(context)
  volume.gain.set_value_at_time(loudness, now)
  volume.gain.exponential_ramp_to_value_at_time(0.001, now + seconds)
  tone.connect(volume)
  volume.connect(context.destination)
  tone.start(now)
  tone.stop(now + seconds)
}
