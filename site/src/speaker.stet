// The page's audio. It's a port so that a test can stand in for the browser, and suspend it.
import browser

pub port Speaker {
  is_running() -> Bool
  resume()

  // If the audio isn't running, the note waits until it is.
  play(frequency: F64, loudness: F64, seconds: F64)
}

// A browser allows sound only after a press, so this is made for the first note.
var audio: AudioContext? = none

pub data WebAudio {}

pub WebAudio is Speaker {
  fn is_running(self) -> Bool { is_audio_running() }

  fn resume(self) { resume_audio() }

  fn play(self, frequency: F64, loudness: F64, seconds: F64) {
    play_note(frequency, loudness, seconds)
  }
}

fn is_audio_running() -> Bool { @audio is none or @audio?.state == :running }

// A browser that isn't ready may refuse, or never answer, so each press asks afresh.
action resume_audio() {
  restart if running

  context = @audio else return
  await context.resume() catch _ {}
}

fn play_note(frequency: F64, loudness: F64, seconds: F64) {
  if @audio is none and window.supports("AudioContext") { @audio = AudioContext() }
  context = @audio else return
  now = context.current_time
  tone = OscillatorNode(context, frequency: frequency, type: :triangle)
  volume = GainNode(context)
  volume.gain.set_value_at_time(loudness, now)
  volume.gain.exponential_ramp_to_value_at_time(0.001, now + seconds)
  tone.connect(volume)
  volume.connect(context.destination)
  tone.start(now)
  tone.stop(now + seconds)
}
