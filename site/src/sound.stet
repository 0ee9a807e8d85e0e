// The clack of the pointer, and a chime for each prize.
import browser
import ./options

// A browser allows sound only after a press, so this is made for the first note.
var audio: AudioContext? = none

pub fn clack() { play(190.0, loudness: 0.08, seconds: 0.04) }

// The chimes climb a major scale, so a longer streak ends higher.
pub fn chime(prize: Int) {
  major_scale = [0, 2, 4, 5, 7, 9, 11]
  semitones = 12 * ((prize - 1) / 7) + major_scale[(prize - 1) % 7]
  play(392.0 * 2.0.pow(F64(semitones) / 12.0), loudness: 0.14, seconds: 0.7)
}

fn play(frequency: F64, loudness: F64, seconds: F64) {
  if not options.has_sound { return }
  if @audio is none and window.supports("AudioContext") { @audio = AudioContext() }
  context = @audio else return
  now = context.current_time
  tone = OscillatorNode(context, frequency: frequency, type: :triangle)
  volume = GainNode(context)
  volume.gain.set_value_at_time(loudness, now)
  volume.gain.exponential_ramp_to_value_at_time(0.001, now + seconds)
  tone.connect(volume)
  volume.connect(context.destination)
  tone.start(now)
  tone.stop(now + seconds)
}
