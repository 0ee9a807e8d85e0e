// The clack of the pointer, and a chime for each prize.
import ./options
import ./speaker { Speaker }

pub fn clack() { play(190.0, loudness: 0.08, seconds: 0.04) }

// The chimes climb a major scale, so a longer streak ends higher.
pub fn chime(prize: Int) {
  major_scale = [0, 2, 4, 5, 7, 9, 11]
  semitones = 12 * ((prize - 1) / 7) + major_scale[(prize - 1) % 7]
  play(392.0 * 2.0.pow(F64(semitones) / 12.0), loudness: 0.14, seconds: 0.7)
}

fn play(frequency: F64, loudness: F64, seconds: F64) {
  if options.has_sound { Speaker.play(frequency, loudness, seconds) }
}
