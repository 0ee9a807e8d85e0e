// The clack of the pointer, and a chime for each prize.
import ./options
import ./speaker { Speaker }

// A browser may suspend the audio at any time, and only lets a press resume it.
pub fn resume() {
  if options.has_sound { Speaker.resume() }
}

pub fn clack() { play(190.0, loudness: 0.08, seconds: 0.04) }

// The chimes climb a major scale, so a longer streak ends higher.
pub fn chime(prize: Int) {
  major_scale = [0, 2, 4, 5, 7, 9, 11]
  semitones = 12 * ((prize - 1) / 7) + major_scale[(prize - 1) % 7]
  play(392.0 * 2.0.pow(F64(semitones) / 12.0), loudness: 0.14, seconds: 0.7, may_wait: prize == 1)
}

// Notes that waited for suspended audio would all sound at once. So the only one that may wait is a
// draw's first chime, whose press asks for the audio back.
fn play(frequency: F64, loudness: F64, seconds: F64, may_wait: Bool = false) {
  if options.has_sound and (may_wait or Speaker.is_running()) {
    Speaker.play(frequency, loudness, seconds)
  }
}
