// Where the pointer is on a turning wheel.

// Angles are in thousandths of a degree, so that a wheel's position is exact.
pub const full_turn = 360_000

// How far round the wheel the pointer is, measured from the seam.
pub type Angle = Int where 0 <= it < full_turn

pub fn degrees(angle: Angle) -> F64 { F64(angle) / 1000.0 }

// The tickets share the whole circle equally, so there's always one under the pointer.
pub fn ticket_under(angle: Angle, tickets: Int) -> Int {
  require tickets > 0
  claim 0 <= result < tickets
  claim result * full_turn <= angle * tickets < (result + 1) * full_turn

  angle * tickets / full_turn
}

pub fn middle_of(ticket: Int, tickets: Int) -> Angle {
  require 0 <= ticket < tickets

  (2 * ticket + 1) * full_turn / (2 * tickets)
}

// Returns degrees a second, which is also thousandths of a degree each millisecond.
pub fn speed_after(draws: Size, is_slow: Bool) -> Int {
  slow_speed = 27 + 6 * draws
  if is_slow { slow_speed } else { 2 * slow_speed }
}

pub proof fn each_draw_quickens_the_wheel(earlier: Size, later: Size, is_slow: Bool) {
  require earlier < later
  claim 0 < speed_after(earlier, is_slow) < speed_after(later, is_slow)
}

pub proof fn slow_halves_the_speed(draws: Size) {
  claim 2 * speed_after(draws, true) == speed_after(draws, false)
}

pub fn turned(angle: Angle, speed: Int, milliseconds: F64) -> Angle {
  (angle + (F64(speed) * milliseconds).round().to_int_clamped(0, full_turn)) % full_turn
}

expect [0, 89_999, 90_000, 359_999].map(angle => ticket_under(angle, 4)) == [0, 0, 1, 3]
expect middle_of(3, 4) == 315_000
expect turned(350_000, 54, 500.0) == 17_000

test "a wheel turns by its speed times the time" (angle: Angle, speed: u8, milliseconds: u8) {
  expect turned(angle, speed, F64(milliseconds)) == (angle + Int(speed) * milliseconds) % full_turn
}
