// The moment after a draw. The winning tickets are counted off one by one, and then the gap closes.
// The draw has already been made, so this only decides what's shown.
import ./family { Family }
import ./sectors { Sector, lay_out }
import ./spin { Angle, full_turn, ticket_under }
import ./wheel { Run, run_at }

// These are in milliseconds.
const time_per_ticket = 80.0
const lift_time = 450.0
const closing_time = 450.0
const finale_time = 1500.0

// `tickets` is the wheel as it was before the draw.
pub type Award { tickets: List<Family>, stopped_at: Angle, run: Run, elapsed: F64 = 0.0 }

pub fn Award.new(take tickets: List<Family>, stopped_at: Angle) -> Award {
  run = run_at(tickets, ticket_under(stopped_at, tickets.size))
  Award { tickets, stopped_at, run }
}

pub fn Award.advance(edit self, milliseconds: F64) { @elapsed += milliseconds }

pub fn Award.family(self) -> Family { @tickets[@run.start] }

// How many of the winning tickets have been counted so far.
pub fn Award.counted(self) -> Int {
  (1.0 + @elapsed / time_per_ticket).to_int_clamped(1, @run.length)
}

// This reaches 1 as the award ends.
pub fn Award.progress(self) -> F64 {
  @elapsed / (@counting_time() + if @empties_wheel() { finale_time } else { closing_time })
}

pub fn Award.is_done(self) -> Bool { @progress() >= 1.0 }

fn Award.empties_wheel(self) -> Bool { @run.length == @tickets.size }

fn Award.counting_time(self) -> F64 { F64(@run.length - 1) * time_per_ticket + lift_time }

// The winning tickets' places shrink to nothing, and the others widen to fill the circle.
fn Award.weights(self) -> List<F64> {
  closed = if @empties_wheel() { 0.0 } else { eased((@elapsed - @counting_time()) / closing_time) }
  List.filled_by(@tickets.size, i => if @run.covers(i, @tickets.size) { 1.0 - closed } else { 1.0 })
}

pub fn Award.layout(self) -> List<Sector> {
  var layout = lay_out(@tickets, @weights())
  for place in 0..@run.length {
    lift = eased((@elapsed - F64(place) * time_per_ticket) / lift_time)
    layout[(@run.start + place) % layout.size].lift = lift
  }

  layout
}

// The pointer keeps its place in the shrinking gap, so the gap closes toward it from both sides.
pub fn Award.angle(self) -> Angle {
  weights = @weights()
  pointer = ticket_under(@stopped_at, @tickets.size)
  into_ticket = F64(@stopped_at * @tickets.size - pointer * full_turn) / F64(full_turn)
  share = (weights[..pointer].sum() + into_ticket * weights[pointer]) / weights.sum()
  (share * F64(full_turn)).round().to_int_clamped(0, full_turn) % full_turn
}

// Goes smoothly from 0 to 1 as `progress` does, and is level outside that range.
fn eased(progress: F64) -> F64 {
  part = progress.clamp(0.0, 1.0)
  part * part * (3.0 - 2.0 * part)
}
