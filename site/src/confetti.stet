// A shower of prizes, which bursts from the hub when the Luckhursts make the news.
import ./family { Family }

const prizes: List<Text> = ["🍖", "🍰", "🍯", "🍾", "🧸", "🦆", "🥧", "🚲"]

const pieces_per_prize = 6

// Stepping by the golden angle scatters any number of pieces evenly.
const golden_angle = 137.5

// `progress` goes from 0 to 1. The pieces set off one after another through the first half of that.
pub view Confetti(streak: Int, progress: F64) {
  pieces = streak * pieces_per_prize

  for piece in 0..pieces {
    <Piece piece={piece} flight={(2.0 * progress - F64(piece) / F64(pieces)).clamp(0.0, 1.0)}/>
  }
}

view Piece(piece: Int, flight: F64) {
  distance = F64(260 + piece % 7 * 25) * flight * (2.0 - flight)

  <g
    class="piece"
    transform="rotate({F64(piece) * golden_angle}) translate(0 {distance}) rotate({300.0 * flight})"
    opacity={min(1.0, 5.0 * (1.0 - flight))}
  >
    if piece % pieces_per_prize == 0 {
      <text class="prize">{prizes[piece / pieces_per_prize % prizes.size]}</text>
    } else {
      <rect class="family-{Family.all[piece % Family.all.size].name}" width="18" height="10"/>
    }
  </g>
}
