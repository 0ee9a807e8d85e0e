// The raffle wheel, drawn round the origin with its pointer at the top.
import ./confetti { Confetti }
import ./crest { Crest }
import ./family { Family }
import ./game
import ./news { makes_news }
import ./options
import ./par { best_stop }
import ./sectors { Sector, arc_path, band_path, point }
import ./spin { degrees }
import ./wheel { points_for, run_at }

const inner_radius = 86.0
const stub_radius = 190.0
const outer_radius = 236.0
const bulbs = 24

pub view Wheel() {
  <svg class="wheel" viewBox="-280 -298 560 620" role="img" aria-label="The raffle wheel">
    <path class="stand" d="M -30 0 L -150 316 H -112 L 0 40 L 112 316 H 150 L 30 0 Z"/>
    <circle class="rim" r="266"/>
    <circle class="backing" r="241"/>
    <g class="face" transform="rotate({degrees(game.angle)})">
      for bulb in 0..bulbs {
        <circle
          class="bulb"
          r="5.5"
          transform="translate({point(253.5, F64(bulb * 360 / bulbs))})"
        />
      }
      for index, sector in game.layout key index {
        is_marked = game.marked_run?.covers(index, game.layout.size) else false
        <Ticket sector={sector} is_marked={is_marked}/>
      }
      if options.shows_tips and game.award is none and not game.raffle.is_over() {
        <Tip tickets={game.raffle.tickets} limit={game.raffle.limit}/>
      }
    </g>
    if game.award is some(award)
        and game.raffle.draws.last() is some(draw)
        and makes_news(draw, game.raffle) {
      <Confetti streak={game.raffle.streak()} progress={award.progress()}/>
    }
    <Hub/>
    <g class="pointer" class.struck={game.award is not none}>
      <path d="M 0 -222 L -17 -270 A 18 18 0 1 1 17 -270 Z"/>
      <circle cy="-276" r="6"/>
    </g>
  </svg>
}

// The hub says what the run under the pointer is worth, and counts up its prizes when it wins.
view Hub() {
  <circle class="hub" r="80"/>
  if game.award is some(award) {
    <Worth family={award.family()} length={award.counted()} is_won={true}/>
  } else if game.marked_run is some(run) {
    <g class="worth">
      <text y="10" class="points">"{run.length}"</text>
      <text y="37">"in a row"</text>
    </g>
  } else if not game.raffle.is_over() {
    tickets = game.raffle.tickets
    pointer = game.pointer()
    <Worth family={tickets[pointer]} length={run_at(tickets, pointer).length} is_won={false}/>
  }
}

view Worth(family: Family, length: Int, is_won: Bool) {
  <g class="worth family-{family.name}" class.won={is_won}>
    <circle r="74"/>
    <text y="-28">{family.plural}</text>
    <text y="20" class="points">"{if is_won { "+" } else { "" }}{points_for(length)}"</text>
    <text y="47">"{length} × {length}"</text>
  </g>
}

// The tickets go anticlockwise, so that they reach the pointer in order as the wheel turns
// clockwise.
view Ticket(sector: Sector, is_marked: Bool) {
  <g
    class="ticket family-{sector.family.name}"
    class.marked={is_marked}
    transform="rotate({-sector.middle})"
    opacity={1.0 - sector.lift}
    style.scale="{1.0 + 0.3 * sector.lift}"
  >
    <path class="paper" d={band_path(inner_radius, outer_radius, sector.width)}/>
    if is_marked {
      <path class="cordon" d={band_path(outer_radius, 264.0, sector.width)}/>
    }
    <path class="perforation" d={arc_path(stub_radius, sector.width)}/>
    <svg x="-14" y="-227" width="28" height="28" viewBox="0 0 24 24" class="crest">
      <Crest family={sector.family} width="24" height="24"/>
    </svg>
    <text transform="translate(0 -182) rotate(90)">{sector.family.surname}</text>
  </g>
}

// Granny's tip is a star on the rim, over a run that's best to draw next.
view Tip(tickets: List<Family>, limit: Size?) {
  live run = run_at(tickets, best_stop(tickets, limit))

  ticket_width = 360.0 / F64(tickets.size)
  width = F64(@run.length) * ticket_width

  <g class="tip" transform="rotate({-(F64(@run.start) * ticket_width + width / 2.0)})">
    <path d={band_path(outer_radius, 264.0, width)}/>
    <path
      transform="translate(0 -258)"
      d="M 0 -26 L 7 -9 L 25 -8 L 11 4 L 15 21 L 0 12 L -15 21 L -11 4 L -25 -8 L -7 -9 Z"
    />
  </g>
}
