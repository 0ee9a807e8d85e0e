// The village green behind the game. Its colors follow the time of year.
import ./fair { Fair }
import ./family { Family }

const flags = 60
const flags_per_swag = 10

pub view Scenery(fair: Fair) {
  <div class="scenery at-{fair.name}" aria-hidden="true">
    <svg class="village" viewBox="0 0 1600 500" preserveAspectRatio="xMidYMax slice">
      <path class="far" d="M 0 250 Q 200 170 520 240 T 1100 230 T 1600 200 V 500 H 0 Z"/>
      <Church/>
      for x in [70, 330, 860, 930, 1500, 1570] { <Tree x={x}/> }
      <path class="near" d="M 0 340 Q 400 290 800 330 T 1600 320 V 500 H 0 Z"/>
    </svg>
    <Bunting/>
  </div>
}

view Church() {
  <g transform="translate(95 262)">
    <path class="stone" d="M 0 0 V -140 H 46 V -56 H 150 V 0 Z"/>
    <path class="slate" d="M -5 -140 L 23 -235 L 51 -140 Z M 46 -90 H 138 L 156 -54 H 46 Z"/>
    <path
      class="slate"
      d="M 13 0 v -28 a 10 10 0 0 1 20 0 v 28 Z M 70 -16 v -18 a 7 7 0 0 1 14 0 v 18 Z"
    />
    <circle class="slate" cx="23" cy="-108" r="10"/>
  </g>
}

view Tree(x: Int) {
  <g transform="translate({x} {290 + x % 40})">
    <path class="trunk" d="M -5 0 V -50 H 5 V 0 Z"/>
    <g class="leaves">
      <circle cy="-82" r="30"/>
      <circle cx="-22" cy="-56" r="24"/>
      <circle cx="22" cy="-58" r="25"/>
    </g>
  </g>
}

// How far down the string hangs at the start of this flag.
fn sag(flag: Int) -> F64 {
  place = flag % flags_per_swag
  F64(place * (flags_per_swag - place)) * 0.45
}

view Bunting() {
  <svg class="bunting" viewBox="0 0 {flags * 32} 40" preserveAspectRatio="xMidYMin slice">
    for flag in 0..flags {
      <path
        class="family-{Family.all[flag % Family.all.size].name}"
        transform="translate({flag * 32} 0)"
        d="M 0 {sag(flag)} L 32 {sag(flag + 1)} L 16 {sag(flag) + 24.0} Z"
      />
    }
  </svg>
}
