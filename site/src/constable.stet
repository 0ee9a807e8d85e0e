// Constable Dunn, who stands at the foot of the wheel with his sign.

pub view Constable(limit: Int) {
  <div class="constable">
    <svg viewBox="-36 -72 72 186" aria-hidden="true">
      <path
        class="boots"
        d="M -2 98 V 112 H -28 Q -28 102 -18 98 Z M 2 98 V 112 H 28 Q 28 102 18 98 Z"
      />
      <path
        class="uniform"
        d="M -19 102 L -22 74 H -30 V 44 Q -30 20 0 20 Q 30 20 30 44 V 74 H 22 L 19 102 Z"
      />
      <path d="M 0 80 V 102"/>
      <circle class="skin" r="24"/>
      <path
        class="uniform"
        d="M -29 -9 L -23 -18 C -26 -76 26 -76 23 -18 L 29 -9 Q 0 -16 -29 -9 Z"
      />
      <circle class="silver" cy="-65" r="4"/>
      <path
        class="silver"
        d="M 0 -47 L 3 -39 L 11 -36 L 3 -33 L 0 -25 L -3 -33 L -11 -36 L -3 -39 Z"
      />
      for x in [-10, 10] {
        <ellipse class="white" cx={x} cy="-2" rx="6" ry="4.5"/>
        <circle class="boots" cx={x - 3} cy="-3" r="1.5"/>
      }
      <path class="whiskers" d="M 0 6 Q -16 4 -18 18 Q -6 17 0 12 Q 6 17 18 18 Q 16 4 0 6 Z"/>
    </svg>
    <p class="sign">"Limit " <b>"{limit}"</b></p>
  </div>
}

// His words cover the big button, which has nothing left to do, and they scroll with it.
pub view Objection(length: Int) {
  <p class="objection" role="alert">"{length} in a row? I'll have to stop you there."</p>
}
