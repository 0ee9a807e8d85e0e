// A portrait of the head of a family. As suspicion mounts, the rivals' eyes narrow and their smiles
// turn down, while Granny Luckhurst only beams more widely.
import ./crest { Crest }
import ./family { Family }
import ./season { Mood }

pub view Villager(family: Family, mood: Mood) {
  <svg class="villager family-{family.name}" viewBox="-50 -62 100 132" aria-hidden="true">
    <path class="cloth" d="M -38 68 Q -40 24 0 24 Q 40 24 38 68 Z"/>
    <svg x="-12" y="38" width="24" height="24" class="crest">
      <Crest family={family} width="24" height="24"/>
    </svg>
    <circle class="skin" r="28"/>
    <circle class="cheek" cx="-18" cy="10" r="5"/>
    <circle class="cheek" cx="18" cy="10" r="5"/>
    if family == :luckhurst {
      <InnocentFace glee={Int(mood)}/>
    } else {
      <WaryFace doubt={Int(mood)}/>
    }
    <Trimmings family={family}/>
  </svg>
}

view InnocentFace(glee: Int) {
  for x in [-11, 11] {
    <circle class="white" cx={x} cy="-1" r="9"/>
    <path d="M {x - 4} 1 q 4 -6 8 0"/>
  }
  <path class="white" d="M {-7 - glee} 13 Q 0 {24 + 2 * glee} {7 + glee} 13 Z"/>
}

view WaryFace(doubt: Int) {
  for side in [-1, 1] {
    <ellipse class="white" cx={11 * side} rx="7" ry={7.0 - 0.8 * F64(doubt)}/>
    <circle class="pupil" cx={11 * side - min(doubt * 2, 3)} r="2.8"/>
    <path d="M {5 * side} {-13.0 + 1.6 * F64(doubt)} L {18 * side} -11"/>
  }
  <path d="M -8 {16.0 + 0.8 * F64(doubt)} q 8 {8 - 4 * doubt} 16 0"/>
}

view Trimmings(family: Family) {
  match family {
    :luckhurst => {
      <circle class="hair" cy="-38" r="13"/>
      <path class="hair" d="M -29 0 A 29 32 0 0 1 29 0 Q 22 -16 0 -21 Q -22 -16 -29 0 Z"/>
      <path d="M -22 -48 L -11 -43 M 12 -36 L 24 -32"/>
    }
    :bramley => {
      <path class="cloth" d="M 0 -33 L -20 -50 L -22 -32 Z M 0 -33 L 20 -50 L 22 -32 Z"/>
      <path class="cloth" d="M -29 2 C -36 -46 36 -46 29 2 C 24 -26 -24 -26 -29 2 Z"/>
    }
    :pike => {
      <path class="cloth" d="M -23 -22 C -26 -58 26 -58 23 -22 Z"/>
      <rect class="cloth" x="-33" y="-24" width="66" height="6" rx="3"/>
      <path class="hair" d="M 0 8 Q -12 4 -25 15 Q -10 18 0 12 Q 10 18 25 15 Q 12 4 0 8 Z"/>
    }
    :finch => {
      <path class="white" d="M 12 -32 Q 14 -58 40 -58 Q 36 -36 12 -32 Z"/>
      <path class="cloth" d="M -21 -26 Q -20 -46 0 -45 Q 20 -46 21 -26 Z"/>
      <ellipse class="cloth" cy="-24" rx="43" ry="6"/>
    }
    :tolley => {
      <circle class="white" cy="-50" r="8"/>
      <path class="cloth" d="M -26 -24 C -24 -52 24 -52 26 -24 Z"/>
      <rect class="cloth" x="-28" y="-27" width="56" height="10" rx="4"/>
    }
  }
}
