// How tickets are laid out round the wheel. Angles here are in degrees.
import math { tau }
import ./family { Family }

// `lift` goes from 0 to 1 as a winning ticket comes off the wheel.
pub data Sector { family: Family, middle: F64, width: F64, lift: F64 = 0.0 }

// Gives each ticket a share of the circle in proportion to its weight.
pub fn lay_out(tickets: [Family], weights: [F64]) -> List<Sector> {
  total = weights.sum()
  var sectors = List<Sector>(), start = 0.0
  for index, family in tickets {
    width = 360.0 * weights[index] / total
    sectors.push(Sector { family, middle: start + width / 2.0, width })
    start += width
  }

  sectors
}

// The point at this distance from the center, and this many degrees clockwise from the top.
pub fn point(radius: F64, degrees: F64) -> Text {
  radians = degrees * tau / 360.0
  "{(radius * radians.sin()).to_fixed(2)} {(-radius * radians.cos()).to_fixed(2)}"
}

// An arc from `from` to `-from`, over the top. It's in halves, since one arc can't be a full
// circle.
fn arc(radius: F64, from: F64) -> Text {
  curve = "A {radius} {radius} 0 0 {if from < 0.0 { 1 } else { 0 }}"
  "{point(radius, from)} {curve} {point(radius, 0.0)} {curve} {point(radius, -from)}"
}

pub fn arc_path(radius: F64, width: F64) -> Text { "M {arc(radius, -width / 2.0)}" }

pub fn band_path(inner: F64, outer: F64, width: F64) -> Text {
  "M {arc(outer, -width / 2.0)} L {arc(inner, width / 2.0)} Z"
}

test "a lighter ticket gets a narrower sector" {
  sectors = lay_out([:pike, :finch, :pike], [1.0, 0.5, 1.0])
  expect sectors.map(it => (it.middle, it.width)) == [(72.0, 144.0), (180.0, 72.0), (288.0, 144.0)]
}
