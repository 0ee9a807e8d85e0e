// Tests write a wheel as its families' initials, so "LLB" is two Luckhursts and a Bramley.
import ./family { Family }

pub fn wheel_of(initials: Str) -> List<Family> {
  initials.bytes.map(initial => {
    Family.all.first_where(family => family.surname[0] == initial) else panic("no such family")
  })
}

pub fn spelled(tickets: [Family]) -> Text {
  tickets.map(family => family.surname.first_bytes(1)).join("")
}
