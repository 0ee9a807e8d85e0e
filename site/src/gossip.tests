// This is enough to finish Easter, and usually May.
type Picks = List<u8> where it.size <= 16

test "the Luckhursts' last draw rouses the Colonel just if it took two thirds" (
  year: u16,
  picks: Picks,
) {
  set_time_limit(120s)
  var season = Season(year)
  for pick in picks {
    season.move_on()
    before_draw = copy season.raffle
    season.draw(pick % before_draw.tickets.size)
    won = before_draw.tickets.count(it => it == :luckhurst)
    if won == 0 or season.raffle.tickets.has(:luckhurst) { continue }
    if season.raffle.still_possible < before_draw.still_possible { continue }

    remark = remark_on(season)
    if won >= [5, 6, 8, 10, 12][season.earlier.size] {
      expect remark.speaker == :pike and remark.words.starts_with("{won} in a row? ")
    } else {
      expect remark.speaker == :luckhurst
      expect remark.words == "{won} for us, dear. Hardly worth bringing the wheelbarrow."
    }
  }
}
