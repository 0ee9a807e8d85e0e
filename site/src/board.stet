// The chalkboard beside the wheel.
import ./draws { Draws }
import ./fair { Fair }
import ./game
import ./suspicion { Suspicion }
import ./wheel
import ./year_button { YearButton }

pub view Board() {
  fair = game.season.fair()

  <section class="board" aria-label="Scoreboard">
    <header>
      <h2>{fair.title}</h2>
      <p>
        <YearButton/>
        " · fair {Int(fair) + 1} of {Fair.all.size}"
      </p>
    </header>
    <dl>
      <div class="score"><dt>"Score"</dt><dd>"{game.raffle.score}"</dd></div>
      <div><dt>"Par"</dt><dd>"{game.raffle.par}"</dd></div>
      <div><dt>"Still possible"</dt><dd>"{game.raffle.still_possible}"</dd></div>
      <div><dt>"Turns a minute"</dt><dd>"{(F64(game.speed * 60) / 360.0).to_fixed(1)}"</dd></div>
    </dl>
    <div class="record">
      if not game.raffle.draws.is_empty() {
        <Draws draws={game.raffle.draws} aria-label="Draws"/>
      } else if game.raffle.limit is some(limit) {
        <p>
          "Join up runs, but never leave " <b>"more than {limit}"</b> " "
          <strong>"gold Luckhurst tickets"</strong>
          " in a row, or you'll be stopped. Any family's run scores its length squared."
        </p>
      } else {
        <p>
          "Stop on the " <b>"other families first"</b> ", so that the "
          <strong>"gold Luckhurst tickets"</strong>
          " join up. A run scores its length squared: all {fair.lucky_tickets} at once would make "
          "{wheel.points_for(fair.lucky_tickets)}."
        </p>
      }
    </div>
    <Suspicion/>
  </section>
}
