// The chalkboard beside the wheel.
import ./crest { Crest }
import ./fair { Fair }
import ./game
import ./questions
import ./raffle { Draw }
import ./wheel

pub view Board() {
  fair = game.season.fair()

  <section class="board" aria-label="Scoreboard">
    <header>
      <h2>{fair.title}</h2>
      <p>
        <YearButton on.click={questions.ask_for_year()}/>
        " · fair {Int(fair) + 1} of {Fair.all.size}"
      </p>
    </header>
    <dl>
      <div class="score"><dt>"Score"</dt><dd>"{game.raffle.score}"</dd></div>
      <div><dt>"Par"</dt><dd>"{game.raffle.par}"</dd></div>
      <div><dt>"Still possible"</dt><dd>"{game.raffle.still_possible}"</dd></div>
      <div><dt>"Turns a minute"</dt><dd>"{(F64(game.speed * 60) / 360.0).to_fixed(1)}"</dd></div>
    </dl>
    <div class="record">
      if not game.raffle.draws.is_empty() {
        <Draws draws={game.raffle.draws} aria-label="Draws"/>
      } else if game.raffle.limit is some(limit) {
        <p>
          "Join up runs, but never leave " <b>"more than {limit}"</b> " "
          <strong>"gold Luckhurst tickets"</strong>
          " in a row, or you'll be stopped. Any family's run scores its length squared."
        </p>
      } else {
        <p>
          "Stop on the " <b>"other families first"</b> ", so that the "
          <strong>"gold Luckhurst tickets"</strong>
          " join up. A run scores its length squared: all {fair.lucky_tickets} at once would make "
          "{wheel.points_for(fair.lucky_tickets)}."
        </p>
      }
    </div>
    <Suspicion/>
  </section>
}

pub view YearButton(...button) {
  <button class="year" title="Restart from any year" aria-haspopup="dialog" ...>
    "{game.season.year}"
  </button>
}

// Each draw is shown as a ticket stub, with what it cost if it was a slip.
pub view Draws(draws: [Draw], ...ol) {
  <ol class="draws" ...>
    for index, draw in draws key index {
      <li class="family-{draw.family.name}">
        <span class="stub">
          <Crest family={draw.family}/>
          <span class="sr-only">"{draw.family.plural} "</span>
          "+{draw.points()}"
        </span>
        if draw.cost > 0 { <small>" cost {draw.cost}"</small> }
      </li>
    }
  </ol>
}

pub view Suspicion() {
  percent = game.season.suspicion()

  <div class="suspicion">
    <span>"Suspicion {percent}%"</span>
    <em>{game.season.mood().title}</em>
    <div class="track"><div style.width="{percent}%"></div></div>
  </div>
}
