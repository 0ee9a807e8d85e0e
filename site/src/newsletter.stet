// The parish newsletter, which takes the wheel's place once a raffle is over.
import browser
import ./annual { AnnualReport }
import ./draws { Draws }
import ./ending
import ./family { Family }
import ./game
import ./questions
import ./raffle { Raffle, Rosette }
import ./report { account_of, audit_of, story_of }
import ./suspicion { Suspicion }
import ./villager { Villager }
import ./year_button { YearButton }

pub view Newsletter() {
  live story = story_of(game.season)

  // The page takes the focus, and not a button, so that one Space too many doesn't skip the news.
  <main
    id="newsletter"
    tabindex="-1"
    autofocus
    aria-label="The parish newsletter"
    on.mount={drop_stray_clicks(element)}
  >
    <header>
      <p class="masthead">"The Parish Pump"</p>
      <p class="dateline">
        "Much Fiddling · {game.season.fair().month} "
        <YearButton/>
        " · Twopence"
      </p>
    </header>
    <h2>{@story.headline}</h2>
    <article>
      <Photograph/>
      <p class="account">"{account_of(game.season)} {@story.comment}"</p>
      <h3>"To the Editor"</h3>
      <p class="letter"><i>"“{@story.letter}”"</i> <b>{@story.signed}</b></p>
      <h3>"The mood of the parish"</h3>
      <Suspicion/>
    </article>
    <Audit raffle={game.raffle}/>
    if game.season.next_fair() is none { <AnnualReport/> }
    // The buttons stay in view, except where they would tempt someone to skip the verdict.
    <footer class.pinned={game.season.next_fair() is not none}>
      <button on.click={questions.restart_fair()}>"Try this wheel again"</button>
      <button class="primary" on.click={questions.move_on()}>
        if game.season.next_fair() is some(fair) {
          "On to the {fair.title}"
        } else {
          "Begin {game.season.next_year()}"
        }
      </button>
    </footer>
  </main>
}

// This hears a click on its way down, and so before any of the newsletter's buttons can.
fn drop_stray_clicks(newsletter: browser.HTMLElement) {
  newsletter.on_click(
    click => if ending.is_stray(click.detail) { click.stop_propagation() },
    capture: true,
  )
}

view Photograph() {
  <div class="photograph">
    for family in Family.all { <Villager family={family} mood={game.season.mood()}/> }
  </div>
}

view Audit(raffle: Raffle) {
  <aside>
    <h3>"The Treasurer's figures"</h3>
    <div class="result">
      <p><b>"{raffle.final_score()}"</b> " against a par of {raffle.par}"</p>
      if raffle.rosette() is some(rosette) { <Ribbon rosette={rosette}/> }
    </div>
    <p class="audit">{audit_of(raffle)}</p>
    <Draws draws={raffle.draws} aria-label="Your draws"/>
    if raffle.final_score() < raffle.par {
      <p>"One way to make par:"</p>
      <Draws draws={raffle.played_perfectly().draws} aria-label="Draws that make par"/>
    }
  </aside>
}

view Ribbon(rosette: Rosette) {
  <svg
    class="rosette rosette-{rosette.name}"
    viewBox="-40 -40 80 104"
    role="img"
    aria-label={rosette.title}
  >
    <path d="M -18 10 L -30 56 L -17 50 L -8 61 L 0 24 L 8 61 L 17 50 L 30 56 L 18 10 Z"/>
    for petal in 0..12 { <circle cy="-27" r="10" transform="rotate({petal * 30})"/> }
    <circle class="center" r="24"/>
    <text y="7">{rosette.place}</text>
  </svg>
}
