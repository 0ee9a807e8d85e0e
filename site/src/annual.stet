// The annual report, which comes with the year's last newsletter.
import fields
import extra/data_table
import widgets/toasts
import ./fair { Fair }
import ./focus
import ./game
import ./report { summary_of, verdict_on, year_of }
import ./season { Season }

data Line { fair: Text, streak: Int, score: Int, par: Int, rosette: Text }
Line is fields.Fields

fn lines_of(season: Season) -> List<Line> {
  var lines = List<Line>()
  for index, raffle in season.raffles() {
    fair = Fair.all[index].title
    rosette = if raffle.is_stopped { "Stopped" } else { raffle.rosette()?.place else "None" }
    lines.push(Line {
      fair,
      streak: raffle.streak(),
      score: raffle.final_score(),
      par: raffle.par,
      rosette,
    })
  }

  lines
}

action copy_results() {
  skip if running

  if await Clipboard.write(summary_of(game.season)) {
    toasts.show("Copied. Everybody gets the same wheels in the same year.", kind: :success)
  } else {
    toasts.show("This browser wouldn't copy it.", kind: :error)
  }
}

pub view AnnualReport() {
  live columns = [
    data_table.column("fair", "Fair", sortable: false),
    data_table.column("streak", "Streak", sortable: false, numeric: true),
    data_table.column("score", "Score", sortable: false, numeric: true),
    data_table.column("par", "Par", sortable: false, numeric: true),
    data_table.column("rosette", "Rosette", sortable: false, numeric: true),
  ]
  live results = data_table.table(lines_of(game.season), line => line.fair, @columns)

  <section aria-label="The annual report">
    <div class="verdict">
      <h3>"The verdict on {year_of(game.season)}"</h3>
      <p>{verdict_on(game.season)}</p>
      <p>
        <b>"The year's total was {game.season.score()}, against a par of {game.season.par()}."</b>
      </p>
      <button
        on.click={
          focus.give_to_button(event)
          copy_results()
        }
      >
        "Copy my results"
      </button>
    </div>
    <data_table.Table table={@results} label="The year's raffles" cards={false}/>
  </section>
}
