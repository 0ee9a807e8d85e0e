// The year, on the chalkboard and in the newsletter's dateline. It opens the year's dialog.
import ./game
import ./questions

pub view YearButton() {
  <button
    class="year"
    title="Restart from any year"
    aria-haspopup="dialog"
    on.click={questions.ask_for_year()}
  >
    "{game.season.year}"
  </button>
}
