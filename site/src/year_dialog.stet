// The dialog that asks for a year to restart from.
import browser
import widgets/dialog
import ./game
import ./questions
import ./year { first_year, last_year, parse_year }

pub view YearDialog() {
  var typed = "{game.season.year}"
  var is_refused = false

  fn submit() {
    if parse_year(@typed) is some(chosen) {
      questions.restart_from(chosen)
    } else {
      @is_refused = true
      Window.focus("year")
    }
  }

  <dialog.Dialog
    class="year-dialog"
    aria-labelledby="year-question"
    on.close={questions.close_year_dialog()}
  >
    <form on.submit={submit()}>
      <h2 id="year-question">"Restart from which year?"</h2>
      <label>
        "Year"
        <input
          id="year"
          inputmode="numeric"
          autocomplete="off"
          autofocus
          aria-invalid={@is_refused}
          aria-describedby={if @is_refused { some("year-refusal") } else { none }}
          value={edit @typed}
          on.mount={element.select()}
          on.keydown={ignore_held_opener(event)}
        />
      </label>
      if @is_refused {
        <p id="year-refusal" role="alert">
          "The parish records run from {first_year} to {last_year}."
        </p>
      }
      <footer>
        <button class="primary">"Restart at Easter"</button>
        <button type="button" on.click={questions.close_year_dialog()}>"Cancel"</button>
      </footer>
    </form>
  </dialog.Dialog>
}

// The key that opened the dialog may still be down, and mustn't type over the year or choose it.
fn ignore_held_opener(event: KeyEvent) {
  if event.repeat and event.key is "y" | "Y" | "Enter" { event.prevent_default() }
}
