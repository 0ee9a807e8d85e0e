// The meter of the parish's suspicion, on the chalkboard and in the newsletter.
import ./game

pub view Suspicion() {
  percent = game.season.suspicion()

  <div class="suspicion">
    <span>"Suspicion {percent}%"</span>
    <em>{game.season.mood().title}</em>
    <div class="track"><div style.width="{percent}%"></div></div>
  </div>
}
