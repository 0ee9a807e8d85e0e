import widgets/toasts
import ./board { Board }
import ./controls { Toolbar }
import ./crowd { Crowd }
import ./game
import ./newsletter { Newsletter }
import ./scenery { Scenery }
import ./stage { Stage }

view Page() {
  <div class="page light" on.keydown={controls.hear_key(event)}>
    <Scenery fair={game.season.fair()}/>
    <header class="top"><h1>"The " <em>"Suspiciously"</em> " Lucky Family"</h1><Toolbar/></header>
    if game.is_news_out {
      <Newsletter/>
    } else {
      <main class="fairground"><Stage/><Board/><Crowd/></main>
    }
    <toasts.ToastList/>
  </div>
}
