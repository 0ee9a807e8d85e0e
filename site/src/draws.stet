// A raffle's draws, on the chalkboard and in the newsletter.
import ./crest { Crest }
import ./raffle { Draw }

// Each draw is shown as a ticket stub, with what it cost if it was a slip.
pub view Draws(draws: [Draw], ...ol) {
  <ol class="draws" ...>
    for index, draw in draws key index {
      <li class="family-{draw.family.name}">
        <span class="stub">
          <Crest family={draw.family}/>
          <span class="sr-only">"{draw.family.plural} "</span>
          "+{draw.points()}"
        </span>
        if draw.cost > 0 { <small>" cost {draw.cost}"</small> }
      </li>
    }
  </ol>
}
