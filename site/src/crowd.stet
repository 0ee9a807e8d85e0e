// The head of each family watches the draw. They're also the key to the wheel's colors.
import ./family { Family }
import ./game
import ./gossip { remark_on }
import ./villager { Villager }

pub view Crowd() {
  live remark = remark_on(game.season)
  live winner = game.award?.family()

  <section class="crowd" aria-label="The crowd">
    <div class="bubble">
      <p role="status">{@remark.words}</p>
      <span class="tail" style.left="{(Int(@remark.speaker) * 100 + 50) / Family.all.size}%"></span>
    </div>
    <ul>
      for family in Family.all {
        <li class.cheering={@winner == family}>
          <div class="figure"><Villager family={family} mood={game.season.mood()}/></div>
          <b>{family.plural}</b>
          <small>" {game.raffle.tickets.count(it => it == family)} left"</small>
        </li>
      }
    </ul>
  </section>
}
