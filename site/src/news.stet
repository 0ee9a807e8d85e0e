// Which wins make the news. The newsletter, Colonel Pike and the confetti all go by this.
import ./raffle { Draw, Raffle }

// A draw makes the news if it takes at least two thirds of the Luckhursts' tickets.
pub fn makes_news(draw: Draw, raffle: Raffle) -> Bool {
  draw.family == :luckhurst and draw.length * 3 >= raffle.dealt.count(it => it == :luckhurst) * 2
}

pub fn any_draw_makes_news(raffle: Raffle) -> Bool {
  spec held = raffle.dealt.count(it => it == :luckhurst)
  claim result
    == any draw in raffle.draws { draw.family == :luckhurst and 3 * draw.length >= 2 * held }

  raffle.draws.any(draw => makes_news(draw, raffle))
}
