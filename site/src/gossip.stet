// What the crowd says about the latest draw.
import ./fair { Fair }
import ./family { Family }
import ./news { makes_news }
import ./raffle { Draw }
import ./season { Mood, Season }

pub data Remark { speaker: Family, words: Text }

pub fn remark_on(season: Season) -> Remark {
  // The Colonel never remarks on a draw that took under two thirds of the Luckhursts' tickets.
  spec held = season.raffle.dealt.count(it => it == :luckhurst)
  claim if season.raffle.draws.last() is some(last) {
    if last.family == :luckhurst and result.speaker == :pike { 3 * last.length >= 2 * held }
  }

  if season.is_watched { watched_remark_on(season) } else { ordinary_remark_on(season) }
}

fn ordinary_remark_on(season: Season) -> Remark {
  (draws, mood) = (season.raffle.draws, season.mood())
  draw = draws.last() else return Remark { speaker: :luckhurst, words: briefing(mood) }
  if draw.family != :luckhurst { return thanks(draw, season) }

  if draw.cost > 0 {
    return Remark { speaker: :luckhurst, words: "Not us, dear. Not yet. Clear the others first." }
  }

  if season.raffle.tickets.has(:luckhurst) {
    return Remark {
      speaker: :luckhurst,
      words: "A small win, to throw them off the scent. Clever.",
    }
  }

  if not makes_news(draw, season.raffle) {
    return Remark {
      speaker: :luckhurst,
      words: "{draw.length} for us, dear. Hardly worth bringing the wheelbarrow.",
    }
  }

  Remark { speaker: :pike, words: "{draw.length} in a row? {outburst(mood)}" }
}

table briefing(mood: Mood) -> Str {
  :calm                          => "Ours are the gold ones, dear. Save them for last, and act natural."
  :curious                       => "If one family is on both sides of another, take the middle first."
  :watchful                      => "Smile and wave, dear. The Colonel has brought his binoculars."
  :indignant                     => "Let them write their letters. My nephew is the postman."
  :investigating or :scandalized => "If anybody asks, we have never met. I've hired a van."
}

table outburst(mood: Mood) -> Str {
  :calm          => "Well, it has to be somebody."
  :curious       => "Jolly good luck. Jolly… good… luck."
  :watchful      => "I should like a look underneath that wheel."
  :indignant     => "Marjorie, fetch my good writing paper."
  :investigating => "Nobody is to leave this field!"
  :scandalized   => "Get me the Bishop!"
}

const glad_remarks: List<Text> = [
  "And we never win anything!",
  "Ooh, bath salts.",
  "Isn't that the jam we donated?",
  "What a beautifully run raffle.",
  "One can't have too many tea cosies.",
]

const wary_remarks: List<Text> = [
  "Why do I feel we're being got rid of?",
  "Bath salts. Always the bath salts.",
  "Funny how we always come up early.",
  "Did that old woman just wink?",
  "And yet the ham is still on the table.",
]

const watched_remarks: List<Text> = [
  "It must be honest. There's a policeman.",
  "Bath salts. Shall we need them as evidence?",
  "I've never been used as a partition before.",
  "Why is that old woman counting on her fingers?",
  "Has the Constable always had a ham under his cape?",
]

fn thanks(draw: Draw, season: Season) -> Remark {
  remarks = if season.is_watched {
    watched_remarks
  } else if season.mood() is :calm | :curious {
    glad_remarks
  } else {
    wary_remarks
  }

  turn = season.raffle.draws.size + season.earlier.size
  prizes = "{draw.length.with_noun("prize", "prizes")} for the {draw.family.plural}."
  Remark { speaker: draw.family, words: "{prizes} {remarks[turn % remarks.size]}" }
}

fn watched_remark_on(season: Season) -> Remark {
  raffle = season.raffle
  draw = raffle.draws.last()
    else return Remark { speaker: :luckhurst, words: watched_briefing(season.fair()) }

  if draw.family != :luckhurst and not raffle.is_stopped { return thanks(draw, season) }
  words = if raffle.is_stopped {
    "I have never seen this wheel before in my life, officer."
  } else if draw.cost > 0 {
    "We got that past him, dear. But there was more to be had, and all of it legal."
  } else if not raffle.tickets.has(:luckhurst) {
    "That's the last of ours, and right under his nose. Bring the van round."
  } else if raffle.limit == draw.length {
    "{draw.length} exactly. Good afternoon, Constable!"
  } else {
    "{draw.length} for us, and not a thing he can write down."
  }

  Remark { speaker: :luckhurst, words }
}

table watched_briefing(fair: Fair) -> Str {
  :easter    => "Little and often, dear. Take some of ours before they join up past his sign."
  :may       => "The neighbours keep our tickets apart. I always knew they were for something."
  :midsummer => "Count right round the wheel before you close a gap. He does, and his lips move."
  :harvest   => "There's no limit on the other families, dear. It's called being respectable."
  :christmas => "Right up to the limit and not one more, as your grandfather said of the sherry."
}
