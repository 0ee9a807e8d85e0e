import ./par { best_stop }
import ./season_helpers { next_fair_after, play_badly, season_after }
import ./wheel { run_at }

// This is enough to finish Easter, and usually May.
type Picks = List<u8> where it.size <= 16

test "the Luckhursts' last draw rouses the Colonel just if it took two thirds" (
  year: u16,
  picks: Picks,
) {
  set_time_limit(120s)
  var season = Season(year)
  for pick in picks {
    season.move_on()
    before_draw = copy season.raffle
    season.draw(pick % before_draw.tickets.size)
    won = before_draw.tickets.count(it => it == :luckhurst)
    if won == 0 or season.raffle.tickets.has(:luckhurst) { continue }
    if season.raffle.still_possible < before_draw.still_possible { continue }

    remark = remark_on(season)
    if won >= [5, 6, 8, 10, 12][season.earlier.size] {
      expect remark.speaker == :pike and remark.words.starts_with("{won} in a row? ")
    } else {
      expect remark.speaker == :luckhurst
      expect remark.words == "{won} for us, dear. Hardly worth bringing the wheelbarrow."
    }
  }
}

test "the Colonel's outburst follows the parish's mood" {
  set_time_limit(120s)

  // Five of Easter's seven leave the parish calm, and each clean sweep moves it on.
  (plays, words) = each(
    ("", "5 in a row? Well, it has to be somebody."),
    ("P", "7 in a row? Jolly good luck. Jolly… good… luck."),
    ("PP", "9 in a row? I should like a look underneath that wheel."),
    ("PPP", "12 in a row? Marjorie, fetch my good writing paper."),
    ("PPPP", "15 in a row? Nobody is to leave this field!"),
    ("PPPPP", "18 in a row? Get me the Bishop!"),
  )
  var season = season_after(plays)
  if plays.is_empty() {
    for stop in [0, 5, 0] { season.draw(stop) }
  }

  expect remark_on(season) == Remark { speaker: :pike, words }
}

// The remarks are written out again, so that the lists can't change places.
test "the other families are glad below 15% suspicion, and wary from there on" {
  set_time_limit(120s)
  glad = [
    "And we never win anything!",
    "Ooh, bath salts.",
    "Isn't that the jam we donated?",
    "What a beautifully run raffle.",
    "One can't have too many tea cosies.",
  ]
  wary = [
    "Why do I feel we're being got rid of?",
    "Bath salts. Always the bath salts.",
    "Funny how we always come up early.",
    "Did that old woman just wink?",
    "And yet the ham is still on the table.",
  ]

  // These years pass through every mood, and the first ends at 14%.
  var season = Season(1953)
  is_sweeping = each(false, true)
  for fair in 0..5 {
    season.move_on()
    while not season.raffle.is_over() {
      season.draw(next_stop(season.raffle.tickets, is_sweeping))
      draw = season.raffle.draws.last() else panic("there's just been one")
      if draw.family == :luckhurst { continue }

      turn = (fair + season.raffle.draws.size) % 5
      prizes = if draw.length == 1 { "1 prize" } else { "{draw.length} prizes" }
      remark = if season.suspicion() < 15 { glad[turn] } else { wary[turn] }
      expect remark_on(season)
        == Remark { speaker: draw.family, words: "{prizes} for the {draw.family.plural}. {remark}" }
    }
  }
}

// Takes the Luckhursts at once, or else as soon as they're all in one run.
fn next_stop(tickets: [Family], is_sweeping: Bool) -> Int {
  ours = tickets.find(:luckhurst) else return 0
  is_joined = run_at(tickets, ours).length == tickets.count(it => it == :luckhurst)
  if is_sweeping and not is_joined { best_stop(tickets, none) } else { ours }
}

test "Granny scolds an early win, unless it cost nothing" {
  var season = Season(1977)
  season.draw(season.raffle.tickets.find(:luckhurst) else 0)
  expect remark_on(season)
    == Remark { speaker: :luckhurst, words: "Not us, dear. Not yet. Clear the others first." }

  // Such a win is rare, but this May has one.
  play_badly(edit season)
  season.move_on()
  for stop in [14, 9, 7] { season.draw(stop) }
  expect remark_on(season)
    == Remark { speaker: :luckhurst, words: "A small win, to throw them off the scent. Clever." }
}

test "Granny has a briefing for each watched fair" {
  set_time_limit(120s)
  (plays, words) = each(
    ("", "Little and often, dear. Take some of ours before they join up past his sign."),
    ("P", "The neighbours keep our tickets apart. I always knew they were for something."),
    ("xb", "Count right round the wheel before you close a gap. He does, and his lips move."),
    ("bbb", "There's no limit on the other families, dear. It's called being respectable."),
    ("xxxx", "Right up to the limit and not one more, as your grandfather said of the sherry."),
  )
  expect remark_on(next_fair_after(plays, is_watched: true))
    == Remark { speaker: :luckhurst, words }
}

fn watched_remark(year: Int, stops: [Int]) -> Remark {
  var season = Season(year, is_watched: true)
  for stop in stops { season.draw(stop) }
  remark_on(season)
}

test "Granny crows over each win that gets past him, and disowns the draw that doesn't" {
  expect [
    watched_remark(1953, [3, 1]),
    watched_remark(1953, [10]),
    watched_remark(1953, [3, 1, 3]),
    watched_remark(1953, [1]),
    watched_remark(1953, [0]),
  ]
    == [
      "4 exactly. Good afternoon, Constable!",
      "3 for us, and not a thing he can write down.",
      "That's the last of ours, and right under his nose. Bring the van round.",
      "We got that past him, dear. But there was more to be had, and all of it legal.",
      "I have never seen this wheel before in my life, officer.",
    ].map(words => Remark { speaker: :luckhurst, words })
}

test "the other families have their own remarks with the Constable watching" {
  var season = season_after("P", is_watched: true), said = List<Text>()
  season.move_on()
  for stop in [1, 4, 7, 0, 0, 0, 0, 0] {
    season.draw(stop)
    remark = remark_on(season)
    if remark.speaker != :luckhurst { said.push("{remark.speaker.surname}: {remark.words}") }
  }

  expect said == [
    "Tolley: 3 prizes for the Tolleys. It must be honest. There's a policeman.",
    "Bramley: 1 prize for the Bramleys. Bath salts. Shall we need them as evidence?",
    "Finch: 2 prizes for the Finches. I've never been used as a partition before.",
    "Pike: 2 prizes for the Pikes. Why is that old woman counting on her fingers?",
    "Tolley: 1 prize for the Tolleys. Has the Constable always had a ham under his cape?",
  ]
}
