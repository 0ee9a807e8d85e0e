import ./season_helpers { play_badly, play_to_par, season_after }

fn headlines(plays_well: [Bool]) -> List<Text> {
  var season = Season(1953), printed = List<Text>()
  for is_good in plays_well {
    if is_good { play_to_par(edit season) } else { play_badly(edit season) }
    printed.push(story_of(season).headline)
    season.move_on()
  }

  printed
}

test "the headlines count the streaks, and not the fairs" {
  expect headlines([false, true, false, true, true]) == [
    "Raffle Passes Without Incident", "Local Family Has Lovely Afternoon", "Wasp Enters Tea Tent",
    "Luckhursts Fortunate Again", "Third “Coincidence” Noted",
  ]
}

test "there's a story and a prize for the luckiest possible year" {
  expect headlines([true; 5])[4] == "They Have Done It Again"
  expect Fair.all.all(fair => fair.lucky_tickets <= prizes.size)
}

test "the account names one prize for each ticket in the streak" {
  var season = Season(1953)
  play_badly(edit season)
  expect account_of(season)
    == "The Easter Tombola gave away 14 prizes in 6 draws. The Luckhursts took 3 at one go, namely a jar of chutney, a sponge cake and a bottle of sherry."

  // Runs of 2, 2 and 3 make 17, where par has 49.
  expect audit_of(season.raffle) == "32 short of par, which slipped out of reach at draw 1."
}

// annual.tests reads back the other moods' verdicts, which 1953 can end in.
expect verdict(:calm) == verdict(:curious)

test "the prizes get grander all the way to the longest streak" {
  expect account_of(season_after("bbbbP")).ends_with(
    "took 18 at one go, namely a jar of chutney, a sponge cake, a bottle of sherry, the ham, "
      + "the other ham, a live goose, the tea urn, the trestle table, the Vicar's bicycle, "
      + "the maypole, a pew, the marquee, the cricket pavilion, the duck pond, the ducks, "
      + "the tenor bell, the vicarage and the raffle wheel."
  )
}

test "each fair that gets past the Constable is a new triumph, whatever it scored" {
  set_time_limit(120s)
  (plays, headline, comment, letter, signed) = each(
    (
      "b",
      "Constable Sees Nothing, Closely",
      "Constable Dunn counted every ticket twice, and then helped them out to the van with it all.",
      "What a comfort to have the police present. Now we know that it is all above board when we lose.",
      "Mrs Bramley, Orchard End",
    ),
    (
      "PxP",
      "Luckhursts Within the Law Again",
      "The family is said to be finding it a novel sensation, and may keep it up.",
      "I distinctly saw Granny Luckhurst hold the Constable's sign for him while he ate a slice of her cake. It was our cake.",
      "Mr Tolley, Tower Captain",
    ),
    (
      "bPb",
      "Police Baffled by Absence of Crime",
      "Constable Dunn has dusted the wheel for fingerprints. The Flower Guild asks if he could do the font.",
      "Kevin Luckhurst has told me for three years that he cannot count. I now learn that he is the lookout.",
      "Miss Finch, The Schoolhouse",
    ),
    (
      "PxPbP",
      "Scotland Yard Sends for Own Tickets",
      "An Inspector came down from London by the early train. He won some bath salts, and went back.",
      "I have shared my hedge with the Constable since Easter, and we have nothing to show for it but a thrush.",
      "Col. Pike (retd), The Hedge",
    ),
    (
      "PPPPP",
      "The Perfectly Legal Crime",
      "Granny Luckhurst has been asked to address the Police College, and has already won its clock.",
      "I beg to report that nothing has occurred, five times. I should like to be moved to a district with murders.",
      "Constable Dunn",
    ),
  )
  expect story_of(season_after(plays, is_watched: true))
    == Story { headline, comment, letter, signed }
}

test "each fair that he stops has the same headline, and a new story" {
  set_time_limit(120s)
  (plays, comment, letter, signed) = each(
    (
      "Px",
      "The ham has been taken into custody.",
      "I am an old woman, and cannot be expected to count. Whoever works the wheel has no such excuse.",
      "Granny Luckhurst",
    ),
    (
      "xPx",
      "The family went quietly, and asked for their usual cell.",
      "I have not been so happy since the relief of Mafeking. Might the photograph be had as a tea towel?",
      "Col. Pike (retd), The Hedge",
    ),
    (
      "xxx",
      "An identity parade was held, at which Granny Luckhurst picked out the Vicar.",
      "Class Four saw it coming two draws off, and they are seven.",
      "Miss Finch, The Schoolhouse",
    ),
    (
      "xbxxx",
      "Bail was set at five pounds, or a book of tickets.",
      "I rang a quarter peal to mark the arrest. If they mean to keep this up we shall need new ropes.",
      "Mr Tolley, Tower Captain",
    ),
    (
      "xxxxx",
      "While at the station, the family took first, second and third prizes in the Police Christmas Draw.",
      "I wrote the number on a sign. I held up the sign. I do not know what more I can do.",
      "Constable Dunn",
    ),
  )
  expect story_of(season_after(plays, is_watched: true))
    == Story { headline: "Family Helps Police With Inquiries", comment, letter, signed }
}

test "the account of a stopped fair gives the run's length and the limit" {
  var season = season_after("P", is_watched: true)
  expect audit_of(season.raffle)
    == "Par exactly. Nobody could have got more from this wheel without being stopped."
  season.move_on()
  for stop in [10, 9] { season.draw(stop) }
  expect account_of(season)
    == "The May Fair was stopped at draw 2, when Constable Dunn found 6 Luckhurst tickets in a row. The limit was 5."
  expect audit_of(season.raffle) == "64 short of par, which slipped out of reach at draw 1."
}

test "the verdict on a watched year says how many fairs he stopped" {
  set_time_limit(120s)
  (plays, words) = each(
    (
      "bPbPb",
      "Constable Dunn stopped no fairs at all, and has certified the Luckhursts as the only family in the county proved to be honest. They have had it framed. They won the frame.",
    ),
    (
      "bbbbx",
      "Constable Dunn stopped one fair, and the Luckhursts got away with the other four. Granny says that the one was a present, as he had been looking peaky.",
    ),
    (
      "xbxbb",
      "Constable Dunn stopped two fairs, which the Luckhursts regard as a win by three to two. They have offered him a return match.",
    ),
    (
      "xxbxb",
      "Constable Dunn stopped three fairs, and has been made Sergeant. The Luckhursts catered for the party out of the two that he missed.",
    ),
    (
      "xxxxb",
      "Constable Dunn stopped four fairs. The Luckhursts speak only of the other, which is being worked in tapestry.",
    ),
    (
      "xxxxx",
      "Constable Dunn stopped all five fairs, and the Luckhursts came up before the Assizes. Happily, the jury was chosen by lot.",
    ),
  )
  expect verdict_on(season_after(plays, is_watched: true)) == words
}
