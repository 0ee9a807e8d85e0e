import ./playing { play_badly, play_to_par, season_after }

fn headlines(plays_well: [Bool]) -> List<Text> {
  var season = Season(1953), printed = List<Text>()
  for is_good in plays_well {
    if is_good { play_to_par(edit season) } else { play_badly(edit season) }
    printed.push(story_of(season).headline)
    season.move_on()
  }

  printed
}

test "the headlines count the streaks, and not the fairs" {
  expect headlines([false, true, false, true, true]) == [
    "Raffle Passes Without Incident", "Local Family Has Lovely Afternoon", "Wasp Enters Tea Tent",
    "Luckhursts Fortunate Again", "Third “Coincidence” Noted",
  ]
}

test "there's a story and a prize for the luckiest possible year" {
  expect headlines([true; 5])[4] == "They Have Done It Again"
  expect Fair.all.all(fair => fair.lucky_tickets <= prizes.size)
}

test "the account names one prize for each ticket in the streak" {
  var season = Season(1953)
  play_badly(edit season)
  expect account_of(season)
    == "The Easter Tombola gave away 14 prizes in 6 draws. The Luckhursts took 3 at one go, namely a jar of chutney, a sponge cake and a bottle of sherry."

  // Runs of 2, 2 and 3 make 17, where par has 49.
  expect audit_of(season.raffle) == "32 short of par, which slipped out of reach at draw 1."
}

// annual.tests reads back the other moods' verdicts, which 1953 can end in.
expect verdict(:calm) == verdict(:curious)

test "the prizes get grander all the way to the longest streak" {
  expect account_of(season_after("bbbbP")).ends_with(
    "took 18 at one go, namely a jar of chutney, a sponge cake, a bottle of sherry, the ham, "
      + "the other ham, a live goose, the tea urn, the trestle table, the Vicar's bicycle, "
      + "the maypole, a pew, the marquee, the cricket pavilion, the duck pond, the ducks, "
      + "the tenor bell, the vicarage and the raffle wheel."
  )
}
