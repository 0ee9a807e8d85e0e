// What the parish newsletter prints about a raffle that's over.
import ./fair { Fair }
import ./limit { longest_lucky_run }
import ./news { any_draw_makes_news }
import ./raffle { Raffle }
import ./season { Mood, Season }

pub data Story { headline: Text, comment: Text, letter: Text, signed: Text }

// The tone hardens with each streak of the year that makes the news, or each fair that ends the
// same way.
pub fn story_of(season: Season) -> Story {
  if season.raffle.is_stopped {
    return stopped_stories[season.earlier.count(it => it.is_stopped)]
  }

  if season.is_watched {
    return getaway_stories[season.earlier.count(it => not it.is_stopped)]
  }

  if not any_draw_makes_news(season.raffle) { return quiet_story(season.fair()) }
  streak_stories[season.earlier.count(any_draw_makes_news)]
}

const streak_stories: List<Story> = [
  Story {
    headline: "Local Family Has Lovely Afternoon",
    comment: "We are sure that it could not have happened to nicer people, and that it will not happen again.",
    letter: "How heartening to see a neighbour do well. And how clever of them to have brought a wheelbarrow.",
    signed: "Mrs Bramley, Orchard End",
  },
  Story {
    headline: "Luckhursts Fortunate Again",
    comment: "The Vicar reminds us that lightning does strike twice, as the Steeple Fund can attest.",
    letter: "I make no accusation. I merely observe that Granny Luckhurst began her speech of thanks before the wheel had stopped.",
    signed: "Mr Tolley, Tower Captain",
  },
  Story {
    headline: "Third “Coincidence” Noted",
    comment: "The wheel has been inspected by an independent carpenter, a Mr D. Luckhurst, who could find nothing wrong with it.",
    letter: "I set Class Four to work out the odds. We have run out of blackboard, and one of the boys is crying.",
    signed: "Miss Finch, The Schoolhouse",
  },
  Story {
    headline: "Oh, Come Now",
    comment: "Our solicitor advises that the word we are looking for is “lucky”. The wheel is helping Constable Dunn with his inquiries.",
    letter: "I watched the whole affair from inside a hedge, and saw nothing amiss. That is how good they are.",
    signed: "Col. Pike (retd), The Hedge",
  },
  Story {
    headline: "They Have Done It Again",
    comment: "The Editor has resigned. The post was raffled, and we wish young Kevin Luckhurst every success in it.",
    letter: "I have examined the evidence, and it is either a felony or a miracle. Kindly save me two tickets for Easter, in the name of Luckhurst.",
    signed: "The Bishop",
  },
]

const getaway_stories: List<Story> = [
  Story {
    headline: "Constable Sees Nothing, Closely",
    comment: "Constable Dunn counted every ticket twice, and then helped them out to the van with it all.",
    letter: "What a comfort to have the police present. Now we know that it is all above board when we lose.",
    signed: "Mrs Bramley, Orchard End",
  },
  Story {
    headline: "Luckhursts Within the Law Again",
    comment: "The family is said to be finding it a novel sensation, and may keep it up.",
    letter: "I distinctly saw Granny Luckhurst hold the Constable's sign for him while he ate a slice of her cake. It was our cake.",
    signed: "Mr Tolley, Tower Captain",
  },
  Story {
    headline: "Police Baffled by Absence of Crime",
    comment: "Constable Dunn has dusted the wheel for fingerprints. The Flower Guild asks if he could do the font.",
    letter: "Kevin Luckhurst has told me for three years that he cannot count. I now learn that he is the lookout.",
    signed: "Miss Finch, The Schoolhouse",
  },
  Story {
    headline: "Scotland Yard Sends for Own Tickets",
    comment: "An Inspector came down from London by the early train. He won some bath salts, and went back.",
    letter: "I have shared my hedge with the Constable since Easter, and we have nothing to show for it but a thrush.",
    signed: "Col. Pike (retd), The Hedge",
  },
  Story {
    headline: "The Perfectly Legal Crime",
    comment: "Granny Luckhurst has been asked to address the Police College, and has already won its clock.",
    letter: "I beg to report that nothing has occurred, five times. I should like to be moved to a district with murders.",
    signed: "Constable Dunn",
  },
]

const stopped_headline = "Family Helps Police With Inquiries"

const stopped_stories: List<Story> = [
  Story {
    headline: stopped_headline,
    comment: "The ham has been taken into custody.",
    letter: "I am an old woman, and cannot be expected to count. Whoever works the wheel has no such excuse.",
    signed: "Granny Luckhurst",
  },
  Story {
    headline: stopped_headline,
    comment: "The family went quietly, and asked for their usual cell.",
    letter: "I have not been so happy since the relief of Mafeking. Might the photograph be had as a tea towel?",
    signed: "Col. Pike (retd), The Hedge",
  },
  Story {
    headline: stopped_headline,
    comment: "An identity parade was held, at which Granny Luckhurst picked out the Vicar.",
    letter: "Class Four saw it coming two draws off, and they are seven.",
    signed: "Miss Finch, The Schoolhouse",
  },
  Story {
    headline: stopped_headline,
    comment: "Bail was set at five pounds, or a book of tickets.",
    letter: "I rang a quarter peal to mark the arrest. If they mean to keep this up we shall need new ropes.",
    signed: "Mr Tolley, Tower Captain",
  },
  Story {
    headline: stopped_headline,
    comment: "While at the station, the family took first, second and third prizes in the Police Christmas Draw.",
    letter: "I wrote the number on a sign. I held up the sign. I do not know what more I can do.",
    signed: "Constable Dunn",
  },
]

fn quiet_story(fair: Fair) -> Story {
  (headline, letter) = quiet_news(fair)
  Story {
    headline,
    comment: "It all looked, on this occasion, very much like chance.",
    letter,
    signed: "Granny Luckhurst",
  }
}

table quiet_news(fair: Fair) -> (Str, Str) {
  :easter    => ("Raffle Passes Without Incident", "Might whoever works the wheel let the other families go first? It is only manners.")
  :may       => ("Maypole Untangled at Last", "A perfectly fair raffle. I have never been so let down.")
  :midsummer => ("Wasp Enters Tea Tent", "I had brought the large wheelbarrow. I need not have troubled.")
  :harvest   => ("Marrow Thought Quite Large", "I am revising my will, for reasons that one reader will understand.")
  :christmas => ("Donkey Eats Nativity", "A merry Christmas to all, bar one. The van was not refundable.")
}

// The longer the streak, the further down this list it gets.
const prizes: List<Text> = [
  "a jar of chutney", "a sponge cake", "a bottle of sherry", "the ham", "the other ham",
  "a live goose", "the tea urn", "the trestle table", "the Vicar's bicycle", "the maypole",
  "a pew", "the marquee", "the cricket pavilion", "the duck pond", "the ducks",
  "the tenor bell", "the vicarage", "the raffle wheel",
]

pub fn account_of(season: Season) -> Text {
  (raffle, streak) = (season.raffle, season.raffle.streak())
  if raffle.is_stopped and raffle.limit is some(limit) {
    found = longest_lucky_run(raffle.tickets).length
    return "The {season.fair().title} was stopped at draw {raffle.draws.size}, when Constable Dunn "
      + "found {found} Luckhurst tickets in a row. The limit was {limit}."
  }

  // No Luckhurst run is dealt shorter than 2, so there's always a prize to come before the "and".
  won = "{prizes[..streak - 1].join(", ")} and {prizes[streak - 1]}"
  opening =
    "The {season.fair().title} gave away {raffle.dealt.size} prizes in {raffle.draws.size} draws."
  "{opening} The Luckhursts took {streak} at one go, namely {won}."
}

pub fn audit_of(raffle: Raffle) -> Text {
  limited = if raffle.is_watched() { " without being stopped" } else { "" }
  slip = raffle.draws.find_where(draw => draw.cost > 0)
    else return "Par exactly. Nobody could have got more from this wheel{limited}."

  "{raffle.par - raffle.final_score()} short of par, which slipped out of reach at draw {slip + 1}."
}

pub fn verdict_on(season: Season) -> Str {
  if season.is_watched { watched_verdicts[season.fairs_stopped()] } else { verdict(season.mood()) }
}

const watched_verdicts: List<Text> = [
  "Constable Dunn stopped no fairs at all, and has certified the Luckhursts as the only family in the county proved to be honest. They have had it framed. They won the frame.",
  "Constable Dunn stopped one fair, and the Luckhursts got away with the other four. Granny says that the one was a present, as he had been looking peaky.",
  "Constable Dunn stopped two fairs, which the Luckhursts regard as a win by three to two. They have offered him a return match.",
  "Constable Dunn stopped three fairs, and has been made Sergeant. The Luckhursts catered for the party out of the two that he missed.",
  "Constable Dunn stopped four fairs. The Luckhursts speak only of the other, which is being worked in tapestry.",
  "Constable Dunn stopped all five fairs, and the Luckhursts came up before the Assizes. Happily, the jury was chosen by lot.",
]

table verdict(mood: Mood) -> Str {
  :calm or :curious => "The diocese has named ours its Most Honest Raffle. Granny Luckhurst has taken to her bed."
  :watchful         => "Nothing has been said, but the Luckhursts now have a pew to themselves, and are given the chipped cups."
  :indignant        => "A petition of two hundred names was handed to the Parish Clerk, Mrs B. Luckhurst, who has since mislaid it."
  :investigating    => "The inquiry could not agree, and resolved to settle the matter by drawing lots. The Luckhursts were cleared."
  :scandalized      => "The Bishop came in person to put a stop to it, and was persuaded to spin for it. The Luckhursts move into the palace on Tuesday."
}

pub fn year_of(season: Season) -> Text {
  "{season.year}{if season.is_watched { ", with the Constable watching" } else { "" }}"
}

// The year's results, as text to send to a friend.
pub fn summary_of(season: Season) -> Text {
  var lines: List<Text> = ["The Suspiciously Lucky Family, {year_of(season)}"]
  for index, raffle in season.raffles() {
    outcome = if raffle.is_stopped { "stopped" } else { "{raffle.score}/{raffle.par}" }
    lines.push("{Fair.all[index].title}: {outcome}")
  }

  lines.push("Suspicion {season.suspicion()}%. {season.mood().title}.")
  lines.join("\n")
}
