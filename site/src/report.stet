// What the parish newsletter prints about a raffle that's over.
import ./fair { Fair }
import ./raffle { Raffle }
import ./season { Mood, Season }

pub data Story { headline: Text, comment: Text, letter: Text, signed: Text }

// The tone hardens with each remarkable streak in the year.
pub fn story_of(season: Season) -> Story {
  if not is_remarkable(season.raffle) { return quiet_story(season.fair()) }
  streak_stories[season.earlier.count(is_remarkable)]
}

// A streak makes the news if it took at least two thirds of the Luckhursts' tickets.
pub fn is_remarkable(raffle: Raffle) -> Bool {
  spec held = raffle.dealt.count(it => it == :luckhurst)
  claim if held > 0 {
    result == any draw in raffle.draws { draw.family == :luckhurst and 3 * draw.length >= 2 * held }
  }

  raffle.streak() * 3 >= raffle.dealt.count(it => it == :luckhurst) * 2
}

pub fn has_just_made_news(raffle: Raffle) -> Bool {
  draw = raffle.draws.last() else return false
  is_remarkable(raffle) and draw.family == :luckhurst and draw.length == raffle.streak()
}

const streak_stories: List<Story> = [
  Story {
    headline: "Local Family Has Lovely Afternoon",
    comment: "We are sure that it could not have happened to nicer people, and that it will not happen again.",
    letter: "How heartening to see a neighbour do well. And how clever of them to have brought a wheelbarrow.",
    signed: "Mrs Bramley, Orchard End",
  },
  Story {
    headline: "Luckhursts Fortunate Again",
    comment: "The Vicar reminds us that lightning does strike twice, as the Steeple Fund can attest.",
    letter: "I make no accusation. I merely observe that Granny Luckhurst began her speech of thanks before the wheel had stopped.",
    signed: "Mr Tolley, Tower Captain",
  },
  Story {
    headline: "Third “Coincidence” Noted",
    comment: "The wheel has been inspected by an independent carpenter, a Mr D. Luckhurst, who could find nothing wrong with it.",
    letter: "I set Class Four to work out the odds. We have run out of blackboard, and one of the boys is crying.",
    signed: "Miss Finch, The Schoolhouse",
  },
  Story {
    headline: "Oh, Come Now",
    comment: "Our solicitor advises that the word we are looking for is “lucky”. The wheel is helping Constable Dunn with his inquiries.",
    letter: "I watched the whole affair from inside a hedge, and saw nothing amiss. That is how good they are.",
    signed: "Col. Pike (retd), The Hedge",
  },
  Story {
    headline: "They Have Done It Again",
    comment: "The Editor has resigned. The post was raffled, and we wish young Kevin Luckhurst every success in it.",
    letter: "I have examined the evidence, and it is either a felony or a miracle. Kindly save me two tickets for Easter, in the name of Luckhurst.",
    signed: "The Bishop",
  },
]

fn quiet_story(fair: Fair) -> Story {
  (headline, letter) = quiet_news(fair)
  Story {
    headline,
    comment: "It all looked, on this occasion, very much like chance.",
    letter,
    signed: "Granny Luckhurst",
  }
}

table quiet_news(fair: Fair) -> (Str, Str) {
  :easter    => ("Raffle Passes Without Incident", "Might whoever works the wheel let the other families go first? It is only manners.")
  :may       => ("Maypole Untangled at Last", "A perfectly fair raffle. I have never been so let down.")
  :midsummer => ("Wasp Enters Tea Tent", "I had brought the large wheelbarrow. I need not have troubled.")
  :harvest   => ("Marrow Thought Quite Large", "I am revising my will, for reasons that one reader will understand.")
  :christmas => ("Donkey Eats Nativity", "A merry Christmas to all, bar one. The van was not refundable.")
}

// The longer the streak, the further down this list it gets.
const prizes: List<Text> = [
  "a jar of chutney", "a sponge cake", "a bottle of sherry", "the ham", "the other ham",
  "a live goose", "the tea urn", "the trestle table", "the Vicar's bicycle", "the maypole",
  "a pew", "the marquee", "the cricket pavilion", "the duck pond", "the ducks",
  "the tenor bell", "the vicarage", "the raffle wheel",
]

pub fn account_of(season: Season) -> Text {
  (raffle, streak) = (season.raffle, season.raffle.streak())
  won = if streak == 1 {
    prizes[0]
  } else {
    "{prizes[..streak - 1].join(", ")} and {prizes[streak - 1]}"
  }

  opening =
    "The {season.fair().title} gave away {raffle.dealt.size} prizes in {raffle.draws.size} draws."
  "{opening} The Luckhursts took {streak} at one go, namely {won}."
}

pub fn audit_of(raffle: Raffle) -> Text {
  slip = raffle.draws.find_where(draw => draw.cost > 0)
    else return "Par exactly. Nobody could have got more from this wheel."

  "{raffle.par - raffle.score} short of par, which slipped out of reach at draw {slip + 1}."
}

pub table verdict(mood: Mood) -> Str {
  :calm or :curious => "The diocese has named ours its Most Honest Raffle. Granny Luckhurst has taken to her bed."
  :watchful         => "Nothing has been said, but the Luckhursts now have a pew to themselves, and are given the chipped cups."
  :indignant        => "A petition of two hundred names was handed to the Parish Clerk, Mrs B. Luckhurst, who has since mislaid it."
  :investigating    => "The inquiry could not agree, and resolved to settle the matter by drawing lots. The Luckhursts were cleared."
  :scandalized      => "The Bishop came in person to put a stop to it, and was persuaded to spin for it. The Luckhursts move into the palace on Tuesday."
}

// The year's results, as text to send to a friend.
pub fn summary_of(season: Season) -> Text {
  var lines: List<Text> = ["The Suspiciously Lucky Family, {season.year}"]
  for index, raffle in season.raffles() {
    lines.push("{Fair.all[index].title}: {raffle.score}/{raffle.par}")
  }

  lines.push("Suspicion {season.suspicion()}%. {season.mood().title}.")
  lines.join("\n")
}
