// What the page says about a landing.
import ../balance { full_cup }
import ../climb { Attempt }
import ../corners { Corner }
import ../night { Night }

pub fn headline(attempt: Attempt, night: Night) -> Str {
  match attempt.landing.verdict {
    :tips => "It tips!"
    :rocks => "It rocks."
    :stands if attempt.landing.tea() < full_cup => "It stands, but crooked."
    :stands if attempt.place == night.places.size - 1 and not attempt.serves(night) =>
      "It stands, but below the shelf."
    :stands => "It stands level!"
  }
}

pub fn footing(attempt: Attempt) -> Text {
  feet = Corner.all.count(corner => attempt.is_planted(corner))
  match attempt.landing.verdict {
    :tips if attempt.stance.is_on_edge(attempt.landing.seat) =>
      "Its weight was right on the edge of its feet."
    :tips => "Its weight fell outside its feet."
    :rocks => "It swings on {feet} feet."
    :stands => "Its weight is over {feet} feet."
  }
}

// Says how each leg compares with the first, so that the player can do better next time.
pub fn misses(attempt: Attempt) -> Text {
  reach = attempt.stance.reach()
  notes = Corner.all.filter_map(corner => {
    miss = reach.at(corner) - reach.at(attempt.first)
    if miss == 0 { return none }
    "{corner.label} {miss.abs()} {if miss > 0 { "long" } else { "short" }}"
  })

  if notes.is_empty() { "All four legs match." } else { "Legs: {notes.join(", ")}." }
}

pub fn cup(attempt: Attempt) -> Text {
  tea = "Cup {attempt.landing.tea()}% full"
  kept = if attempt.has_lump { "{tea}, {sugar(attempt)}." } else { "{tea}." }
  if attempt.poured > 0 { "{kept} {attempt.poured} from the pot." } else { kept }
}

fn sugar(attempt: Attempt) -> Text {
  if attempt.has_sugar() { return "sugar caught" }
  if attempt.landing.verdict == :tips { return "no sugar" }
  miss = attempt.first_leg_miss()
  "first leg {miss.abs()} {if miss > 0 { "over" } else { "under" }} the sugar"
}
