// What the page says about a landing.
import ./balance { full_cup }
import ./climb { Attempt, Climb }
import ./corners { Corner }
import ./night { Night }
import ./progress { Score }

pub fn occasion(night: Night) -> Text {
  if night.id is :day(day) { "{day.label} night" } else { night.label() }
}

pub fn score(stars: Int, pot: Int) -> Text {
  "{stars.with_noun("star", "stars")}, {pot} in the pot"
}

pub fn best(kept: Score?) -> Text {
  if kept is some(it) { "Best: {score(it.stars, it.pot)}" } else { "No best yet" }
}

pub fn headline(attempt: Attempt, night: Night) -> Str {
  match attempt.landing.verdict {
    :tips => "It tips!"
    :rocks => "It rocks."
    :stands if attempt.landing.tea() < full_cup => "It stands, but crooked."
    :stands if attempt.place == night.places.size - 1 and not attempt.serves(night) =>
      "It stands, but below the shelf."
    :stands => "It stands level!"
  }
}

// Whether a foot is on the ground, and stays there if the chair rocks.
pub fn is_planted(attempt: Attempt, corner: Corner) -> Bool {
  attempt.stance.touches(attempt.landing.seat, corner)
    and attempt.stance.touches(attempt.landing.swing, corner)
}

pub fn footing(attempt: Attempt) -> Text {
  feet = Corner.all.count(corner => is_planted(attempt, corner))
  match attempt.landing.verdict {
    :tips if attempt.stance.is_on_edge(attempt.landing.seat) =>
      "Its weight was right on the edge of its feet."
    :tips => "Its weight fell outside its feet."
    :rocks => "It swings on {feet} feet."
    :stands => "Its weight is over {feet} feet."
  }
}

// Says how each leg compares with the first, so that the player can do better next time.
pub fn misses(attempt: Attempt) -> Text {
  reach = attempt.stance.reach()
  notes = Corner.all.filter_map(corner => {
    miss = reach.at(corner) - reach.at(attempt.first)
    if miss == 0 { return none }
    "{corner.label} {miss.abs()} {if miss > 0 { "long" } else { "short" }}"
  })

  if notes.is_empty() { "All four legs match." } else { "Legs: {notes.join(", ")}." }
}

pub fn cup(attempt: Attempt) -> Text {
  tea = "Cup {attempt.landing.tea()}% full"
  kept = if attempt.has_lump { "{tea}, {sugar(attempt)}." } else { "{tea}." }
  if attempt.poured > 0 { "{kept} {attempt.poured} from the pot." } else { kept }
}

fn sugar(attempt: Attempt) -> Text {
  if attempt.has_sugar() { return "sugar caught" }
  if attempt.landing.verdict == :tips { return "no sugar" }
  miss = attempt.first_leg_miss()
  "first leg {miss.abs()} {if miss > 0 { "over" } else { "under" }} the sugar"
}

// What a player shares of a special that's over.
pub fn result_of(climb: Climb, address: Str) -> Text {
  title = "Chairs After Closing, {climb.night.label().lower_ascii()}"
  marks = climb.attempts.map(mark).join("")
  ending: Text = if climb.outcome == :served {
    score(climb.stars(), climb.pot)
  } else {
    "Not served"
  }

  "{title}\n{marks}\n{ending}\n{address}"
}

fn mark(attempt: Attempt) -> Text {
  if attempt.landing.verdict == :tips { return "💥" }
  if attempt.landing.tea() == full_cup { "☕" } else { "💧" }
}

// What to go by for the leg that's being stretched.
pub fn advice(climb: Climb, is_tapping: Bool) -> Text {
  if climb.chair.set_count == 0 {
    if climb.place == climb.night.places.size - 1 {
      return "This is the last chair. Fit the shadow to the ring, or it may not reach the shelf."
    }

    return "The first leg decides how high the seat lands. Fit its shadow to the ring to catch the sugar."
  }

  first = climb.chair.first.label
  stop = if is_tapping { "Set the leg" } else { "Let go" }
  match climb.night.help {
    :rings => "The ring is the size of the first leg's shadow. {stop} when this shadow fits it."
    :motes => "{stop} when this foot has as many motes under it as the {first} one has."
    :shadows_only => "{stop} when this foot's shadow is the same size as the {first} one's."
  }
}

// What the shadows show, for someone who can't see them.
pub fn picture(climb: Climb) -> Text {
  if climb.outcome != :climbing { return "The chairs, stacked up the café's stairs" }
  gaps = Corner.all.map(corner => "{corner.label} {climb.chair.gap(corner)}")
  "A floating chair. Steps of air under its feet: {gaps.join(", ")}"
}
