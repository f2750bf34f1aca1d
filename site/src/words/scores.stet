// What the page says of a special's score, and what a player shares of it.
import ../balance { full_cup }
import ../climb { Attempt, Climb }
import ../progress { Score }

pub fn describe(stars: Int, pot: Int) -> Text {
  "{stars.with_noun("star", "stars")}, {pot} in the pot"
}

pub fn best(kept: Score?) -> Text {
  if kept is some(it) { "Best: {describe(it.stars, it.pot)}" } else { "No best yet" }
}

// What a player shares of a special that's over.
pub fn result_of(climb: Climb, address: Str) -> Text {
  title = "Chairs After Closing, {climb.night.label().lower_ascii()}"
  marks = climb.attempts.map(mark).join("")
  ending: Text = if climb.outcome == :served {
    describe(climb.stars(), climb.pot)
  } else {
    "Not served"
  }

  "{title}\n{marks}\n{ending}\n{address}"
}

fn mark(attempt: Attempt) -> Text {
  if attempt.landing.verdict == :tips { return "💥" }
  if attempt.landing.tea() == full_cup { "☕" } else { "💧" }
}
