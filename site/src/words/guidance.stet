// What the page tells a player who's making a chair.
import ../climb { Climb }
import ../corners { Corner }

// What to go by for the leg that's being stretched.
pub fn advice(climb: Climb, is_tapping: Bool) -> Text {
  if climb.chair.set_count == 0 {
    if climb.place == climb.night.places.size - 1 {
      return "This is the last chair. Fit the shadow to the ring, or it may not reach the shelf."
    }

    return "The first leg decides how high the seat lands. Fit its shadow to the ring to catch the sugar."
  }

  first = climb.chair.first.label
  stop = if is_tapping { "Set the leg" } else { "Let go" }
  match climb.night.help {
    :rings => "The ring is the size of the first leg's shadow. {stop} when this shadow fits it."
    :motes => "{stop} when this foot has as many motes under it as the {first} one has."
    :shadows_only => "{stop} when this foot's shadow is the same size as the {first} one's."
  }
}

// What the shadows show, for someone who can't see them.
pub fn picture(climb: Climb) -> Text {
  if climb.outcome != :climbing { return "The chairs, stacked up the café's stairs" }
  gaps = Corner.all.map(corner => "{corner.label} {climb.chair.gap(corner)}")
  "A floating chair. Steps of air under its feet: {gaps.join(", ")}"
}
