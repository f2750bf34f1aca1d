// Holds a leaning seat back from the shelf, and from the next stair and its piles.
import ../climb { Climb }
import ../corners { Corner }
import ../figure { Figure }
import ../solid { nudge }
import ../space { next_column_edge, point }

// `ends` are the poses that the chair leans between.
pub fn held_back(climb: Climb, leaning: Figure, ends: [Figure]) -> Figure {
  kept_off_shelf(climb, kept_off_next_column(climb, leaning, ends), ends)
}

// Slides a leaning seat back to the left until its corners are clear of the next stair and its
// piles. A corner that has to get down past their top stays beside them all the way.
fn kept_off_next_column(climb: Climb, leaning: Figure, ends: [Figure]) -> Figure {
  next = climb.night.places.get(climb.place + 1) else return leaning
  edge = next_column_edge(climb.place) - nudge
  var figure = copy leaning
  for (corner, top) in [
    (Corner.front_right, next.column.front_height()),
    (Corner.back_right, next.column.back_height()),
  ] {
    is_below = figure.seat_corner(corner).z < F64(top)
      or ends.any(end => end.seat_corner(corner).z < F64(top))
    if is_below {
      figure.middle.x -= max(figure.seat_corner(corner).x - edge, 0.0)
    }
  }

  figure
}

// Slides a leaning seat back to the left until the chair is clear of the shelf, with its feet where
// they were.
fn kept_off_shelf(climb: Climb, leaning: Figure, ends: [Figure]) -> Figure {
  shelf = solid.shelf(climb.night)

  // A seat that has to get down past the shelf's top stays beside it all the way, so that it
  // doesn't lean over the shelf and then jump aside.
  has_to_pass = ends.any(end => end.solid_seat().meets(shelf.swept(point(0.0, 0.0, -1.0))))
  barrier = if has_to_pass { shelf.swept(point(0.0, 0.0, 1.0)) } else { copy shelf }
  var figure = copy leaning
  while barrier.meets(figure.solid_seat()) or figure.meets(climb.model(), shelf) {
    figure.middle.x -= nudge
  }

  figure
}
