// Where a fallen chair lies once it has folded itself flat.
import ../climb { Attempt }
import ../night { Night }
import ../solid { nudge }
import ../space { Point, point, under }

pub const folded_size = point(7.2, 7.2, 1.0)

// The nearest bottom corner of a chair that has fallen and folded flat. It lies in the middle of
// its cell, or up against the shelf's end if it would be in the shelf or behind it.
pub fn folded_corner(night: Night, attempt: Attempt) -> Point {
  corner = attempt.low_corner()
  spot = under(attempt.place, corner, F64(attempt.stance.ground.at(corner)))
  centered = spot - point(folded_size.x, folded_size.y, 0.0) * 0.5
  if not solid.shelf(night).hides(solid.block(centered, folded_size)) { return centered }
  Point { ..centered, x: solid.shelf_corner(night).x - folded_size.x - nudge }
}
