// All that's solid to a falling chair, and whether the chair has run into it.
import ../climb { Climb }
import ../corners { Corner }
import ../figure { Figure }
import ../night { Model }
import ../solid { Solid }
import ../space { Point, next_column_edge, under }
import ../surface { Surface }

// A falling chair keeps this far from the side of a stair or a pile.
const clearance = 0.5

const hair = 0.01

// These are for the chair of this `model`, which is falling in this `place`.
pub type Obstacles { surface: Surface, shelf: Solid, model: Model, place: Int }

pub fn Obstacles.new(climb: Climb) -> Obstacles {
  Obstacles {
    surface: Surface(climb),
    shelf: solid.shelf(climb.night),
    model: climb.model(),
    place: climb.place,
  }
}

// Whether the chair has run into anything, anywhere.
pub fn Obstacles.is_hit(self, figure: Figure) -> Bool {
  figure.meets(@model, @shelf) or has_point(figure, at => @is_buried(at))
}

// Whether it has run into the shelf, or into the next stair or its piles.
pub fn Obstacles.is_hit_on_the_right(self, figure: Figure) -> Bool {
  edge = next_column_edge(@place) - clearance
  figure.meets(@model, @shelf) or has_point(figure, at => at.x >= edge and @is_buried(at))
}

pub fn Obstacles.has_no_foot_down(self, figure: Figure) -> Bool {
  figure.feet.all(foot => foot.z > @surface.top_under(foot) + 2.0 * hair)
}

// Keeps the chair a hair above the ground that it stood on, so that no foot counts as buried.
pub fn Obstacles.put_on_the_ground(self, figure: Figure) -> Figure {
  figure.set_down(
    corner => @surface.top_from(under(@place, corner, 0.0), figure.foot(corner)) + hair
  )
}

fn Obstacles.is_buried(self, at: Point) -> Bool {
  if at.z < @surface.top_under(at) { return true }
  sides = [-clearance, clearance]
  sides.any(dx => sides.any(dy => at.z < @surface.height_at(at.x + dx, at.y + dy)))
}

// Tries the seat's corners, and each leg at points that are closer together than it is thick.
fn has_point(figure: Figure, is_wanted: fn(Point) -> Bool) -> Bool {
  for corner in Corner.all {
    if is_wanted(figure.seat_corner(corner)) { return true }
    (foot, hip) = (figure.foot(corner), figure.hip(corner))
    pieces = ((hip - foot).length() * 2.5).to_int_clamped(1, 1000)
    for piece in 0..=pieces {
      if is_wanted(foot.mix(hip, F64(piece) / F64(pieces))) { return true }
    }
  }

  false
}
