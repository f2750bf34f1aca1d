// The room that a thing takes up, for telling whether two things meet and which is in front.
import ./camera { toward_player }
import ./night { Night }
import ./space { Point, cell, point, wall_y }

// All that can be reached from `middle` by going up to one length of each arm, either way. Three
// arms make a box, which may be slanted.
pub data Solid { middle: Point, arms: List<Point> }

// This is longer than any way across the room.
const far = 200.0

// A chair is moved out of the way of something solid by this much at a time.
pub const nudge = 0.05

// An upright box, from its nearest bottom corner.
pub fn block(corner: Point, size: Point) -> Solid {
  half = size * 0.5
  Solid {
    middle: corner + half,
    arms: [point(half.x, 0.0, 0.0), point(0.0, half.y, 0.0), point(0.0, 0.0, half.z)],
  }
}

// The shelf's board, as its nearest bottom corner and its size.
pub const shelf_size = point(21.0, wall_y - 3.0, 1.0)

pub fn shelf_corner(night: Night) -> Point {
  point(F64(night.places.size + 1) * cell - 1.0, 3.0, F64(night.shelf()) - shelf_size.z)
}

// The wall stops nothing, so the board goes on into it, and no chair can slip round behind.
pub fn shelf(night: Night) -> Solid {
  block(shelf_corner(night), shelf_size + point(0.0, far, 0.0))
}

// All that this would pass through, if it went on and on in one direction.
pub fn Solid.swept(self, direction: Point) -> Solid {
  Solid { middle: @middle + direction * far, arms: @arms + [direction * far] }
}

// Two solids are apart just when there's a gap between them at right angles to two of their arms.
pub fn Solid.meets(self, other: Solid) -> Bool {
  arms = @arms + other.arms
  for later in 1..arms.size {
    for earlier in 0..later {
      across = arms[earlier].cross(arms[later])
      reach = arms.sum(arm => arm.dot(across).abs())
      if (other.middle - @middle).dot(across).abs() > reach { return false }
    }
  }

  true
}

// Whether this is between the player and any of `other`. If the two don't meet, it's then in front
// wherever they overlap in the picture.
pub fn Solid.hides(self, other: Solid) -> Bool { @swept(toward_player * -1.0).meets(other) }
