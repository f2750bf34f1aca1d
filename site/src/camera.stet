// How the room is flattened into a picture, and which part of that is on the screen.
import ./night { Night }
import ./space { Point, cell, middle_of, mix, point }

// A point of the picture, in steps. As on a canvas, `y` points down.
pub data Spot { x: F64, y: F64 }

// The room is seen from the foot of the stairs, so that higher ground never hides a shadow.
pub const toward_player = point(-0.3, -1.0, 0.33)

// There's no perspective, so a step is the same length on every leg.
pub fn flatten(at: Point) -> Spot {
  Spot { x: at.x + toward_player.x * at.y, y: -at.z - toward_player.z * at.y }
}

// The part of the picture that has to be on the screen.
pub data Camera { x: F64, y: F64, width: F64, height: F64 }

// Frames a chair, from the lowest ground under it to the top of its back.
pub fn close_up(place: Int, ground: Int, hover: Int) -> Camera {
  bottom = F64(ground) - 4.0
  top = max(F64(hover) + 18.0, bottom + 37.0)
  Camera {
    x: flatten(middle_of(place, 0.0)).x + 1.5,
    y: -(top + bottom) / 2.0,
    width: 28.0,
    height: top - bottom,
  }
}

// Frames the whole climb, with a last chair at the height `seat`.
pub fn overview(night: Night, seat: Int) -> Camera {
  width = F64(night.places.size + 3) * cell + 10.0
  height = F64(max(seat, night.shelf())) + 24.0
  Camera { x: width / 2.0 - 8.0, y: 5.0 - height / 2.0, width, height }
}

pub fn Camera.toward(self, goal: Camera, share: F64) -> Camera {
  Camera {
    x: mix(@x, goal.x, share),
    y: mix(@y, goal.y, share),
    width: mix(@width, goal.width, share),
    height: mix(@height, goal.height, share),
  }
}

// All that's on a screen, which is more than a camera asks for if their shapes differ.
pub data Frame { left: F64, top: F64, width: F64, height: F64, pixels_per_step: F64 }

pub fn Camera.frame(self, pixels_wide: F64, pixels_high: F64) -> Frame {
  pixels_per_step = min(pixels_wide / @width, pixels_high / @height)
  width = pixels_wide / pixels_per_step
  height = pixels_high / pixels_per_step

  // Room to spare goes to the wall, since there's nothing to see on the floor.
  top = min(@y - height / 2.0, 8.0 - height)
  Frame { left: @x - width / 2.0, top, width, height, pixels_per_step }
}
