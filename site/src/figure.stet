// Where the parts of a chair are in the room. The rules deal in whole steps, and this turns them
// into the points that get drawn.
import ./camera { toward_player }
import ./chair { Chair }
import ./corners { Corner, Steps }
import ./night { Model }
import ./solid { Solid }
import ./space { Point, cell, middle_of, mix, point, under }

// A seat slides no further than this as it leans, which keeps each leg over its own cell.
pub const furthest_lean = 3.0

pub const half_seat = 6.4

pub data Figure {
  // The middle of the seat's underside.
  middle: Point,
  // One step across the seat, toward its back, and up from it.
  right: Point,
  back: Point,
  up: Point,
  // These are in the order of `Corner.all`.
  feet: List<Point>,
}

pub fn Figure.foot(self, corner: Corner) -> Point { @feet[Int(corner)] }

// Where a leg joins the seat.
pub fn Figure.hip(self, corner: Corner) -> Point {
  @at(F64(corner.x) * cell / 2.0, F64(corner.y) * cell / 2.0, 0.0)
}

// The tip of one of the seat's rounded corners.
pub fn Figure.seat_corner(self, corner: Corner) -> Point {
  @at(F64(corner.x) * 6.0, F64(corner.y) * 6.0, 0.5)
}

// A point that's fixed to the seat.
pub fn Figure.at(self, x: F64, y: F64, z: F64) -> Point {
  @middle + @right * x + @back * y + @up * z
}

// Moves the chair up or down until one foot is at the height of its `ground`, and none is below.
pub fn Figure.set_down(self, ground: fn(Corner) -> F64) -> Figure {
  depths = Corner.all.map(corner => ground(corner) - @foot(corner).z)
  lift = point(0.0, 0.0, depths.max() else panic("a chair has four feet"))
  Figure { ..self, middle: @middle + lift, feet: @feet.map(foot => foot + lift) }
}

pub fn Figure.solid_seat(self) -> Solid {
  Solid { middle: @at(0.0, 0.0, 0.5), arms: [@right * half_seat, @back * half_seat, @up * 0.5] }
}

pub fn Figure.solid_leg(self, corner: Corner) -> Solid {
  (hip, foot) = (@hip(corner), @foot(corner))
  Solid { middle: hip.mix(foot, 0.5), arms: [@right * 0.55, @back * 0.55, (hip - foot) * 0.5] }
}

// The middle of the back's bottom edge.
pub fn Figure.spine(self) -> Point { @at(0.0, half_seat + 0.1, 1.0) }

// This leaves out a coat or a handbag. A handbag hangs out past the seat, so even an upright chair
// couldn't always keep it clear of the shelf.
pub fn Figure.solid_back(self, model: Model) -> Solid {
  (half_width, half_height) = match model {
    :stool => (4.8, 2.8)
    :bistro | :with_bag => (5.2, 4.7)
    :ladderback | :with_coat => (5.4, 5.4)
  }

  Solid {
    middle: @spine() + @up * half_height,
    arms: [@right * half_width, @back * 0.1, @up * half_height],
  }
}

pub fn Figure.meets(self, model: Model, other: Solid) -> Bool {
  other.meets(@solid_seat())
    or other.meets(@solid_back(model))
    or Corner.all.any(corner => other.meets(@solid_leg(corner)))
}

// The two sides of a seat.
pub type Side = top | underside

// One step straight out of the seat's top. A chair that's braced keeps its `up` upright instead.
pub fn Figure.normal(self) -> Point { @right.cross(@back).normalize_or_zero() }

pub fn Figure.side_of(self, at: Point) -> Side {
  if @normal().dot(at - @at(0.0, 0.0, 0.5)) > 0.0 { :top } else { :underside }
}

pub fn Figure.side_seen(self) -> Side {
  if @normal().dot(toward_player) > 0.0 { :top } else { :underside }
}

// How much of the back's face is seen. It's 1 for an upright chair, and 0 when the back is edge on.
pub fn Figure.face_seen(self) -> F64 { @right.cross(@up).dot(toward_player) }

// `axis` is one step from the cup's foot toward its mouth.
pub data Cup { foot: Point, axis: Point }

pub fn Cup.mouth(self) -> Point { @foot + @axis * 2.7 }

pub fn Figure.saucer(self) -> Point { @at(0.0, -0.6, 1.0) }

// The cup stands on its saucer when `tipped` is 0, and at 1 it lies with its mouth down the seat.
pub fn Figure.cup(self, tipped: F64) -> Cup {
  normal = @normal()
  downhill = (normal * normal.z - point(0.0, 0.0, 1.0)).normalize_or_zero()
  angle = (75.0 * tipped).to_radians()
  Cup {
    foot: @saucer() + downhill * (1.5 * tipped) + normal * (1.2 * angle.sin()),
    axis: normal * angle.cos() + downhill * angle.sin(),
  }
}

pub fn floating(place: Int, chair: Chair) -> Figure {
  hover = Steps.even(chair.hover)
  between(place, chair.legs, hover, hover, 0.0, 0.0)
}

// A chair whose seat is a `share` of the way from one set of heights to another. With no `lean`,
// its legs are upright however the seat is tilted.
pub fn between(place: Int, legs: Steps, from: Steps, to: Steps, share: F64, lean: F64) -> Figure {
  slope_x = mix(F64(from.rise_x()), F64(to.rise_x()), share) / cell
  slope_y = mix(F64(from.rise_y()), F64(to.rise_y()), share) / cell
  slide = point(-slope_x, -slope_y, 0.0) * (lean * F64(legs.total()) / 4.0)
  height = mix(F64(from.total()), F64(to.total()), share) / 4.0
  Figure {
    middle: middle_of(place, height) + slide.map(it => it.clamp(-furthest_lean, furthest_lean)),
    right: point(1.0, 0.0, slope_x),
    back: point(0.0, 1.0, slope_y),
    up: point(-slope_x * lean, -slope_y * lean, 1.0).normalize_or_zero(),
    feet: Corner.all.map(corner => {
      hip = mix(F64(from.at(corner)), F64(to.at(corner)), share)
      under(place, corner, hip - F64(legs.at(corner)))
    }),
  }
}

// The radius of the shadow of a foot with this much air under it. A step makes the most difference
// near the ground, and even a high foot's shadow fits on its cell.
pub fn shadow_radius(gap: F64) -> F64 { 0.35 + 4.6 * gap / (gap + 9.0) }
