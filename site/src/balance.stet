// Decides whether a chair that has been dropped stands, rocks or tips.
//
// Everything is counted in whole numbers, so no verdict hangs on a rounding error. The seat is
// rigid, the feet stay where they land, and a tilt carries the center of weight sideways by its
// height times the slope.
import ./corners { Corner, Steps }

// The steps between one foot and the next.
pub const span = 8

// A plumb line is placed in finer units than steps. Each foot is this many of them from the middle
// of the chair, along each axis.
pub const foot_offset = 128
const units_per_step = 32

// Where a chair's weight is centered, in steps from the middle of its seat.
pub data Weight { x: Int = 0, y: Int = 0, above_seat: Int = 0 }
  where -4 < x < 4 and -4 < y < 4 and above_seat >= 0

// A chair with all of its legs set, over the ground that it's about to meet.
pub data Stance { ground: Steps, legs: Steps, weight: Weight } where legs.lowest() > 0

// The point on the ground that's straight below the center of weight.
pub data Plumb { x: Int, y: Int }

pub type Verdict = stands | rocks | tips

// `seat` has the heights of the seat's corners once the chair is down, or as it starts to go over.
// A chair that rocks swings between that and `swing`. For any other, the two are the same.
pub data Landing { verdict: Verdict, seat: Steps, swing: Steps }

// The height that each leg would hold its corner at, if its foot were on the ground.
pub fn Stance.reach(self) -> Steps { @ground.plus(@legs) }

pub fn Stance.touches(self, seat: Steps, corner: Corner) -> Bool {
  claim result == (seat.at(corner) - @legs.at(corner) == @ground.at(corner))

  seat.at(corner) == @reach().at(corner)
}

pub fn Stance.plumb(self, seat: Steps) -> Plumb {
  // This is four times the weight's height above the average foot. Dividing by four and by the
  // span is what makes 32 units to a step.
  height = @legs.total() + 4 * @weight.above_seat
  Plumb {
    x: units_per_step * @weight.x - height * seat.rise_x(),
    y: units_per_step * @weight.y - height * seat.rise_y(),
  }
}

// A weight that's exactly over the edge goes over.
fn Plumb.is_inside_legs(self) -> Bool { @x.abs() < foot_offset and @y.abs() < foot_offset }

// A way for the chair to meet the ground: its seat is flat, no foot is below the surface, and at
// least three feet are on it.
pub spec fn is_pose(stance: Stance, seat: Steps) -> Bool {
  seat.twist() == 0
    and (every corner: Corner {
      seat.at(corner) - stance.legs.at(corner) >= stance.ground.at(corner)
    })
    and (any loose: Corner {
      every corner: Corner { corner == loose or stance.touches(seat, corner) }
    })
}

// Whether the weight is over the feet that touch, for a pose. It has to be inside the square of the
// four feet, and a foot that's in the air takes away its half of that square.
spec fn is_supported(stance: Stance, seat: Steps) -> Bool {
  Plumb { x, y } = stance.plumb(seat)
  -foot_offset < x < foot_offset
    and -foot_offset < y < foot_offset
    and (stance.touches(seat, :front_left) or x + y >= 0)
    and (stance.touches(seat, :back_right) or x + y <= 0)
    and (stance.touches(seat, :front_right) or x <= y)
    and (stance.touches(seat, :back_left) or x >= y)
}

pub fn Stance.land(self) -> Landing {
  claim is_pose(self, result.seat) and is_pose(self, result.swing)
  claim (result.verdict == :rocks) == (result.seat != result.swing)
  claim (result.verdict == :tips) == not is_supported(self, result.seat)
  claim if result.verdict == :rocks { is_supported(self, result.swing) }
  claim if result.verdict == :tips { not @plumb(result.seat).is_inside_legs() }

  // A chair is only said to stand if there's no second pose for it to rock into.
  claim if result.verdict == :stands {
    every seat: Steps {
      if is_pose(self, seat) and is_supported(self, seat) { seat == result.seat }
    }
  }

  // A player who fits all four legs is never robbed.
  claim if @reach().is_level() { result.verdict == :stands and result.seat == @reach() }

  // The chair rides on its higher diagonal, and one of the other two feet may be left in the air.
  loose: Corner = if @reach().twist() > 0 { :front_right } else { :front_left }
  proof one_pose_holds(self, loose)
  one = @pose_without(loose)
  other = @pose_without(loose.opposite())
  prove every seat: Steps {
    if is_pose(self, seat) { seat == one or seat == other }
  }

  if one == other or not @stays_off(loose.opposite()) { return @come_down_to(one) }
  if not @stays_off(loose) { return @come_down_to(other) }
  @rock_between(one, other)
}

// The seat when the chair is on its other three feet.
fn Stance.pose_without(self, loose: Corner) -> Steps {
  @reach().raised(loose, @reach().twist().abs())
}

// Whether the weight keeps that foot in the air, by being on the far side of the diagonal from it.
fn Stance.stays_off(self, loose: Corner) -> Bool {
  Plumb { x, y } = @plumb(@pose_without(loose))
  match loose {
    :front_left => x + y >= 0
    :back_right => x + y <= 0
    :front_right => x <= y
    :back_left => x >= y
  }
}

// Tilting toward a foot carries the weight toward it too, so one of the two poses always holds.
proof fn one_pose_holds(stance: Stance, loose: Corner) {
  claim stance.stays_off(loose) or stance.stays_off(loose.opposite())

  one = stance.pose_without(loose)
  other = stance.pose_without(loose.opposite())
  steeper_carries_further(stance, one, other)
  steeper_carries_further(stance, other, one)
}

proof fn steeper_carries_further(stance: Stance, one: Steps, other: Steps) {
  claim if one.rise_x() <= other.rise_x() { stance.plumb(one).x >= stance.plumb(other).x }
  claim if one.rise_y() <= other.rise_y() { stance.plumb(one).y >= stance.plumb(other).y }
}

fn Stance.come_down_to(self, seat: Steps) -> Landing {
  Landing {
    verdict: if @plumb(seat).is_inside_legs() { :stands } else { :tips },
    seat,
    swing: seat,
  }
}

// The chair goes over if either end of its swing is too far. Otherwise it ends at the flatter one.
fn Stance.rock_between(self, one: Steps, other: Steps) -> Landing {
  if not @plumb(one).is_inside_legs() { return @come_down_to(one) }
  if not @plumb(other).is_inside_legs() { return @come_down_to(other) }
  if tilt(one) <= tilt(other) {
    Landing { verdict: :rocks, seat: one, swing: other }
  } else {
    Landing { verdict: :rocks, seat: other, swing: one }
  }
}

fn tilt(seat: Steps) -> Int { seat.highest() - seat.lowest() }

pub const full_cup = 100

// The percentage of the tea that's still in the cup. Each step of tilt spills some, and so does
// rocking, but only a fall empties it.
pub fn Landing.tea(self) -> Int {
  claim 0 <= result <= full_cup
  claim (result == full_cup) == (@verdict == :stands and @seat.is_level())
  claim (result == 0) == (@verdict == :tips)

  match @verdict {
    :stands => max(full_cup - 20 * tilt(@seat), 10)
    :rocks => max(full_cup - 20 * tilt(@swing) - 10, 10)
    :tips => 0
  }
}
