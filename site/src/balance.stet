// Decides whether a chair that has been dropped stands, rocks or tips.
//
// Everything is counted in whole numbers, so no verdict hangs on a rounding error. The seat is
// rigid, the feet stay where they land, and a tilt carries the center of weight sideways by its
// height times the slope.
import ./corners { Corner, Steps }

// The steps between one foot and the next.
pub const span = 8

// A plumb line is placed in finer units than steps. Each foot is this many of them from the middle
// of the chair, along each axis.
pub const foot_offset = 128
const units_per_step = 32

// Where a chair's weight is centered, in steps from the middle of its seat.
pub data Weight { x: Int = 0, y: Int = 0, above_seat: Int = 0 }
  where -4 < x < 4 and -4 < y < 4 and above_seat >= 0

// A chair with all of its legs set, over the ground that it's about to meet.
pub data Stance { ground: Steps, legs: Steps, weight: Weight } where legs.lowest() > 0

// The point on the ground that's straight below the center of weight.
pub data Plumb { x: Int, y: Int }

pub type Verdict = stands | rocks | tips

// `seat` has the heights of the seat's corners once the chair is down, or as it starts to go over.
// A chair that rocks swings from that toward `swing`, and gets there if that pose holds it too. For
// any other, the two are the same.
pub data Landing { verdict: Verdict, seat: Steps, swing: Steps }

// The height that each leg would hold its corner at, if its foot were on the ground.
pub fn Stance.reach(self) -> Steps { @ground.plus(@legs) }

pub fn Stance.touches(self, seat: Steps, corner: Corner) -> Bool {
  claim result == (seat.at(corner) - @legs.at(corner) == @ground.at(corner))

  seat.at(corner) == @reach().at(corner)
}

pub fn Stance.plumb(self, seat: Steps) -> Plumb {
  claim result.x == weight_x(self, seat) and result.y == weight_y(self, seat)

  // A tilt only ever carries the weight downhill.
  claim moves_downhill(@weight.x, result.x, seat.front_right - seat.front_left)
  claim moves_downhill(@weight.y, result.y, seat.back_left - seat.front_left)

  // This is four times the weight's height above the average foot. Dividing by four and by the
  // span is what makes 32 units to a step.
  height = @legs.total() + 4 * @weight.above_seat
  Plumb {
    x: units_per_step * @weight.x - height * seat.rise_x(),
    y: units_per_step * @weight.y - height * seat.rise_y(),
  }
}

// Whether one of the chair's poses holds it up. A weight that's exactly over an outer edge, between
// two neighboring feet, goes over.
pub fn Stance.holds(self, seat: Steps) -> Bool {
  claim if can_rest(self, seat) { result == is_supported(self, seat) }

  Plumb { x, y } = @plumb(seat)
  x.abs() < foot_offset and y.abs() < foot_offset
}

// Whether the weight is exactly over an outer edge, and beyond none.
pub fn Stance.is_on_edge(self, seat: Steps) -> Bool {
  spec across = 2 * weight_x(self, seat).abs()
  spec along = 2 * weight_y(self, seat).abs()
  claim result
    == ((across == in_units(span) and along <= in_units(span))
      or (along == in_units(span) and across <= in_units(span)))
  claim if result { not is_supported(self, seat) }

  Plumb { x, y } = @plumb(seat)
  max(x.abs(), y.abs()) == foot_offset
}

// The spec functions below say what a verdict means. They share no sums with the code, and no
// number but the span, which the picture is drawn to as well.

// A plumb line's units, for a distance in steps.
spec fn in_units(steps: Int) -> Int { 4 * span * steps }

spec fn moves_downhill(offset: Int, plumb: Int, rise: Int) -> Bool {
  (plumb < in_units(offset)) == (rise > 0) and (plumb > in_units(offset)) == (rise < 0)
}

// The steps of air under a foot.
spec fn air(stance: Stance, seat: Steps, corner: Corner) -> Int {
  seat.at(corner) - stance.legs.at(corner) - stance.ground.at(corner)
}

// A way for the chair to meet the ground: its seat is flat, no foot is below the surface, and at
// least three feet are on it.
spec fn is_pose(stance: Stance, seat: Steps) -> Bool {
  seat.front_left + seat.back_right == seat.front_right + seat.back_left
    and (every corner: Corner { air(stance, seat, corner) >= 0 })
    and (any loose: Corner {
      every corner: Corner { corner == loose or air(stance, seat, corner) == 0 }
    })
}

// Where the weight is along one axis, given its offset on the seat and how much the seat climbs.
spec fn weight_at(stance: Stance, offset: Int, rise: Int) -> Int {
  Steps { front_left, front_right, back_right, back_left } = stance.legs
  in_units(offset)
    - (front_left + front_right + back_right + back_left + 4 * stance.weight.above_seat) * rise
}

spec fn weight_x(stance: Stance, seat: Steps) -> Int {
  weight_at(stance, stance.weight.x, seat.front_right - seat.front_left)
}

spec fn weight_y(stance: Stance, seat: Steps) -> Int {
  weight_at(stance, stance.weight.y, seat.back_left - seat.front_left)
}

// A pose that the chair can rest in. If a foot is in the air, the weight has to be on the far side
// of the diagonal from it, or the chair would drop onto that foot.
spec fn can_rest(stance: Stance, seat: Steps) -> Bool {
  (x, y) = (weight_x(stance, seat), weight_y(stance, seat))
  is_pose(stance, seat)
    and (air(stance, seat, :front_left) == 0 or x + y >= 0)
    and (air(stance, seat, :back_right) == 0 or x + y <= 0)
    and (air(stance, seat, :front_right) == 0 or x <= y)
    and (air(stance, seat, :back_left) == 0 or x >= y)
}

// Whether the weight is over the feet that touch.
spec fn is_supported(stance: Stance, seat: Steps) -> Bool {
  can_rest(stance, seat)
    and -in_units(span) < 2 * weight_x(stance, seat) < in_units(span)
    and -in_units(span) < 2 * weight_y(stance, seat) < in_units(span)
}

// Whether a foot is in the air, and the weight is exactly on the diagonal of the other three.
spec fn is_on_diagonal(stance: Stance, seat: Steps) -> Bool {
  (x, y) = (weight_x(stance, seat), weight_y(stance, seat))
  (x == -y and air(stance, seat, :front_left) + air(stance, seat, :back_right) > 0)
    or (x == y and air(stance, seat, :front_right) + air(stance, seat, :back_left) > 0)
}

// Whether the weight takes the chair to this pose and to no other. A foot is in the air, and the
// weight is clear of the diagonal on the far side from it, both on the seat and in the pose.
spec fn is_pulled_into(stance: Stance, seat: Steps) -> Bool {
  (x, y, load) = (weight_x(stance, seat), weight_y(stance, seat), stance.weight)
  is_pose(stance, seat)
    and ((air(stance, seat, :front_left) > 0 and load.x + load.y > 0 and x + y > 0)
      or (air(stance, seat, :back_right) > 0 and load.x + load.y < 0 and x + y < 0)
      or (air(stance, seat, :front_right) > 0 and load.x < load.y and x < y)
      or (air(stance, seat, :back_left) > 0 and load.x > load.y and x > y))
}

// A pose that the chair's own weight can bring it down in.
spec fn can_come_down_in(stance: Stance, seat: Steps) -> Bool {
  can_rest(stance, seat)
    and (every other: Steps { other == seat or not is_pulled_into(stance, other) })
}

spec fn lifts_a_front_foot(stance: Stance, seat: Steps) -> Bool {
  air(stance, seat, :front_left) > 0 or air(stance, seat, :front_right) > 0
}

pub fn Stance.land(self) -> Landing {
  claim can_rest(self, result.seat) and can_rest(self, result.swing)
  claim (result.verdict == :rocks) == (result.seat != result.swing)
  claim (result.verdict == :tips) == not is_supported(self, result.seat)

  // A chair tips only from a pose that its own weight can bring it down in.
  claim if result.verdict == :tips { can_come_down_in(self, result.seat) }

  // It stays up only if every such pose holds it.
  claim if result.verdict == :rocks and not is_supported(self, result.swing) {
    is_pulled_into(self, result.seat)
  }

  claim every seat: Steps {
    if can_come_down_in(self, seat) and not is_supported(self, seat) { result.verdict == :tips }
  }

  // A chair that stays up has no other pose to rock or fall into.
  claim if result.verdict != :tips {
    every seat: Steps {
      if can_rest(self, seat) { seat == result.seat or seat == result.swing }
    }
  }

  // A weight that's exactly on the diagonal of three feet isn't enough to stand on.
  claim if result.verdict == :stands { not is_on_diagonal(self, result.seat) }

  // A chair that rocks is wedged in a pose that holds it, and the other is never flatter. So the
  // tea can go by `swing`.
  claim steepness(result.seat) <= steepness(result.swing)

  // If both hold it and they're as steep as each other, it's the one with a front foot in the air.
  claim if result.verdict == :rocks and is_supported(self, result.swing) {
    steepness(result.seat) < steepness(result.swing) or lifts_a_front_foot(self, result.seat)
  }

  // So is the pose that it goes over in, if it could go over in either.
  claim every seat: Steps {
    if can_come_down_in(self, seat) and not is_supported(self, seat) and seat != result.seat {
      lifts_a_front_foot(self, result.seat)
    }
  }

  // A player who fits all four legs is never robbed.
  claim if @reach().is_level() { result.verdict == :stands and result.seat == @reach() }

  // Nor does a chair tip if it can land level, with its weight inside the feet that touch.
  claim every seat: Steps {
    if seat.is_level() and is_supported(self, seat) and not is_on_diagonal(self, seat) {
      result.verdict != :tips
    }
  }

  // The chair rides on its higher diagonal, and one of the other two feet may be left in the air.
  loose: Corner = if @reach().twist() > 0 { :front_right } else { :front_left }
  proof rests_in_a_pose(self, loose)
  proof rests_in_a_pose(self, loose.opposite())
  one = @pose_without(loose)
  other = @pose_without(loose.opposite())
  prove every seat: Steps {
    if is_pose(self, seat) { seat == one or seat == other }
  }

  if one == other or not @stays_off(loose.opposite()) { return @come_down_to(one) }
  if not @stays_off(loose) { return @come_down_to(other) }
  proof a_pose_that_holds_is_no_steeper(self, one, other)
  proof a_pose_that_holds_is_no_steeper(self, other, one)
  if @is_pulled_off(loose) and not @holds(other) { return @rock_toward(one, other) }
  if @is_pulled_off(loose.opposite()) and not @holds(one) { return @rock_toward(other, one) }
  @rock_between(one, other)
}

// The seat when the chair is on its other three feet.
fn Stance.pose_without(self, loose: Corner) -> Steps {
  @reach().raised(loose, @reach().twist().abs())
}

// Whether the weight keeps that foot in the air, by being on the far side of the diagonal from it.
fn Stance.stays_off(self, loose: Corner) -> Bool {
  Plumb { x, y } = @plumb(@pose_without(loose))
  match loose {
    :front_left => x + y >= 0
    :back_right => x + y <= 0
    :front_right => x <= y
    :back_left => x >= y
  }
}

// Whether the chair can only come down with that foot in the air. It takes a weight that's clear of
// the diagonal on the far side, both where it sits on the seat and once the seat has tilted.
fn Stance.is_pulled_off(self, loose: Corner) -> Bool {
  Plumb { x, y } = @plumb(@pose_without(loose))
  is_past_diagonal(loose, @weight.x, @weight.y) and is_past_diagonal(loose, x, y)
}

fn is_past_diagonal(from: Corner, x: Int, y: Int) -> Bool {
  match from {
    :front_left => x + y > 0
    :back_right => x + y < 0
    :front_right => x < y
    :back_left => x > y
  }
}

// Tilting toward a foot carries the weight toward it too, so the chair can always rest in one of
// the two poses. If it can in only one, its weight is clear of the diagonal.
proof fn rests_in_a_pose(stance: Stance, loose: Corner) {
  claim stance.stays_off(loose) or stance.stays_off(loose.opposite())
  claim if stance.stays_off(loose) and not stance.stays_off(loose.opposite()) {
    not is_on_diagonal(stance, stance.pose_without(loose))
  }

  one = stance.pose_without(loose)
  other = stance.pose_without(loose.opposite())
  steeper_carries_further(stance, one, other)
  steeper_carries_further(stance, other, one)
}

// The weight starts out nearer to the third foot of the pose that it's pulled into. So it takes
// more of a tilt to carry it out past the other's.
proof fn a_pose_that_holds_is_no_steeper(stance: Stance, seat: Steps, swing: Steps) {
  require can_rest(stance, seat) and can_rest(stance, swing)
  claim if is_pulled_into(stance, seat)
      and is_supported(stance, seat)
      and not is_supported(stance, swing) {
    steepness(seat) <= steepness(swing)
  }

  if seat != swing {
    prove (seat.front_left == swing.front_left and seat.back_right == swing.back_right)
      or (seat.front_right == swing.front_right and seat.back_left == swing.back_left)
    carries_downhill(stance, seat, swing)
  }
}

// Along each diagonal, the sum of two tilts carries the weight downhill, and so does their
// difference.
proof fn carries_downhill(stance: Stance, one: Steps, other: Steps) {
  spec x = weight_x(stance, one) + weight_x(stance, other) - 2 * in_units(stance.weight.x)
  spec y = weight_y(stance, one) + weight_y(stance, other) - 2 * in_units(stance.weight.y)
  spec rise_x = one.front_right - one.front_left + other.front_right - other.front_left
  spec rise_y = one.back_left - one.front_left + other.back_left - other.front_left
  claim moves_downhill(0, x + y, rise_x + rise_y) and moves_downhill(0, x - y, rise_x - rise_y)

  spec shift_x = weight_x(stance, one) - weight_x(stance, other)
  spec shift_y = weight_y(stance, one) - weight_y(stance, other)
  spec turn_x = one.front_right - other.front_right + other.front_left - one.front_left
  spec turn_y = one.back_left - other.back_left + other.front_left - one.front_left
  claim moves_downhill(0, shift_x + shift_y, turn_x + turn_y)
    and moves_downhill(0, shift_x - shift_y, turn_x - turn_y)
}

proof fn steeper_carries_further(stance: Stance, one: Steps, other: Steps) {
  claim if one.rise_x() <= other.rise_x() { stance.plumb(one).x >= stance.plumb(other).x }
  claim if one.rise_y() <= other.rise_y() { stance.plumb(one).y >= stance.plumb(other).y }
}

fn Stance.come_down_to(self, seat: Steps) -> Landing {
  Landing { verdict: if @holds(seat) { :stands } else { :tips }, seat, swing: seat }
}

// The chair comes down in `seat`, and never gets as far as `swing`, which wouldn't hold it.
fn Stance.rock_toward(self, seat: Steps, swing: Steps) -> Landing {
  if @holds(seat) { Landing { verdict: :rocks, seat, swing } } else { @come_down_to(seat) }
}

// The chair goes over if either end of its swing is too far. Otherwise it ends at the flatter one.
fn Stance.rock_between(self, one: Steps, other: Steps) -> Landing {
  if not @holds(one) { return @come_down_to(one) }
  if not @holds(other) { return @come_down_to(other) }
  if tilt(one) <= tilt(other) {
    Landing { verdict: :rocks, seat: one, swing: other }
  } else {
    Landing { verdict: :rocks, seat: other, swing: one }
  }
}

fn tilt(seat: Steps) -> Int { seat.highest() - seat.lowest() }

// The steps from a seat's lowest corner up to its highest.
spec fn steepness(seat: Steps) -> Int {
  Steps { front_left, front_right, back_right, back_left } = seat
  max(max(front_left, front_right), max(back_right, back_left))
    - min(min(front_left, front_right), min(back_right, back_left))
}

pub const full_cup = 100

// The percentage of the tea that's still in the cup. Each step of tilt spills some, and so does
// rocking, but only a fall empties it.
pub fn Landing.tea(self) -> Int {
  claim 0 <= result <= full_cup
  claim (result == full_cup) == (@verdict == :stands and @seat.is_level())
  claim (result == 0) == (@verdict == :tips)
  claim if @verdict == :stands { result == max(100 - 20 * steepness(@seat), 10) }
  claim if @verdict == :rocks { result == max(90 - 20 * steepness(@swing), 10) }

  match @verdict {
    :stands => max(full_cup - 20 * tilt(@seat), 10)
    :rocks => max(full_cup - 20 * tilt(@swing) - 10, 10)
    :tips => 0
  }
}

// The rules below compare two chairs. They'd catch a slip that the code and its spec both made.

spec fn mirrored(steps: Steps) -> Steps {
  Steps(steps.front_right, steps.front_left, steps.back_left, steps.back_right)
}

spec fn is_mirror_image(one: Stance, other: Stance) -> Bool {
  other.ground == mirrored(one.ground)
    and other.legs == mirrored(one.legs)
    and other.weight.x == -one.weight.x
    and other.weight.y == one.weight.y
    and other.weight.above_seat == one.weight.above_seat
}

// The left is treated no worse than the right.
pub proof fn a_mirror_changes_no_verdict(one: Stance, other: Stance) {
  require is_mirror_image(one, other)
  claim one.land().verdict == other.land().verdict

  a_mirror_saves_no_fall(one, other)
  a_mirror_saves_no_fall(other, one)
  a_mirror_changes_no_pose(one, other, one.land().seat)
  a_mirror_changes_no_pose(one, other, one.land().swing)
  a_mirror_changes_no_pose(other, one, other.land().seat)
  a_mirror_changes_no_pose(other, one, other.land().swing)
}

proof fn a_mirror_saves_no_fall(one: Stance, other: Stance) {
  require is_mirror_image(one, other)
  claim if one.land().verdict == :tips { other.land().verdict == :tips }

  (fall, landing) = (one.land(), other.land())
  if fall.verdict == :tips and landing.verdict != :tips {
    a_mirror_changes_no_pose(one, other, fall.seat)
    a_mirror_changes_no_pose(other, one, landing.seat)

    // Only its weight could have kept the image up, and that would have kept this chair up too.
    prove is_pulled_into(one, mirrored(landing.seat))
  }
}

proof fn a_mirror_changes_no_pose(one: Stance, other: Stance, seat: Steps) {
  require is_mirror_image(one, other) and can_rest(one, seat)
  claim can_rest(other, mirrored(seat))
  claim is_supported(one, seat) == is_supported(other, mirrored(seat))
  claim is_pulled_into(one, seat) == is_pulled_into(other, mirrored(seat))
}

// Rocking never saves tea that standing still in either of its poses would spill.
pub proof fn rocking_saves_no_tea(stance: Stance, still: Landing) {
  require still.verdict == :stands
  require still.seat == stance.land().seat or still.seat == stance.land().swing
  claim stance.land().tea() <= still.tea()
}
