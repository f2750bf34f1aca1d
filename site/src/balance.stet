// Decides whether a chair that has been dropped stands, rocks or tips.
//
// Everything is counted in whole numbers, so no verdict hangs on a rounding error. The seat is
// rigid, the feet stay where they land, and a tilt carries the center of weight sideways by its
// height times the slope.
//
// This file has the code that runs, and its claims. The words that those use are defined in
// specs/balance.stet, and the steps that prove them are in lemmas/balance.stet.
import ./corners { Corner, Steps }

part specs/balance, lemmas/balance

// The steps between one foot and the next.
pub const span = 8

// A plumb line is placed in finer units than steps. Each foot is this many of them from the middle
// of the chair, along each axis.
pub const foot_offset = 128
const units_per_step = 32

// Where a chair's weight is centered, in steps from the middle of its seat.
pub data Weight { x: Int = 0, y: Int = 0, above_seat: Int = 0 }
  where -4 < x < 4 and -4 < y < 4 and above_seat >= 0

// A chair with all of its legs set, over the ground that it's about to meet.
pub data Stance { ground: Steps, legs: Steps, weight: Weight } where legs.lowest() > 0

// The point on the ground that's straight below the center of weight.
pub data Plumb { x: Int, y: Int }

pub type Verdict = stands | rocks | tips

// `seat` has the heights of the seat's corners once the chair is down, or as it starts to go over.
// A chair that rocks swings from that toward `swing`, and gets there if that pose holds it too. For
// any other, the two are the same.
pub data Landing { verdict: Verdict, seat: Steps, swing: Steps }

// The height that each leg would hold its corner at, if its foot were on the ground.
pub fn Stance.reach(self) -> Steps { @ground.plus(@legs) }

pub fn Stance.touches(self, seat: Steps, corner: Corner) -> Bool {
  claim result == (seat.at(corner) - @legs.at(corner) == @ground.at(corner))

  seat.at(corner) == @reach().at(corner)
}

pub fn Stance.plumb(self, seat: Steps) -> Plumb {
  claim result.x == weight_x(self, seat) and result.y == weight_y(self, seat)

  // A tilt only ever carries the weight downhill.
  claim moves_downhill(@weight.x, result.x, seat.front_right - seat.front_left)
  claim moves_downhill(@weight.y, result.y, seat.back_left - seat.front_left)

  // This is four times the weight's height above the average foot. Dividing by four and by the
  // span is what makes 32 units to a step.
  height = @legs.total() + 4 * @weight.above_seat
  Plumb {
    x: units_per_step * @weight.x - height * seat.rise_x(),
    y: units_per_step * @weight.y - height * seat.rise_y(),
  }
}

// Whether one of the chair's poses holds it up. A weight that's exactly over an outer edge, between
// two neighboring feet, goes over.
pub fn Stance.holds(self, seat: Steps) -> Bool {
  claim if can_rest(self, seat) { result == is_supported(self, seat) }

  Plumb { x, y } = @plumb(seat)
  x.abs() < foot_offset and y.abs() < foot_offset
}

// Whether the weight is exactly over an outer edge, and beyond none.
pub fn Stance.is_on_edge(self, seat: Steps) -> Bool {
  spec across = 2 * weight_x(self, seat).abs()
  spec along = 2 * weight_y(self, seat).abs()
  claim result
    == ((across == in_units(span) and along <= in_units(span))
      or (along == in_units(span) and across <= in_units(span)))
  claim if result { not is_supported(self, seat) }

  Plumb { x, y } = @plumb(seat)
  max(x.abs(), y.abs()) == foot_offset
}

pub fn Stance.land(self) -> Landing {
  claim can_rest(self, result.seat) and can_rest(self, result.swing)
  claim (result.verdict == :rocks) == (result.seat != result.swing)
  claim (result.verdict == :tips) == not is_supported(self, result.seat)

  // A chair tips only from a pose that its own weight can bring it down in.
  claim if result.verdict == :tips { can_come_down_in(self, result.seat) }

  // It stays up only if every such pose holds it.
  claim if result.verdict == :rocks and not is_supported(self, result.swing) {
    is_only_way_down(self, result.seat)
  }

  claim every seat: Steps {
    if can_come_down_in(self, seat) and not is_supported(self, seat) { result.verdict == :tips }
  }

  // A chair that stays up has no other pose to rock or fall into.
  claim if result.verdict != :tips {
    every seat: Steps {
      if can_rest(self, seat) { seat == result.seat or seat == result.swing }
    }
  }

  // A weight that's exactly on the diagonal of three feet isn't enough to stand on.
  claim if result.verdict == :stands { not is_on_diagonal(self, result.seat) }

  // A chair that rocks is wedged in a pose that holds it, and the other is never flatter. So the
  // tea can go by `swing`.
  claim steepness(result.seat) <= steepness(result.swing)

  // If both hold it and they're as steep as each other, it's the one with a front foot in the air.
  claim if result.verdict == :rocks and is_supported(self, result.swing) {
    steepness(result.seat) < steepness(result.swing) or lifts_a_front_foot(self, result.seat)
  }

  // So is the pose that it goes over in, if it could go over in either.
  claim every seat: Steps {
    if can_come_down_in(self, seat) and not is_supported(self, seat) and seat != result.seat {
      lifts_a_front_foot(self, result.seat)
    }
  }

  // A player who fits all four legs is never robbed.
  claim if @reach().is_level() { result.verdict == :stands and result.seat == @reach() }

  // Nor does a chair tip if it can land level, with its weight inside the feet that touch.
  claim every seat: Steps {
    if seat.is_level() and is_supported(self, seat) and not is_on_diagonal(self, seat) {
      result.verdict != :tips
    }
  }

  // The chair rides on its higher diagonal, and one of the other two feet may be left in the air.
  loose: Corner = if @reach().twist() > 0 { :front_right } else { :front_left }
  proof rests_in_a_pose(self, loose)
  proof rests_in_a_pose(self, loose.opposite())
  one = @pose_without(loose)
  other = @pose_without(loose.opposite())
  prove every seat: Steps {
    if is_pose(self, seat) { seat == one or seat == other }
  }

  if one == other or not @can_rest_without(loose.opposite()) { return @come_down_to(one) }
  if not @can_rest_without(loose) { return @come_down_to(other) }
  proof a_pose_that_holds_is_no_steeper(self, one, other)
  proof a_pose_that_holds_is_no_steeper(self, other, one)
  if @must_lift(loose) and not @holds(other) { return @rock_toward(one, other) }
  if @must_lift(loose.opposite()) and not @holds(one) { return @rock_toward(other, one) }
  @rock_between(one, other)
}

// The seat when the chair is on its other three feet.
fn Stance.pose_without(self, loose: Corner) -> Steps {
  @reach().raised(loose, @reach().twist().abs())
}

// Whether the weight keeps that foot in the air, by being on the far side of the diagonal from it.
fn Stance.can_rest_without(self, loose: Corner) -> Bool {
  Plumb { x, y } = @plumb(@pose_without(loose))
  match loose {
    :front_left => x + y >= 0
    :back_right => x + y <= 0
    :front_right => x <= y
    :back_left => x >= y
  }
}

// Whether the chair can only come down with that foot in the air. It takes a weight that's clear of
// the diagonal on the far side, both where it sits on the seat and once the seat has tilted.
fn Stance.must_lift(self, loose: Corner) -> Bool {
  Plumb { x, y } = @plumb(@pose_without(loose))
  is_past_diagonal(loose, @weight.x, @weight.y) and is_past_diagonal(loose, x, y)
}

fn is_past_diagonal(from: Corner, x: Int, y: Int) -> Bool {
  match from {
    :front_left => x + y > 0
    :back_right => x + y < 0
    :front_right => x < y
    :back_left => x > y
  }
}

fn Stance.come_down_to(self, seat: Steps) -> Landing {
  Landing { verdict: if @holds(seat) { :stands } else { :tips }, seat, swing: seat }
}

// The chair comes down in `seat`, and never gets as far as `swing`, which wouldn't hold it.
fn Stance.rock_toward(self, seat: Steps, swing: Steps) -> Landing {
  if @holds(seat) { Landing { verdict: :rocks, seat, swing } } else { @come_down_to(seat) }
}

// The chair goes over if either end of its swing is too far. Otherwise it ends at the flatter one.
fn Stance.rock_between(self, one: Steps, other: Steps) -> Landing {
  if not @holds(one) { return @come_down_to(one) }
  if not @holds(other) { return @come_down_to(other) }
  if tilt(one) <= tilt(other) {
    Landing { verdict: :rocks, seat: one, swing: other }
  } else {
    Landing { verdict: :rocks, seat: other, swing: one }
  }
}

fn tilt(seat: Steps) -> Int { seat.highest() - seat.lowest() }

pub const full_cup = 100

// The percentage of the tea that's still in the cup. Each step of tilt spills some, and so does
// rocking, but only a fall empties it.
pub fn Landing.tea(self) -> Int {
  claim 0 <= result <= full_cup
  claim (result == full_cup) == (@verdict == :stands and @seat.is_level())
  claim (result == 0) == (@verdict == :tips)
  claim if @verdict == :stands { result == max(100 - 20 * steepness(@seat), 10) }
  claim if @verdict == :rocks { result == max(90 - 20 * steepness(@swing), 10) }

  match @verdict {
    :stands => max(full_cup - 20 * tilt(@seat), 10)
    :rocks => max(full_cup - 20 * tilt(@swing) - 10, 10)
    :tips => 0
  }
}
