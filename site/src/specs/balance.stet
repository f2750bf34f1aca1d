// What the claims in balance.stet mean. None of this runs, but a claim is only as right as these
// definitions, so they have to be read and trusted.
//
// They share no sums with the code, and no number but the span, which the picture is drawn to as
// well.
part of balance

// A plumb line's units, for a distance in steps.
spec fn in_units(steps: Int) -> Int { 4 * span * steps }

spec fn moves_downhill(offset: Int, plumb: Int, rise: Int) -> Bool {
  (plumb < in_units(offset)) == (rise > 0) and (plumb > in_units(offset)) == (rise < 0)
}

// The steps of air under a foot.
spec fn air(stance: Stance, seat: Steps, corner: Corner) -> Int {
  seat.at(corner) - stance.legs.at(corner) - stance.ground.at(corner)
}

// A way for the chair to meet the ground: its seat is flat, no foot is below the surface, and at
// least three feet are on it.
spec fn is_pose(stance: Stance, seat: Steps) -> Bool {
  seat.front_left + seat.back_right == seat.front_right + seat.back_left
    and (every corner: Corner { air(stance, seat, corner) >= 0 })
    and (any loose: Corner {
      every corner: Corner { corner == loose or air(stance, seat, corner) == 0 }
    })
}

// Where the weight is along one axis, given its offset on the seat and how much the seat climbs.
spec fn weight_at(stance: Stance, offset: Int, rise: Int) -> Int {
  Steps { front_left, front_right, back_right, back_left } = stance.legs
  in_units(offset)
    - (front_left + front_right + back_right + back_left + 4 * stance.weight.above_seat) * rise
}

spec fn weight_x(stance: Stance, seat: Steps) -> Int {
  weight_at(stance, stance.weight.x, seat.front_right - seat.front_left)
}

spec fn weight_y(stance: Stance, seat: Steps) -> Int {
  weight_at(stance, stance.weight.y, seat.back_left - seat.front_left)
}

// A pose that the chair can rest in. If a foot is in the air, the weight has to be on the far side
// of the diagonal from it, or the chair would drop onto that foot.
spec fn can_rest(stance: Stance, seat: Steps) -> Bool {
  (x, y) = (weight_x(stance, seat), weight_y(stance, seat))
  is_pose(stance, seat)
    and (air(stance, seat, :front_left) == 0 or x + y >= 0)
    and (air(stance, seat, :back_right) == 0 or x + y <= 0)
    and (air(stance, seat, :front_right) == 0 or x <= y)
    and (air(stance, seat, :back_left) == 0 or x >= y)
}

// Whether the weight is over the feet that touch.
spec fn is_supported(stance: Stance, seat: Steps) -> Bool {
  can_rest(stance, seat)
    and -in_units(span) < 2 * weight_x(stance, seat) < in_units(span)
    and -in_units(span) < 2 * weight_y(stance, seat) < in_units(span)
}

// Whether a foot is in the air, and the weight is exactly on the diagonal of the other three.
spec fn is_on_diagonal(stance: Stance, seat: Steps) -> Bool {
  (x, y) = (weight_x(stance, seat), weight_y(stance, seat))
  (x == -y and air(stance, seat, :front_left) + air(stance, seat, :back_right) > 0)
    or (x == y and air(stance, seat, :front_right) + air(stance, seat, :back_left) > 0)
}

// Whether the weight takes the chair to this pose and to no other. A foot is in the air, and the
// weight is clear of the diagonal on the far side from it, both on the seat and in the pose.
spec fn is_only_way_down(stance: Stance, seat: Steps) -> Bool {
  (x, y, load) = (weight_x(stance, seat), weight_y(stance, seat), stance.weight)
  is_pose(stance, seat)
    and ((air(stance, seat, :front_left) > 0 and load.x + load.y > 0 and x + y > 0)
      or (air(stance, seat, :back_right) > 0 and load.x + load.y < 0 and x + y < 0)
      or (air(stance, seat, :front_right) > 0 and load.x < load.y and x < y)
      or (air(stance, seat, :back_left) > 0 and load.x > load.y and x > y))
}

// A pose that the chair's own weight can bring it down in.
spec fn can_come_down_in(stance: Stance, seat: Steps) -> Bool {
  can_rest(stance, seat)
    and (every other: Steps { other == seat or not is_only_way_down(stance, other) })
}

spec fn lifts_a_front_foot(stance: Stance, seat: Steps) -> Bool {
  air(stance, seat, :front_left) > 0 or air(stance, seat, :front_right) > 0
}

// The steps from a seat's lowest corner up to its highest.
spec fn steepness(seat: Steps) -> Int {
  Steps { front_left, front_right, back_right, back_left } = seat
  max(max(front_left, front_right), max(back_right, back_left))
    - min(min(front_left, front_right), min(back_right, back_left))
}

// The rules below compare two chairs. They'd catch a slip that the code and its spec both made.

spec fn mirrored(steps: Steps) -> Steps {
  Steps(steps.front_right, steps.front_left, steps.back_left, steps.back_right)
}

spec fn is_mirror_image(one: Stance, other: Stance) -> Bool {
  other.ground == mirrored(one.ground)
    and other.legs == mirrored(one.legs)
    and other.weight.x == -one.weight.x
    and other.weight.y == one.weight.y
    and other.weight.above_seat == one.weight.above_seat
}

// The left is treated no worse than the right.
pub proof fn a_mirror_changes_no_verdict(one: Stance, other: Stance) {
  require is_mirror_image(one, other)
  claim one.land().verdict == other.land().verdict

  a_mirror_saves_no_fall(one, other)
  a_mirror_saves_no_fall(other, one)
  a_mirror_changes_no_pose(one, other, one.land().seat)
  a_mirror_changes_no_pose(one, other, one.land().swing)
  a_mirror_changes_no_pose(other, one, other.land().seat)
  a_mirror_changes_no_pose(other, one, other.land().swing)
}

// Rocking never saves tea that standing still in either of its poses would spill.
pub proof fn rocking_saves_no_tea(stance: Stance, still: Landing) {
  require still.verdict == :stands
  require still.seat == stance.land().seat or still.seat == stance.land().swing
  claim stance.land().tea() <= still.tea()
}
