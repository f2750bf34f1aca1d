// Steps toward the claims of balance.stet. None of this runs, and the prover checks all of it, so
// none of it has to be trusted.
part of balance

// Tilting toward a foot carries the weight toward it too, so the chair can always rest in one of
// the two poses. If it can in only one, its weight is clear of the diagonal.
proof fn rests_in_a_pose(stance: Stance, loose: Corner) {
  claim stance.can_rest_without(loose) or stance.can_rest_without(loose.opposite())
  claim if stance.can_rest_without(loose) and not stance.can_rest_without(loose.opposite()) {
    not is_on_diagonal(stance, stance.pose_without(loose))
  }

  one = stance.pose_without(loose)
  other = stance.pose_without(loose.opposite())
  steeper_carries_further(stance, one, other)
  steeper_carries_further(stance, other, one)
}

// The weight starts out nearer to the third foot of the pose that's its only way down. So it takes
// more of a tilt to carry it out past the other's.
proof fn a_pose_that_holds_is_no_steeper(stance: Stance, seat: Steps, swing: Steps) {
  require can_rest(stance, seat) and can_rest(stance, swing)
  claim if is_only_way_down(stance, seat)
      and is_supported(stance, seat)
      and not is_supported(stance, swing) {
    steepness(seat) <= steepness(swing)
  }

  if seat != swing {
    prove (seat.front_left == swing.front_left and seat.back_right == swing.back_right)
      or (seat.front_right == swing.front_right and seat.back_left == swing.back_left)
    carries_downhill(stance, seat, swing)
  }
}

// Along each diagonal, the sum of two tilts carries the weight downhill, and so does their
// difference.
proof fn carries_downhill(stance: Stance, one: Steps, other: Steps) {
  spec x = weight_x(stance, one) + weight_x(stance, other) - 2 * in_units(stance.weight.x)
  spec y = weight_y(stance, one) + weight_y(stance, other) - 2 * in_units(stance.weight.y)
  spec rise_x = one.front_right - one.front_left + other.front_right - other.front_left
  spec rise_y = one.back_left - one.front_left + other.back_left - other.front_left
  claim moves_downhill(0, x + y, rise_x + rise_y) and moves_downhill(0, x - y, rise_x - rise_y)

  spec shift_x = weight_x(stance, one) - weight_x(stance, other)
  spec shift_y = weight_y(stance, one) - weight_y(stance, other)
  spec turn_x = one.front_right - other.front_right + other.front_left - one.front_left
  spec turn_y = one.back_left - other.back_left + other.front_left - one.front_left
  claim moves_downhill(0, shift_x + shift_y, turn_x + turn_y)
    and moves_downhill(0, shift_x - shift_y, turn_x - turn_y)
}

proof fn steeper_carries_further(stance: Stance, one: Steps, other: Steps) {
  claim if one.rise_x() <= other.rise_x() { stance.plumb(one).x >= stance.plumb(other).x }
  claim if one.rise_y() <= other.rise_y() { stance.plumb(one).y >= stance.plumb(other).y }
}

proof fn a_mirror_saves_no_fall(one: Stance, other: Stance) {
  require is_mirror_image(one, other)
  claim if one.land().verdict == :tips { other.land().verdict == :tips }

  (fall, landing) = (one.land(), other.land())
  if fall.verdict == :tips and landing.verdict != :tips {
    a_mirror_changes_no_pose(one, other, fall.seat)
    a_mirror_changes_no_pose(other, one, landing.seat)

    // Only its weight could have kept the image up, and that would have kept this chair up too.
    prove is_only_way_down(one, mirrored(landing.seat))
  }
}

proof fn a_mirror_changes_no_pose(one: Stance, other: Stance, seat: Steps) {
  require is_mirror_image(one, other) and can_rest(one, seat)
  claim can_rest(other, mirrored(seat))
  claim is_supported(one, seat) == is_supported(other, mirrored(seat))
  claim is_only_way_down(one, seat) == is_only_way_down(other, mirrored(seat))
}
