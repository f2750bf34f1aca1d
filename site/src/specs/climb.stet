// What the claims in climb.stet mean. None of this runs, but a claim is only as right as these
// definitions, so they have to be read and trusted.
part of climb

spec fn Climb.left_column(self) -> Column {
  if @place == 0 { @night.start } else { @night.places[@place - 1].column }
}

spec fn Climb.right_column(self) -> Column { @night.places[@place].column }

spec fn is_on(front: Int, back: Int, column: Column) -> Bool {
  front == column.stair + column.front.height and back == column.stair + column.back.height
}

spec fn is_on_or_above(front: Int, back: Int, column: Column) -> Bool {
  front >= column.stair + column.front.height and back >= column.stair + column.back.height
}

// Whether the chair has just arrived, and floats where its place says.
spec fn Climb.has_new_chair(self) -> Bool {
  @chair.set_count == 0
    and @chair.legs == Steps.even(stub)
    and @chair.hover == @chair.aim + @night.places[@place].drop
}

spec fn has_same_job(one: Chair, other: Chair) -> Bool {
  one.ground == other.ground and one.aim == other.aim and one.first == other.first
}

// Whether the floating chair has an earlier one under all four feet, or has it under its left two
// and the next column under its right two.
spec fn Climb.stands_on(self, earlier: Attempt) -> Bool {
  below = earlier.ground_after()
  if @place == earlier.place { return @chair.ground == below }
  @place == earlier.place + 1
    and @chair.ground.front_left == below.front_right
    and @chair.ground.back_left == below.back_right
    and is_on(@chair.ground.front_right, @chair.ground.back_right, @right_column())
}

// These two say what's scored, without the code's helpers.
spec fn Climb.caught_sugar_at(self, place: Int) -> Bool {
  any attempt in @attempts {
    Stance { ground, legs, .. } = attempt.stance
    attempt.place == place
      and attempt.landing.verdict != :tips
      and ground.at(attempt.first) + legs.at(attempt.first) == attempt.aim
  }
}

spec fn kept_its_tea(attempt: Attempt) -> Bool {
  attempt.landing.verdict == :stands and attempt.landing.seat.is_level()
}

// A player can't get by without judging, by holding every leg until it stops.
pub proof fn legs_at_their_limits_spill(climb: Climb) {
  require every corner: Corner { climb.chair.reach(corner) == climb.chair.limit(corner) }
  claim if climb.attempt() is some(attempt) { attempt.landing.tea() < full_cup }
}
