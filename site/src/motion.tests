// How a chair drops, rocks and braces, and that every rule of motion/ holds in the specials too.
import ./corners { Corner }
import ./figure { floating }
import ./helpers/by_rules {
  Miss, fitted_to, landing_on, near_the_top, pose, set_nearest, try_near_misses,
  try_near_misses_all_night,
}
import ./motion/leaning { expect_corners_clear }
import ./motion/obstacles {
  expect_legs_clear, expect_out_of_earlier_seats, expect_out_of_shelf, is_in_shelf,
}
import ./motion/toppling { expect_a_foot_down, expect_a_plain_fall, expect_readable }
import ./night { SpecialNumber }
import ./space { Point, under }
import ./special
import ./week

fn first_chair(misses: [Int], time: F64) -> Figure {
  var climb = Climb(week.night_of(:monday))
  set_nearest(edit climb, misses)
  pose(climb, time)
}

test "a chair that fits drops from where it floated onto all four feet" {
  expect first_chair([0, 0, 0, 0], 0.0).feet.map(foot => foot.z) == [3.0, 5.0, 5.0, 3.0]
  expect first_chair([0, 0, 0, 0], settled_at).feet.map(foot => foot.z) == [0.0, 2.0, 2.0, 0.0]
}

test "a rocking chair keeps its diagonal down, and lifts the other two feet in turn" {
  // The front left leg is a step short.
  expect first_chair([0, 0, 0, -1], settled_at).feet.map(foot => foot.z) == [1.0, 2.0, 2.0, 0.0]
  expect first_chair([0, 0, 0, -1], 1000.0).feet.map(foot => foot.z) == [0.0, 2.0, 3.0, 0.0]
}

// Every rocking chair is seen to lift a foot. Just one that both poses hold gets to its other.
fn expect_a_fitting_swing(climb: Climb) {
  Attempt { stance, landing, .. } = climb.attempt() else return
  if landing.verdict != :rocks { return }
  third = Corner.all.max_by(corner => landing.swing.at(corner) - landing.seat.at(corner)) else never
  full_lift = F64(landing.swing.at(third) - landing.seat.at(third))
  lifts = List.filled_by(80, frame => {
    pose(climb, settled_at + 20.0 * F64(frame)).foot(third).z - F64(stance.ground.at(third))
  })

  lift = lifts.max() else never
  if stance.holds(landing.swing) {
    expect lift.is_near(full_lift, 0.001)
    return
  }

  expect 0.29 < lift <= full_lift / 2.0 + 0.001

  // Its weight stays over its feet, whose outer sides are 4.55 steps from the middle.
  (from, to) = (stance.plumb(landing.seat), stance.plumb(landing.swing))
  for (start, end) in [(from.x, to.x), (from.y, to.y)] {
    expect (F64(start) + F64(end - start) * lift / full_lift).abs() < 4.55 * 32.0
  }
}

test "all week, a rocking chair swings all the way just if its other pose holds it" {
  set_time_limit(120s)
  try_near_misses_all_night(week.nights[each(0..7)], (tried, _) => expect_a_fitting_swing(tried))
}

test "a chair whose weight is all but over an edge is still seen to swing" {
  expect_a_fitting_swing(landing_on(:thursday, [[9, 8, 7, 7]]))
}

fn is_at(one: Point, other: Point) -> Bool { (one - other).length() < 0.001 }

test "a chair that stays up ends its landing in the pose that the rules wedge it in" {
  set_time_limit(120s)
  try_near_misses(near_the_top(week.nights[each(0..7)], each(0, 1)), true, (tried, attempt) => {
    if attempt.landing.verdict == :tips { return }
    for body in [pose(tried, duration(attempt)), braced(attempt)] {
      for corner in Corner.all {
        top = F64(attempt.ground_after().at(corner))
        leg = F64(attempt.stance.legs.at(corner))
        expect is_at(body.hip(corner) + body.up, under(attempt.place, corner, top))
        expect is_at(body.foot(corner), under(attempt.place, corner, top - 1.0 - leg))
      }
    }
  })
}

fn expect_the_weeks_rules(climb: Climb, attempt: Attempt) {
  expect not is_in_shelf(floating(climb.place, climb.chair), climb.night)
  expect_legs_clear(climb)
  expect_corners_clear(climb, 100)
  expect_out_of_earlier_seats(climb)
  expect_out_of_shelf(climb, 140)
  expect_a_foot_down(climb)
  expect_readable(climb, attempt)
}

type PlaceNumber = Int where 0 <= it < 7

test "a special's near misses are drawn by the week's rules" (
  number: SpecialNumber,
  place: PlaceNumber,
) {
  set_time_limit(120s)
  try_near_misses(fitted_to(special.night_of(number), place), true, (tried, attempt) => {
    expect_the_weeks_rules(tried, attempt)
    expect_a_fitting_swing(tried)
    expect_a_plain_fall(tried, attempt)
  })
}

test "a special's chairs whose legs are far off are drawn by the week's rules" (
  number: SpecialNumber,
  place: PlaceNumber,
  chairs: List<[Miss; 4]>,
) {
  set_time_limit(120s)
  var climb = fitted_to(special.night_of(number), place)
  for misses in chairs {
    set_nearest(edit climb, misses)
    if climb.attempt() is some(attempt) { expect_the_weeks_rules(climb, attempt) }
    climb.drop_chair()
  }
}
