// Which way a chair goes over and how far, and that it stays on the ground as it does.
import ../camera { flatten }
import ../helpers/by_rules {
  Miss, PlacesShort, landing_on, near_the_top, pose, set_nearest, try_near_misses,
  try_near_misses_all_night,
}
import ../motion { cup_at, fallen_at, settled_at, touches_at }
import ../night { Day }
import ../surface { Surface }
import ../week

// The share of an upright back's area that this one has in the picture. It's negative from behind.
fn back_area(figure: Figure) -> F64 {
  (right, up) = (flatten(figure.right), flatten(figure.up))
  right.y * up.x - right.x * up.y
}

pub fn expect_readable(climb: Climb, attempt: Attempt) {
  for time in [settled_at, 1000.0, 1300.0, fallen_at] { expect back_area(pose(climb, time)) > 0.4 }
  body = pose(climb, fallen_at)
  cup = cup_at(attempt, body, fallen_at)
  if attempt.landing.verdict != :tips {
    expect cup.foot == body.saucer() and cup.axis.dot(body.up) > 0.999
    return
  }

  // It ends up leaning to within 30 degrees of the way that its weight went.
  plumb = attempt.stance.plumb(attempt.landing.seat)
  way = point(F64(plumb.x), F64(plumb.y), 0.0).normalize_or_zero()
  expect point(body.up.x, body.up.y, 0.0).normalize_or_zero().dot(way) > 0.866

  // It turns by no more than 42 degrees.
  expect pose(climb, settled_at).up.dot(body.up) > 42.01.to_radians().cos()

  // Its cup lies on its side, too far over to hold any tea.
  expect cup.axis.z < 0.1 and (cup.mouth() - cup.foot).dot(way) > 0.0
}

test "all week, a chair keeps its face in sight, and falls the way that its weight went" {
  set_time_limit(120s)
  try_near_misses_all_night(
    week.nights[each(0..7)],
    (tried, attempt) => expect_readable(tried, attempt),
  )
}

test "a chair whose legs are far off keeps its face in sight, and falls the way its weight went" (
  day: Day,
  chairs: List<[Miss; 4]>,
) {
  set_time_limit(120s)
  var climb = Climb(week.night_of(day))
  for misses in chairs {
    set_nearest(edit climb, misses)
    if climb.attempt() is some(attempt) { expect_readable(climb, attempt) }
    climb.drop_chair()
  }
}

test "a chair whose left legs are far too short falls to the left" {
  fallen = pose(landing_on(:monday, [[8, 8, 6, 6]]), fallen_at)
  expect fallen.middle.x < 4.0 and fallen.up.x < -0.7
}

test "a chair with nothing in its way turns by the whole 42 degrees" {
  // Friday's first chair is a stool, so it goes straight over to the left.
  climb = landing_on(:friday, [[9, 9, 6, 6]])
  (start, end) = (pose(climb, settled_at), pose(climb, fallen_at))
  expect start.up.dot(end.up).acos().to_degrees().is_near(42.0, 0.01)
}

test "a chair that tips straight into the next crate is seen to fall" {
  climb = landing_on(:thursday, [[7, 8, 11, 10], [6, 8, 8, 7]])
  expect pose(climb, settled_at).up.dot(pose(climb, fallen_at).up) < 0.97
  expect_readable(climb, climb.attempt() else panic("all four legs are set"))
}

pub fn expect_a_plain_fall(climb: Climb, attempt: Attempt) {
  if attempt.landing.verdict != :tips { return }
  poses = List.filled_by(36, frame => pose(climb, settled_at + 20.0 * F64(frame)))
  expect poses[0].up.dot(poses[35].up) < 0.97
  for frame in 1..poses.size {
    expect (poses[frame].middle - poses[frame - 1].middle).length() < 1.6
  }
}

test "all week, a near miss that tips turns by 14 degrees or more, and doesn't jump" {
  set_time_limit(120s)
  try_near_misses_all_night(
    week.nights[each(0..7)],
    (tried, attempt) => expect_a_plain_fall(tried, attempt),
  )
}

test "the shelf keeps no last chair from falling, and makes none jump" {
  set_time_limit(120s)
  try_near_misses(near_the_top(week.nights[each(0..7)], 0), false, (tried, attempt) => {
    expect_readable(tried, attempt)
    poses = List.filled_by(36, frame => pose(tried, settled_at + 20.0 * F64(frame)))
    for frame in 1..poses.size {
      expect (poses[frame].middle - poses[frame - 1].middle).length() < 1.6
    }

    // It turns by 15 degrees or more, to end at least 40 degrees from upright.
    if attempt.landing.verdict == :tips {
      expect poses[0].up.dot(poses[35].up) < 0.97 and poses[35].up.z < 0.77
    }
  })
}

test "a chair with one very short leg falls on the ground, and not in the air" {
  climb = landing_on(:monday, [[8, 14, 12, 5]])
  body = pose(climb, fallen_at)
  air = Corner.all.map(corner => body.foot(corner).z - F64(climb.chair.ground.at(corner)))
  expect air.any(steps => steps < 0.05)
}

pub fn expect_a_foot_down(climb: Climb) {
  if climb.attempt() is none { return }
  surface = Surface(climb)
  for time in [touches_at, 650.0, 730.0, settled_at, 950.0, 1100.0, 1300.0, fallen_at, 2600.0] {
    air = pose(climb, time).feet
      .map(it => it.z - surface.height_at(it.x, it.y) - surface.rise(it, it))
    expect air.any(steps => steps.abs() < 0.05)
  }
}

test "all week, a chair that has come down keeps a foot on the ground" {
  set_time_limit(120s)
  try_near_misses_all_night(week.nights[each(0..7)], (tried, _) => expect_a_foot_down(tried))
}

test "a chair whose legs are far off keeps a foot on the ground" (
  day: Day,
  places_short: PlacesShort,
  chairs: List<[Miss; 4]>,
) {
  set_time_limit(120s)
  var climb = near_the_top(week.night_of(day), places_short)
  for misses in chairs {
    set_nearest(edit climb, misses)
    expect_a_foot_down(climb)
    climb.drop_chair()
  }
}
