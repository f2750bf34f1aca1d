import ./camera { flatten }
import ./climb { Climb }
import ./corners { Corner }
import ./figure { floating }
import ./helpers/by_rules {
  Miss, PlacesShort, fitted_to, landing_on, near_the_top, set_nearest, try_near_misses,
  try_near_misses_all_night,
}
import ./helpers/known_chairs { monday_fits }
import ./motion/folding { folded_corner, folded_size }
import ./night { Day, Night, SpecialNumber }
import ./space { Point, cell, point, under }
import ./special
import ./surface { Surface }
import ./week

fn expect_legs_clear(climb: Climb) {
  attempt = climb.attempt() else return
  surface = Surface(climb)
  for time in 0..=2800 by 100 {
    figure = figure_at(climb, attempt, F64(time))
    for corner in Corner.all {
      for hundredths in 0..=100 {
        at = figure.foot(corner).mix(figure.hip(corner), F64(hundredths) / 100.0)
        expect at.z > surface.height_at(at.x, at.y) - 0.001
      }
    }
  }
}

test "no leg is ever drawn through a surface" (day: Day, chairs: List<[Miss; 4]>) {
  set_time_limit(120s)
  var climb = Climb(week.night_of(day))
  for misses in chairs {
    // A chair that fits is put in first, so that the later places get tried too.
    set_nearest(edit climb, [0, 0, 0, 0])
    climb.drop_chair()
    set_nearest(edit climb, misses)
    expect_legs_clear(climb)
    climb.drop_chair()
  }
}

fn pose(climb: Climb, time: F64) -> Figure {
  attempt = climb.attempt() else panic("all four legs are set")
  figure_at(climb, attempt, time)
}

// The share of an upright back's area that this one has in the picture. It's negative from behind.
fn back_area(figure: Figure) -> F64 {
  (right, up) = (flatten(figure.right), flatten(figure.up))
  right.y * up.x - right.x * up.y
}

fn expect_readable(climb: Climb, attempt: Attempt) {
  for time in [settled_at, 1000.0, 1300.0, fallen_at] { expect back_area(pose(climb, time)) > 0.4 }
  body = pose(climb, fallen_at)
  cup = cup_at(attempt, body, fallen_at)
  if attempt.landing.verdict != :tips {
    expect cup.foot == body.saucer() and cup.axis.dot(body.up) > 0.999
    return
  }

  // It ends up leaning to within 30 degrees of the way that its weight went.
  plumb = attempt.stance.plumb(attempt.landing.seat)
  way = point(F64(plumb.x), F64(plumb.y), 0.0).normalize_or_zero()
  expect point(body.up.x, body.up.y, 0.0).normalize_or_zero().dot(way) > 0.866

  // It turns by no more than 42 degrees.
  expect pose(climb, settled_at).up.dot(body.up) > 42.01.to_radians().cos()

  // Its cup lies on its side, too far over to hold any tea.
  expect cup.axis.z < 0.1 and (cup.mouth() - cup.foot).dot(way) > 0.0
}

test "all week, a chair keeps its face in sight, and falls the way that its weight went" {
  set_time_limit(120s)
  try_near_misses_all_night(
    week.nights[each(0..7)],
    (tried, attempt) => expect_readable(tried, attempt),
  )
}

test "so does a chair whose legs are far off" (day: Day, chairs: List<[Miss; 4]>) {
  set_time_limit(120s)
  var climb = Climb(week.night_of(day))
  for misses in chairs {
    set_nearest(edit climb, misses)
    if climb.attempt() is some(attempt) { expect_readable(climb, attempt) }
    climb.drop_chair()
  }
}

// Whether a straight line has any part strictly between two corners of a box.
fn cuts(from: Point, to: Point, low: Point, high: Point) -> Bool {
  var enters = 0.0, leaves = 1.0
  for axis in 0..3 {
    (start, run) = (from.component(axis), (to - from).component(axis))
    (near, far) = (low.component(axis) - start, high.component(axis) - start)
    if run == 0.0 {
      if not (near < 0.0 < far) { return false }
    } else {
      enters = max(enters, min(near / run, far / run))
      leaves = min(leaves, max(near / run, far / run))
    }
  }

  enters < leaves
}

// Lines along the seat's two faces, down the sides of each leg, and up the sides of the back.
fn outline(body: Figure) -> List<(Point, Point)> {
  var lines = List<(Point, Point)>()
  for z in [0.0, 1.0] {
    for row in -4..=4 {
      offset = 1.6 * F64(row)
      lines.push((body.at(-6.4, offset, z), body.at(6.4, offset, z)))
      lines.push((body.at(offset, -6.4, z), body.at(offset, 6.4, z)))
    }
  }

  for corner in Corner.all {
    for side in [body.right * 0.5, body.right * -0.5, body.back * 0.5, body.back * -0.5] {
      lines.push((body.hip(corner) + side, body.foot(corner) + side))
    }
  }

  for x in [-4.7, 4.7] { lines.push((body.at(x, 6.5, 1.0), body.at(x, 6.5, 6.5))) }

  lines
}

// Whether a line goes into the shelf's board, or within `margin` steps of it.
fn cuts_shelf(from: Point, to: Point, night: Night, margin: F64) -> Bool {
  low = point(F64(8 * night.places.size + 7), 3.0, F64(night.shelf() - 1))
  extra = point(margin, margin, margin)
  cuts(from, to, low - extra, low + point(21.0, 14.0, 1.0) + extra)
}

fn is_in_shelf(body: Figure, night: Night, margin: F64 = 0.0) -> Bool {
  outline(body).any(((from, to)) => cuts_shelf(from, to, night, margin))
}

fn expect_out_of_shelf(climb: Climb, every_ms: Int) {
  attempt = climb.attempt() else return
  for frame in 0..=2800 / every_ms {
    expect not is_in_shelf(pose(climb, F64(frame * every_ms)), climb.night)
  }

  if attempt.landing.verdict == :tips {
    // This is the right edge of the folded chair, halfway up.
    edge = folded_corner(climb.night, attempt) + point(folded_size.x, 0.0, 0.5)
    expect not cuts_shelf(edge, edge + point(0.0, folded_size.y, 0.0), climb.night, 0.0)
  } else {
    expect not is_in_shelf(braced(attempt), climb.night)
  }
}

test "no last chair enters the shelf, and nor does a spare on top of one" {
  set_time_limit(120s)
  var climb = near_the_top(week.nights[each(0..7)], 0)

  // The earlier last chair is too low, or it's wedged at a slant.
  if each(none, some([-1, 0, 0, 0]), some([-2, 0, 0, 0]), some([0, 0, -1, 0])) is some(misses) {
    set_nearest(edit climb, misses)
    climb.drop_chair()
  }

  try_near_misses(climb, false, (tried, _) => {
    expect not is_in_shelf(floating(tried.place, tried.chair), tried.night)
    expect_out_of_shelf(tried, 140)
  })
}

test "the shelf keeps no last chair from falling, and makes none jump" {
  set_time_limit(120s)
  try_near_misses(near_the_top(week.nights[each(0..7)], 0), false, (tried, attempt) => {
    expect_readable(tried, attempt)
    poses = List.filled_by(36, frame => pose(tried, settled_at + 20.0 * F64(frame)))
    for frame in 1..poses.size {
      expect (poses[frame].middle - poses[frame - 1].middle).length() < 1.6
    }

    // It turns by 15 degrees or more, to end at least 40 degrees from upright.
    if attempt.landing.verdict == :tips {
      expect poses[0].up.dot(poses[35].up) < 0.97 and poses[35].up.z < 0.77
    }
  })
}

// This takes each seat as it's drawn, where Surface has only its height at each corner.
fn expect_out_of_earlier_seats(climb: Climb) {
  if climb.attempt() is none { return }
  seats = climb.attempts.filter(earlier => earlier.landing.verdict != :tips).map(braced)
  for time in 0..=2800 by 100 {
    body = pose(climb, F64(time))
    for seat in seats {
      for corner in Corner.all {
        ends = [body.foot(corner), body.hip(corner)].map(end => {
          at = end - seat.middle
          point(at.x, at.y, at.z - at.x * seat.right.z - at.y * seat.back.z)
        })

        expect not cuts(ends[0], ends[1], point(-6.4, -6.4, 0.0), point(6.4, 6.4, 0.999))
      }
    }
  }
}

test "a chair that falls off a slanted seat keeps its legs out of it" {
  var climb = near_the_top(week.night_of(:monday), 0)
  set_nearest(edit climb, [0, 0, 2, 1])
  climb.drop_chair()
  set_nearest(edit climb, [0, 0, 0, 3])
  expect_out_of_earlier_seats(climb)
}

test "no leg enters the seat of a chair that's wedged at a slant" {
  set_time_limit(120s)
  var climb = near_the_top(week.night_of(each(Day.monday, Day.thursday)), each(0, 1))
  misses = each([0, 0, 2, 1], [0, 1, 1, 0], [0, -1, -1, 0], [0, 1, 0, -1], [0, -1, -2, -1])
  set_nearest(edit climb, misses)
  climb.drop_chair()
  try_near_misses(climb, true, (tried, _) => expect_out_of_earlier_seats(tried))
}

test "near the shelf, no chair goes through anything, however far off its legs are" (
  day: Day,
  is_last: Bool,
  chairs: List<[Miss; 4]>,
) {
  set_time_limit(120s)
  var climb = near_the_top(week.night_of(day), if is_last { 0 } else { 1 })
  for misses in chairs {
    set_nearest(edit climb, misses)
    expect_out_of_shelf(climb, 50)
    expect_legs_clear(climb)
    expect_out_of_earlier_seats(climb)
    climb.drop_chair()
  }
}

test "a last chair that tips or rocks toward the shelf stays out of it" {
  climb = each(
    landing_on(:monday, monday_fits[..2] + [[8, 9, 6, 10]]),
    landing_on(:monday, monday_fits[..2] + [[8, 11, 5, 8]]),
    landing_on(:monday, monday_fits[..2] + [[8, 11, 8, 11]]),
    landing_on(:wednesday, [[7, 9, 10, 9], [8, 11, 8, 8], [9, 11, 12, 9], [8, 15, 7, 8]]),
  )

  expect_out_of_shelf(climb, 10)
}

// The middle of the seat's right edge, from the shelf's left end and from its top.
fn edge_from_shelf(climb: Climb, time: F64) -> (F64, F64) {
  edge = pose(climb, time).at(6.4, 0.0, 0.5)
  (edge.x - F64(8 * climb.night.places.size + 7), edge.z - F64(climb.night.shelf()))
}

test "a winning chair ends up right beside the shelf" {
  (x, z) = edge_from_shelf(landing_on(:monday, monday_fits), 1900.0)
  expect x.is_near(-0.6, 0.001) and z.is_near(-0.5, 0.001)
}

test "a chair can lean under the shelf" {
  (x, z) = edge_from_shelf(landing_on(:monday, monday_fits[..2] + [[8, 9, 7, 8]]), settled_at)
  expect x > 0.5 and z < -1.5
}

test "a spare can topple over the shelf, and comes to rest on it" {
  climb = landing_on(:monday, monday_fits[..2] + [[7, 10, 7, 7], [8, 5, 5, 11]])
  (x, z) = edge_from_shelf(climb, fallen_at)
  expect x > 2.0 and 0.0 < z < 1.0
  expect is_in_shelf(pose(climb, fallen_at), climb.night, margin: 0.3)
}

fn first_chair(misses: [Int], time: F64) -> Figure {
  var climb = Climb(week.night_of(:monday))
  set_nearest(edit climb, misses)
  pose(climb, time)
}

test "a chair that fits drops from where it floated onto all four feet" {
  expect first_chair([0, 0, 0, 0], 0.0).feet.map(foot => foot.z) == [3.0, 5.0, 5.0, 3.0]
  expect first_chair([0, 0, 0, 0], settled_at).feet.map(foot => foot.z) == [0.0, 2.0, 2.0, 0.0]
}

test "a rocking chair keeps its diagonal down, and lifts the other two feet in turn" {
  // The front left leg is a step short.
  expect first_chair([0, 0, 0, -1], settled_at).feet.map(foot => foot.z) == [1.0, 2.0, 2.0, 0.0]
  expect first_chair([0, 0, 0, -1], 1000.0).feet.map(foot => foot.z) == [0.0, 2.0, 3.0, 0.0]
}

// Every rocking chair is seen to lift a foot. Just one that both poses hold gets to its other.
fn expect_a_fitting_swing(climb: Climb) {
  Attempt { stance, landing, .. } = climb.attempt() else return
  if landing.verdict != :rocks { return }
  third = Corner.all.max_by(corner => landing.swing.at(corner) - landing.seat.at(corner)) else never
  full_lift = F64(landing.swing.at(third) - landing.seat.at(third))
  lifts = List.filled_by(80, frame => {
    pose(climb, settled_at + 20.0 * F64(frame)).foot(third).z - F64(stance.ground.at(third))
  })

  lift = lifts.max() else never
  if stance.holds(landing.swing) {
    expect lift.is_near(full_lift, 0.001)
    return
  }

  expect 0.29 < lift <= full_lift / 2.0 + 0.001

  // Its weight stays over its feet, whose outer sides are 4.55 steps from the middle.
  (from, to) = (stance.plumb(landing.seat), stance.plumb(landing.swing))
  for (start, end) in [(from.x, to.x), (from.y, to.y)] {
    expect (F64(start) + F64(end - start) * lift / full_lift).abs() < 4.55 * 32.0
  }
}

test "all week, a rocking chair swings all the way just if its other pose holds it" {
  set_time_limit(120s)
  try_near_misses_all_night(week.nights[each(0..7)], (tried, _) => expect_a_fitting_swing(tried))
}

test "a chair whose weight is all but over an edge is still seen to swing" {
  expect_a_fitting_swing(landing_on(:thursday, [[9, 8, 7, 7]]))
}

test "a chair whose left legs are far too short falls to the left" {
  fallen = first_chair([0, 0, -4, -4], fallen_at)
  expect fallen.middle.x < 4.0 and fallen.up.x < -0.7
}

test "a chair with nothing in its way turns by the whole 42 degrees" {
  // Friday's first chair is a stool, so it goes straight over to the left.
  climb = landing_on(:friday, [[9, 9, 6, 6]])
  (start, end) = (pose(climb, settled_at), pose(climb, fallen_at))
  expect start.up.dot(end.up).acos().to_degrees().is_near(42.0, 0.01)
}

fn is_at(one: Point, other: Point) -> Bool { (one - other).length() < 0.001 }

test "a chair that stays up ends its landing in the pose that the rules wedge it in" {
  set_time_limit(120s)
  try_near_misses(near_the_top(week.nights[each(0..7)], each(0, 1)), true, (tried, attempt) => {
    if attempt.landing.verdict == :tips { return }
    for body in [pose(tried, duration(attempt)), braced(attempt)] {
      for corner in Corner.all {
        top = F64(attempt.ground_after().at(corner))
        leg = F64(attempt.stance.legs.at(corner))
        expect is_at(body.hip(corner) + body.up, under(attempt.place, corner, top))
        expect is_at(body.foot(corner), under(attempt.place, corner, top - 1.0 - leg))
      }
    }
  })
}

// To the left of a chair's own cells is the seat before, which may slope. Surface has only the
// height of each cell's middle, so this takes that seat as it's drawn.
fn height_under(climb: Climb, surface: Surface, at: Point) -> F64 {
  edge = F64(8 * climb.place)
  if climb.place == 0 or at.y < 0.0 or not (edge - cell <= at.x < edge) {
    return surface.height_at(at.x, at.y)
  }

  before = climb.attempts.last_where(earlier => earlier.place == climb.place - 1)
  seat = braced(before else panic("every earlier place has a chair"))
  offset = at - seat.middle
  if offset.x.abs() <= 6.4 and offset.y.abs() <= 6.4 { return seat.at(offset.x, offset.y, 1.0).z }

  // Past that seat's edge, its column has only the stair and the piles.
  column = climb.night.columns()[climb.place - 1]
  F64(if at.y < cell { column.front_height() } else { column.back_height() })
}

// A seat's corners are rounded off at six steps from its middle.
fn expect_corners_clear(climb: Climb, every_ms: Int) {
  if climb.attempt() is none { return }
  surface = Surface(climb)
  for frame in 0..=2800 / every_ms {
    body = pose(climb, F64(frame * every_ms))
    for corner in Corner.all {
      at = body.at(6.0 * F64(corner.x), 6.0 * F64(corner.y), 0.5)
      expect at.z >= height_under(climb, surface, at)
    }
  }
}

test "a chair that leans back over a sloping seat keeps its corners above that" {
  expect_corners_clear(landing_on(:monday, [monday_fits[0], [7, 8, 7, 7], [7, 5, 5, 6]]), 10)
}

test "a chair that leans toward the next stair keeps its seat out of the crates on it" {
  climb = each(
    landing_on(:monday, [[10, 8, 12, 14]]),
    landing_on(:monday, [monday_fits[0], [10, 16, 10, 11]]),
    landing_on(:tuesday, [[7, 11, 12, 8]]),
  )

  expect_corners_clear(climb, 10)

  // It leans right up to them, and doesn't jump aside to do so.
  edges = List.filled_by(280, frame => pose(climb, 10.0 * F64(frame)).at(6.0, 6.0, 0.5).x)
  expect edges.any(edge => edge > F64(8 * climb.place + 16) - 0.1)
  for frame in 1..edges.size { expect (edges[frame] - edges[frame - 1]).abs() < 0.5 }
}

test "all week, a seat's corners stay out of the stairs and piles" {
  set_time_limit(120s)
  try_near_misses_all_night(week.nights[each(0..7)], (tried, _) => expect_corners_clear(tried, 100))
}

test "so do those of a chair whose legs are far off" (
  day: Day,
  places_short: PlacesShort,
  chairs: List<[Miss; 4]>,
) {
  set_time_limit(120s)
  var climb = near_the_top(week.night_of(day), places_short)
  for misses in chairs {
    set_nearest(edit climb, misses)
    expect_corners_clear(climb, 100)
    climb.drop_chair()
  }
}

test "a chair with one very short leg falls on the ground, and not in the air" {
  climb = landing_on(:monday, [[8, 14, 12, 5]])
  body = pose(climb, fallen_at)
  air = Corner.all.map(corner => body.foot(corner).z - F64(climb.chair.ground.at(corner)))
  expect air.any(steps => steps < 0.05)
}

fn expect_a_foot_down(climb: Climb) {
  if climb.attempt() is none { return }
  surface = Surface(climb)
  for time in [touches_at, 650.0, 730.0, settled_at, 950.0, 1100.0, 1300.0, fallen_at, 2600.0] {
    air = pose(climb, time).feet
      .map(it => it.z - surface.height_at(it.x, it.y) - surface.rise(it, it))
    expect air.any(steps => steps.abs() < 0.05)
  }
}

test "all week, a chair that has come down keeps a foot on the ground" {
  set_time_limit(120s)
  try_near_misses_all_night(week.nights[each(0..7)], (tried, _) => expect_a_foot_down(tried))
}

test "a chair whose legs are far off keeps a foot on the ground too" (
  day: Day,
  places_short: PlacesShort,
  chairs: List<[Miss; 4]>,
) {
  set_time_limit(120s)
  var climb = near_the_top(week.night_of(day), places_short)
  for misses in chairs {
    set_nearest(edit climb, misses)
    expect_a_foot_down(climb)
    climb.drop_chair()
  }
}

test "a chair that tips straight into the next crate is seen to fall" {
  climb = landing_on(:thursday, [[7, 8, 11, 10], [6, 8, 8, 7]])
  expect pose(climb, settled_at).up.dot(pose(climb, fallen_at).up) < 0.97
  expect_readable(climb, climb.attempt() else panic("all four legs are set"))
}

fn expect_a_plain_fall(climb: Climb, attempt: Attempt) {
  if attempt.landing.verdict != :tips { return }
  poses = List.filled_by(36, frame => pose(climb, settled_at + 20.0 * F64(frame)))
  expect poses[0].up.dot(poses[35].up) < 0.97
  for frame in 1..poses.size {
    expect (poses[frame].middle - poses[frame - 1].middle).length() < 1.6
  }
}

test "all week, a near miss that tips turns by 14 degrees or more, and doesn't jump" {
  set_time_limit(120s)
  try_near_misses_all_night(
    week.nights[each(0..7)],
    (tried, attempt) => expect_a_plain_fall(tried, attempt),
  )
}

fn expect_the_weeks_rules(climb: Climb, attempt: Attempt) {
  expect not is_in_shelf(floating(climb.place, climb.chair), climb.night)
  expect_legs_clear(climb)
  expect_corners_clear(climb, 100)
  expect_out_of_earlier_seats(climb)
  expect_out_of_shelf(climb, 140)
  expect_a_foot_down(climb)
  expect_readable(climb, attempt)
}

type PlaceNumber = Int where 0 <= it < 7

test "a special's near misses are drawn by the week's rules" (
  number: SpecialNumber,
  place: PlaceNumber,
) {
  set_time_limit(120s)
  try_near_misses(fitted_to(special.night_of(number), place), true, (tried, attempt) => {
    expect_the_weeks_rules(tried, attempt)
    expect_a_fitting_swing(tried)
    expect_a_plain_fall(tried, attempt)
  })
}

test "so are its chairs whose legs are far off" (
  number: SpecialNumber,
  place: PlaceNumber,
  chairs: List<[Miss; 4]>,
) {
  set_time_limit(120s)
  var climb = fitted_to(special.night_of(number), place)
  for misses in chairs {
    set_nearest(edit climb, misses)
    if climb.attempt() is some(attempt) { expect_the_weeks_rules(climb, attempt) }
    climb.drop_chair()
  }
}
