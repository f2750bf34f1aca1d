// No leg goes through the ground or an earlier seat, and no part of a chair enters the shelf.
import ../figure { floating }
import ../helpers/by_rules { Miss, landing_on, near_the_top, pose, set_nearest, try_near_misses }
import ../helpers/known_chairs { monday_fits }
import ../motion { braced, fallen_at, figure_at, settled_at }
import ../night { Day, Night }
import ../space { point }
import ../week
import ./folding { folded_corner, folded_size }

pub fn expect_legs_clear(climb: Climb) {
  attempt = climb.attempt() else return
  surface = Surface(climb)
  for time in 0..=2800 by 100 {
    figure = figure_at(climb, attempt, F64(time))
    for corner in Corner.all {
      for hundredths in 0..=100 {
        at = figure.foot(corner).mix(figure.hip(corner), F64(hundredths) / 100.0)
        expect at.z > surface.height_at(at.x, at.y) - 0.001
      }
    }
  }
}

test "no leg is ever drawn through a surface" (day: Day, chairs: List<[Miss; 4]>) {
  set_time_limit(120s)
  var climb = Climb(week.night_of(day))
  for misses in chairs {
    // A chair that fits is put in first, so that the later places get tried too.
    set_nearest(edit climb, [0, 0, 0, 0])
    climb.drop_chair()
    set_nearest(edit climb, misses)
    expect_legs_clear(climb)
    climb.drop_chair()
  }
}

// Whether a straight line has any part strictly between two corners of a box.
fn cuts(from: Point, to: Point, low: Point, high: Point) -> Bool {
  var enters = 0.0, leaves = 1.0
  for axis in 0..3 {
    (start, run) = (from.component(axis), (to - from).component(axis))
    (near, far) = (low.component(axis) - start, high.component(axis) - start)
    if run == 0.0 {
      if not (near < 0.0 < far) { return false }
    } else {
      enters = max(enters, min(near / run, far / run))
      leaves = min(leaves, max(near / run, far / run))
    }
  }

  enters < leaves
}

// This takes each seat as it's drawn, where Surface has only its height at each corner.
pub fn expect_out_of_earlier_seats(climb: Climb) {
  if climb.attempt() is none { return }
  seats = climb.attempts.filter(earlier => earlier.landing.verdict != :tips).map(braced)
  for time in 0..=2800 by 100 {
    body = pose(climb, F64(time))
    for seat in seats {
      for corner in Corner.all {
        ends = [body.foot(corner), body.hip(corner)].map(end => {
          at = end - seat.middle
          point(at.x, at.y, at.z - at.x * seat.right.z - at.y * seat.back.z)
        })

        expect not cuts(ends[0], ends[1], point(-6.4, -6.4, 0.0), point(6.4, 6.4, 0.999))
      }
    }
  }
}

test "a chair that falls off a slanted seat keeps its legs out of it" {
  var climb = near_the_top(week.night_of(:monday), 0)
  set_nearest(edit climb, [0, 0, 2, 1])
  climb.drop_chair()
  set_nearest(edit climb, [0, 0, 0, 3])
  expect_out_of_earlier_seats(climb)
}

test "no leg enters the seat of a chair that's wedged at a slant" {
  set_time_limit(120s)
  var climb = near_the_top(week.night_of(each(Day.monday, Day.thursday)), each(0, 1))
  misses = each([0, 0, 2, 1], [0, 1, 1, 0], [0, -1, -1, 0], [0, 1, 0, -1], [0, -1, -2, -1])
  set_nearest(edit climb, misses)
  climb.drop_chair()
  try_near_misses(climb, true, (tried, _) => expect_out_of_earlier_seats(tried))
}

// Lines along the seat's two faces, down the sides of each leg, and up the sides of the back.
fn outline(body: Figure) -> List<(Point, Point)> {
  var lines = List<(Point, Point)>()
  for z in [0.0, 1.0] {
    for row in -4..=4 {
      offset = 1.6 * F64(row)
      lines.push((body.at(-6.4, offset, z), body.at(6.4, offset, z)))
      lines.push((body.at(offset, -6.4, z), body.at(offset, 6.4, z)))
    }
  }

  for corner in Corner.all {
    for side in [body.right * 0.5, body.right * -0.5, body.back * 0.5, body.back * -0.5] {
      lines.push((body.hip(corner) + side, body.foot(corner) + side))
    }
  }

  for x in [-4.7, 4.7] { lines.push((body.at(x, 6.5, 1.0), body.at(x, 6.5, 6.5))) }

  lines
}

// Whether a line goes into the shelf's board, or within `margin` steps of it.
fn cuts_shelf(from: Point, to: Point, night: Night, margin: F64) -> Bool {
  low = point(F64(8 * night.places.size + 7), 3.0, F64(night.shelf() - 1))
  extra = point(margin, margin, margin)
  cuts(from, to, low - extra, low + point(21.0, 14.0, 1.0) + extra)
}

pub fn is_in_shelf(body: Figure, night: Night, margin: F64 = 0.0) -> Bool {
  outline(body).any(((from, to)) => cuts_shelf(from, to, night, margin))
}

pub fn expect_out_of_shelf(climb: Climb, every_ms: Int) {
  attempt = climb.attempt() else return
  for frame in 0..=2800 / every_ms {
    expect not is_in_shelf(pose(climb, F64(frame * every_ms)), climb.night)
  }

  if attempt.landing.verdict == :tips {
    // This is the right edge of the folded chair, halfway up.
    edge = folded_corner(climb.night, attempt) + point(folded_size.x, 0.0, 0.5)
    expect not cuts_shelf(edge, edge + point(0.0, folded_size.y, 0.0), climb.night, 0.0)
  } else {
    expect not is_in_shelf(braced(attempt), climb.night)
  }
}

test "no last chair enters the shelf, and nor does a spare on top of one" {
  set_time_limit(120s)
  var climb = near_the_top(week.nights[each(0..7)], 0)

  // The earlier last chair is too low, or it's wedged at a slant.
  if each(none, some([-1, 0, 0, 0]), some([-2, 0, 0, 0]), some([0, 0, -1, 0])) is some(misses) {
    set_nearest(edit climb, misses)
    climb.drop_chair()
  }

  try_near_misses(climb, false, (tried, _) => {
    expect not is_in_shelf(floating(tried.place, tried.chair), tried.night)
    expect_out_of_shelf(tried, 140)
  })
}

test "near the shelf, no chair goes through anything, however far off its legs are" (
  day: Day,
  is_last: Bool,
  chairs: List<[Miss; 4]>,
) {
  set_time_limit(120s)
  var climb = near_the_top(week.night_of(day), if is_last { 0 } else { 1 })
  for misses in chairs {
    set_nearest(edit climb, misses)
    expect_out_of_shelf(climb, 50)
    expect_legs_clear(climb)
    expect_out_of_earlier_seats(climb)
    climb.drop_chair()
  }
}

test "a last chair that tips or rocks toward the shelf stays out of it" {
  climb = each(
    landing_on(:monday, monday_fits[..2] + [[8, 9, 6, 10]]),
    landing_on(:monday, monday_fits[..2] + [[8, 11, 5, 8]]),
    landing_on(:monday, monday_fits[..2] + [[8, 11, 8, 11]]),
    landing_on(:wednesday, [[7, 9, 10, 9], [8, 11, 8, 8], [9, 11, 12, 9], [8, 15, 7, 8]]),
  )

  expect_out_of_shelf(climb, 10)
}

// The middle of the seat's right edge, from the shelf's left end and from its top.
fn edge_from_shelf(climb: Climb, time: F64) -> (F64, F64) {
  edge = pose(climb, time).at(6.4, 0.0, 0.5)
  (edge.x - F64(8 * climb.night.places.size + 7), edge.z - F64(climb.night.shelf()))
}

test "a winning chair ends up right beside the shelf" {
  (x, z) = edge_from_shelf(landing_on(:monday, monday_fits), 1900.0)
  expect x.is_near(-0.6, 0.001) and z.is_near(-0.5, 0.001)
}

test "a chair can lean under the shelf" {
  (x, z) = edge_from_shelf(landing_on(:monday, monday_fits[..2] + [[8, 9, 7, 8]]), settled_at)
  expect x > 0.5 and z < -1.5
}

test "a spare can topple over the shelf, and comes to rest on it" {
  climb = landing_on(:monday, monday_fits[..2] + [[7, 10, 7, 7], [8, 5, 5, 11]])
  (x, z) = edge_from_shelf(climb, fallen_at)
  expect x > 2.0 and 0.0 < z < 1.0
  expect is_in_shelf(pose(climb, fallen_at), climb.night, margin: 0.3)
}
