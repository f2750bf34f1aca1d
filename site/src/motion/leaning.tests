// A leaning seat keeps its corners out of the stairs, the piles and the seat before.
import ../helpers/by_rules {
  Miss, PlacesShort, landing_on, near_the_top, pose, set_nearest, try_near_misses_all_night,
}
import ../helpers/known_chairs { monday_fits }
import ../motion { braced }
import ../night { Day }
import ../space { Point, cell }
import ../surface { Surface }
import ../week

// To the left of a chair's own cells is the seat before, which may slope. Surface has only the
// height of each cell's middle, so this takes that seat as it's drawn.
fn height_under(climb: Climb, surface: Surface, at: Point) -> F64 {
  edge = F64(8 * climb.place)
  if climb.place == 0 or at.y < 0.0 or not (edge - cell <= at.x < edge) {
    return surface.height_at(at.x, at.y)
  }

  before = climb.attempts.last_where(earlier => earlier.place == climb.place - 1)
  seat = braced(before else panic("every earlier place has a chair"))
  offset = at - seat.middle
  if offset.x.abs() <= 6.4 and offset.y.abs() <= 6.4 { return seat.at(offset.x, offset.y, 1.0).z }

  // Past that seat's edge, its column has only the stair and the piles.
  column = climb.night.columns()[climb.place - 1]
  F64(if at.y < cell { column.front_height() } else { column.back_height() })
}

// A seat's corners are rounded off at six steps from its middle.
pub fn expect_corners_clear(climb: Climb, every_ms: Int) {
  if climb.attempt() is none { return }
  surface = Surface(climb)
  for frame in 0..=2800 / every_ms {
    body = pose(climb, F64(frame * every_ms))
    for corner in Corner.all {
      at = body.at(6.0 * F64(corner.x), 6.0 * F64(corner.y), 0.5)
      expect at.z >= height_under(climb, surface, at)
    }
  }
}

test "a chair that leans back over a sloping seat keeps its corners above that" {
  expect_corners_clear(landing_on(:monday, [monday_fits[0], [7, 8, 7, 7], [7, 5, 5, 6]]), 10)
}

test "a chair that leans toward the next stair keeps its seat out of the crates on it" {
  climb = each(
    landing_on(:monday, [[10, 8, 12, 14]]),
    landing_on(:monday, [monday_fits[0], [10, 16, 10, 11]]),
    landing_on(:tuesday, [[7, 11, 12, 8]]),
  )

  expect_corners_clear(climb, 10)

  // It leans right up to them, and doesn't jump aside to do so.
  edges = List.filled_by(280, frame => pose(climb, 10.0 * F64(frame)).at(6.0, 6.0, 0.5).x)
  expect edges.any(edge => edge > F64(8 * climb.place + 16) - 0.1)
  for frame in 1..edges.size { expect (edges[frame] - edges[frame - 1]).abs() < 0.5 }
}

test "all week, a seat's corners stay out of the stairs and piles" {
  set_time_limit(120s)
  try_near_misses_all_night(week.nights[each(0..7)], (tried, _) => expect_corners_clear(tried, 100))
}

test "a chair whose legs are far off keeps its seat's corners out of the stairs and piles" (
  day: Day,
  places_short: PlacesShort,
  chairs: List<[Miss; 4]>,
) {
  set_time_limit(120s)
  var climb = near_the_top(week.night_of(day), places_short)
  for misses in chairs {
    set_nearest(edit climb, misses)
    expect_corners_clear(climb, 100)
    climb.drop_chair()
  }
}
