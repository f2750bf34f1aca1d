import ./helpers/by_rules { Miss, fitted_to, set_nearest }
import ./night { Day }
import ./week

test "the surface takes in the stairs, the piles and the chairs that have landed" {
  surface = Surface(fitted_to(week.night_of(:monday), 1))
  heights = [-4.0, 4.0, 12.0, 20.0, 28.0, 36.0].map(x => surface.height_at(x, 12.0))
  expect heights == [0.0, 11.0, 11.0, 10.0, 20.0, 10.0]
  expect surface.height_at(20.0, 4.0) == 6.0 and surface.height_at(20.0, -1.0) == 0.0
}

// The tests of a chair's motion go by Surface, as the falls do. This one checks it against a plain
// grid.
test "the surface that stops a fall is the ground that the rules use" (
  day: Day,
  chairs: List<[Miss; 4]>,
) {
  var climb = Climb(week.night_of(day))
  var grid =
    climb.night.columns().map(it => [it.stair + it.front.height, it.stair + it.back.height])
  for misses in chairs {
    // Most chairs are near misses, so that they stay up and the later places get tried too.
    set_nearest(edit climb, misses.map(miss => if misses[0] > 4 { miss } else { miss / 5 }))
    attempt = climb.attempt() else return
    for corner in Corner.all {
      edit height = grid[climb.place + (corner.x + 1) / 2][(corner.y + 1) / 2]
      expect height == climb.chair.ground.at(corner)
      if attempt.landing.verdict != :tips {
        height = attempt.landing.seat.at(corner) + 1
      } else if corner == attempt.low_corner() {
        height += 1
      }
    }

    climb.drop_chair()
    surface = Surface(climb)
    for index, column in grid {
      for row, height in column {
        for (across, back) in [(0.1, 0.1), (7.9, 7.9)] {
          expect surface.height_at(F64(8 * index) + across, F64(8 * row) + back) == F64(height)
        }
      }
    }
  }
}
