// Checks that the ground that's drawn is the ground that the rules use.
import test_tabs
import ./helpers/on_canvas { Play, brightness, has_hue, is_cream }
import ./space { Point, point }
import ./special
import ./week

with test_tabs

// A cell's top is one pale patch, which reaches 1.25 steps up and down the picture from its middle.
// If it were drawn a step too high or too low, one of these three spots would be off it.
fn expect_top(play: Play, middle: Point, hidden_steps: Int = 0) {
  shade = brightness(play.color(middle + point(0.0, 0.0, 0.8)))
  expect shade > 270
  for down in [0.0, 0.8 - F64(hidden_steps)] {
    expect (brightness(play.color(middle - point(0.0, 0.0, down))) - shade).abs() < 14
  }
}

test "every stair and pile is drawn as high as the rules have it, and so is the shelf" {
  set_time_limit(120s)

  // These are the week's nights, and the special of the day that a test's clock starts on.
  night = (week.nights + [special.night_of(60)])[each(0..8)]
  play = Play.opening(night)
  for index, column in night.columns() {
    (front, back) = (column.stair + column.front.height, column.stair + column.back.height)
    x = F64(8 * index + 4)
    expect_top(play, point(x, 4.0, F64(front)))
    expect_top(play, point(x, 12.0, F64(back)), hidden_steps: max(front - back, 0))
  }

  // The board's top is paler than its front edge, which is a step thick.
  (x, top) = (F64(8 * night.places.size + 10), F64(night.shelf()))
  [above, edge, below] = [0.4, -0.5, -1.4].map(up => play.color(point(x, 3.0, top + up))) else never
  expect has_hue(above, 24.0) and has_hue(edge, 24.0) and not has_hue(below, 24.0)
  expect brightness(above) > brightness(edge) + 80
}

test "a crate has a slat for each step of its height" {
  // These are four steps of crate on the floor. The spots are beside the brace that crosses them.
  play = Play.opening(week.nights[1])
  for (x, z) in [(14.0, 1.0), (14.0, 2.0), (10.0, 2.0), (10.0, 3.0)] {
    (seam, slat) = (play.color(point(x, 0.2, z + 0.06)), play.color(point(x, 0.2, z - 0.3)))
    expect brightness(seam) + 30 < brightness(slat)
  }
}

// Drops Monday's first chair, and looks at the room once the next chair has come.
fn after_first_chair(misses: [Int]) -> Play {
  var play = Play(:monday)
  play.land(misses)
  play.look()
  play
}

test "a rocking chair is drawn wedged in the pose that the next chair stands on" {
  set_time_limit(120s)

  // It's wedged level with its top at 11. Its other pose has this corner a step lower.
  play = after_first_chair([0, 0, 0, -1])
  expect play.says("It rocks.")
    and play.has_air("front left 7, front right 12, back right 8, back left 7")
  expect is_cream(play.color(point(4.0, 3.2, 11.0)))
  expect has_hue(play.color(point(4.0, 1.6, 10.5)), 8.0)
}

test "a fallen chair is drawn folded on the cell that the rules raise" {
  set_time_limit(120s)
  play = after_first_chair([0, 4, 0, -4])
  expect play.says("It tips!")
  expect play.has_air("front left 8, front right 7, back right 7, back left 9")

  // Each spot is a step above a cell, and clear of the spare's shadow.
  spots = [(4.0, 4.0, 1.0), (12.0, 4.0, 3.0), (12.0, 12.0, 3.0), (4.0, 12.0, 1.0)]
  painted = spots.map(((x, y, z)) => has_hue(play.color(point(x - 3.1, y, z)), 8.0))
  expect painted == [true, false, false, false]

  // Its pale top meets its front edge a step above the floor.
  (top, edge) = (play.color(point(6.5, 0.4, 1.2)), play.color(point(6.5, 0.4, 0.8)))
  expect has_hue(edge, 8.0) and brightness(top) > brightness(edge) + 80
}
