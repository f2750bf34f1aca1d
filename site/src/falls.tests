// Reads falling chairs back from the canvas.
import test_tabs { BrowserTab, TestColor, css, wait }
import ./camera { Frame, close_up, flatten }
import ./climb { Climb }
import ./corners { Corner }
import ./figure { Figure }
import ./motion
import ./player { set_legs, start_night, totals, visit_cafe }
import ./space { Point }
import ./surface { Surface }
import ./week

with test_tabs

// A night that's played on the page and by the rules side by side, so that a test knows where in
// the picture to look. `time` counts the milliseconds since the last leg was set.
type Play { tab: BrowserTab, climb: Climb, frame: Frame? = none, time: Int = 0 }

fn Play.new(day: Str) -> Play {
  tab = visit_cafe()
  tab.resize(640, 720)
  tab.set_reduced_motion(true)
  start_night(tab, day)
  night = week.nights.first_where(night => night.day == day) else panic("there's no such night")
  Play { tab, climb: Climb(night) }
}

// Sets the legs to these lengths, in the order that they take their turns.
fn Play.drop(edit self, lengths: [Int]) {
  set_legs(@tab, lengths, step_ms: @climb.night.step_ms)
  for length in lengths {
    corner = @climb.chair.current() else panic("a chair has four legs")
    while @climb.chair.legs.at(corner) < length { expect @climb.grow() }
    expect @climb.release()
  }

  canvas = @tab.bounding_box(css("canvas"))
  camera = close_up(@climb.place, @climb.chair.ground.lowest(), @climb.chair.hover)
  @frame = camera.frame(canvas.width, canvas.height)
  @time = 0
}

// Waits until this time in the landing, and returns the chair as it then is.
fn Play.watch(edit self, time: Int) -> Figure {
  @tab.set_frame_rate(50)
  wait(Duration.from_ms(time - @time))
  @time = time
  attempt = @climb.attempt() else panic("all four legs are set")
  motion.figure_at(attempt, @climb.chair.hover, Surface(@climb), F64(time))
}

// Waits for the landing to end, and for the next chair to come.
fn Play.finish(edit self) {
  @tab.set_frame_rate(2)
  wait(Duration.from_ms(3000 - @time))
  @climb.drop_chair()
}

fn Play.color(self, at: Point) -> TestColor {
  frame = @frame else panic("no chair has been dropped")
  spot = flatten(at)
  scale = frame.pixels_per_step
  @tab.color_at(css("canvas"), (spot.x - frame.left) * scale, (spot.y - frame.top) * scale)
}

fn Play.says(self, words: Str) -> Bool { @tab.has_text(css(".report"), words) }

fn Play.has_air(self, gaps: Str) -> Bool { @tab.name_of(css("canvas")).ends_with(gaps) }

fn is_cream(color: TestColor) -> Bool { color.r > 200 and color.g > 185 and 150 < color.b < 195 }

// This is the paint of a night's first chair.
fn is_red(color: TestColor) -> Bool { color.r > 2 * color.g and color.g < color.b + 30 }

test "a chair that tips backward shows its underside, with its front legs in front of that" {
  set_time_limit(120s)
  var play = Play("Monday")
  play.drop([8, 5, 7, 10])
  body = play.watch(1600)
  expect play.says("It tips!") and play.says("Cup 0% full")
  for x in [-5.0, -2.0, 0.0, 2.0, 5.0] {
    for y in [-5.0, -2.0, 0.0, 2.0, 5.0] { expect not is_cream(play.color(body.at(x, y, 0.0))) }
  }

  underside = play.color(body.middle)
  expect is_red(underside)

  // The second band from the top of each of these legs is a pale one.
  for (corner, length) in [(Corner.front_left, 10.0), (Corner.front_right, 8.0)] {
    band = play.color(body.hip(corner).mix(body.foot(corner), 1.5 / length))
    expect band.r > underside.r + 40 and band.g > underside.g + 40 and not is_cream(band)
  }

  play.finish()
  expect totals(play.tab)[3] == "2"
  expect play.has_air("front left 9, front right 7, back right 7, back left 8")
}
