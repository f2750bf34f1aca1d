// Reads falling chairs back from the canvas.
import test_tabs { TestColor, css }
import ./camera { flatten }
import ./corners { Corner, Steps }
import ./figure { Figure }
import ./helpers/by_rules { lengths_to_reach, set_leg }
import ./helpers/on_canvas { Play, brightness, has_hue, is_cream }
import ./helpers/on_page { totals }
import ./night { Day }
import ./space { Point, point }

with test_tabs

// How far apart two points are in the picture.
fn gap(one: Point, other: Point) -> F64 {
  spot = flatten(one - other)
  spot.x.hypot(spot.y)
}

test "a chair that tips backward shows its underside, with its front legs in front of that" {
  set_time_limit(120s)
  var play = Play(:monday)
  play.drop([8, 5, 7, 10])
  body = play.watch(1600)
  expect play.says("It tips!") and play.says("Cup 0% full")
  for x in [-5.0, -2.0, 0.0, 2.0, 5.0] {
    for y in [-5.0, -2.0, 0.0, 2.0, 5.0] { expect not is_cream(play.color(body.at(x, y, 0.0))) }
  }

  underside = play.color(body.middle)
  expect play.is_paint(underside)

  // The second band from the top of each of these legs is a pale one.
  for (corner, length) in [(Corner.front_left, 10.0), (Corner.front_right, 8.0)] {
    band = play.color(body.hip(corner).mix(body.foot(corner), 1.5 / length))
    expect band.r > underside.r + 40 and band.g > underside.g + 40 and not is_cream(band)
  }

  play.finish()
  expect totals(play.tab)[3] == "2"
  expect play.has_air("front left 9, front right 7, back right 7, back left 8")
}

fn is_china(color: TestColor) -> Bool { color.b > 210 and color.b >= color.r }

test "a chair that tips forward keeps its back in sight, and its cup goes over" {
  set_time_limit(120s)
  var play = Play(:monday)
  play.drop([8, 13, 15, 10])
  body = play.watch(1600)
  expect play.says("It tips!") and body.up.y < -0.6
  expect is_cream(play.color(body.at(-4.0, 3.0, 1.0)))

  // The whites of its eyes are well clear of the seat.
  for x in [-1.95, 1.95] {
    eye = body.at(x, 6.5, 8.35)
    expect gap(eye, body.at(x, 6.5, 1.0)) > 3.0 and brightness(play.color(eye)) > 650
  }

  // There's no rim where an upright cup would have one, since the cup lies toward the front edge.
  expect is_cream(play.color(body.at(0.0, -0.6, 1.0) + point(0.0, 0.0, 3.1)))
  expect [-1.0, 0.0, 1.0].any(x => is_china(play.color(body.at(x, -4.5, 2.5))))
  play.finish()
  expect play.has_air("front left 8, front right 7, back right 7, back left 9")
}

fn mondays_last_chair(lengths: [Int]) -> Play {
  var play = Play.fitted_to(:monday, 2)
  play.drop(lengths)
  play
}

fn Play.stars(self) -> Int { @tab.count(css(".awards .won")) }

test "a last chair that tips toward the shelf costs a spare, which can serve the tea" {
  set_time_limit(120s)
  var play = mondays_last_chair([8, 9, 6, 10])
  play.finish()
  expect play.says("It tips!") and play.says("Cup 0% full")
  expect totals(play.tab) == ["3 of 3", "2 of 3", "1", "2"]
  play.drop([7, 8, 8, 11])
  play.finish()
  expect play.stars() == 2
}

test "a last chair that rocks toward the shelf is the ground for a spare, which can serve the tea" {
  set_time_limit(120s)
  var play = mondays_last_chair([8, 11, 8, 11])
  play.finish()
  expect play.says("It rocks.") and play.says("Cup 30% full")
  play.drop([6, 9, 9, 6])
  play.finish()
  expect play.stars() == 2
}

fn along_leg(body: Figure, corner: Corner) -> List<Point> {
  List.filled_by(30, part => body.hip(corner).mix(body.foot(corner), (F64(part) + 0.5) / 30.0))
}

fn across_seat(body: Figure, z: F64) -> List<Point> {
  [-4.6, -2.3, 0.0, 2.3, 4.6].flat_map(x => [-4.2, 0.0, 4.2].map(y => body.at(x, y, z)))
}

// The area that a square step of the seat's top has in the picture, which is negative if its
// corners go round the other way there.
fn top_area(body: Figure) -> F64 {
  (right, back) = (flatten(body.right), flatten(body.back))
  right.y * back.x - right.x * back.y
}

// Nothing covers the top but the cup and its tea.
fn Play.expect_top(self, body: Figure) {
  for spot in across_seat(body, 1.0) {
    if gap(spot, body.at(0.0, -0.6, 2.5)) < 5.0 { continue }
    color = @color(spot)
    expect is_cream(color) or has_hue(color, 29.0)
  }
}

// The underside is one even coat of paint, and nothing covers it but the legs.
fn Play.expect_underside(self, body: Figure) {
  legs = Corner.all.flat_map(corner => along_leg(body, corner))
  bare = across_seat(body, 0.0).filter(spot => legs.all(leg => gap(spot, leg) > 1.2))
  colors = bare.map(spot => @color(spot))
  for color in colors {
    expect @is_paint(color) and (brightness(color) - brightness(colors[0])).abs() < 25
  }

  for corner in Corner.all {
    pale_band = along_leg(body, corner)[..12].any(spot => {
      color = @color(spot)
      @is_paint(color) and brightness(color) > brightness(colors[0]) + 60
    })

    expect pale_band
  }
}

// Holds each corner this many steps above the aim, or as near to that as its leg will go.
fn Play.drop_sloping(edit self, slope: Steps) {
  var rehearsal = copy @climb
  lengths = lengths_to_reach(@climb.chair, Steps.even(@climb.chair.aim).plus(slope))
  @drop(lengths.map(length => set_leg(edit rehearsal, length)))
}

test "every kind of chair is seen from the side that faces the player, all through a fall" {
  set_time_limit(120s)

  // These are a bistro chair, a stool, a ladderback, and chairs with a coat and a handbag.
  (day, place) = each(
    (Day.monday, 0),
    (Day.tuesday, 0),
    (Day.wednesday, 0),
    (Day.thursday, 0),
    (Day.thursday, 1),
  )
  var play = Play.fitted_to(day, place)

  // It goes backward, to the left, to the right, and forward.
  var tops = 0, undersides = 0
  for slope in [
    Steps(4, 4, -2, -2), Steps(-3, 4, 4, -3), Steps(4, -3, -3, 4), Steps(-4, -4, 4, 4),
  ] {
    play.drop_sloping(slope)
    for time in [860, 1100, 1300, 1600] {
      body = play.watch(time)
      if top_area(body) > 0.25 {
        play.expect_top(body)
        tops += 1
      } else if top_area(body) < -0.25 {
        play.expect_underside(body)
        undersides += 1
      }
    }

    expect play.says("It tips!")
    play.finish()
  }

  expect tops >= 3 and undersides >= 3
}

test "a seat that's seen edge on is solid, and a step thick" {
  set_time_limit(120s)
  var play = Play(:monday)
  play.drop([8, 6, 10, 12])
  body = play.watch(860)
  expect top_area(body).abs() < 0.01
  for tenths in 3..=8 {
    color = play.color(body.at(-3.0, 0.0, F64(tenths) / 10.0))
    expect play.is_paint(color) and color.r > 190
  }
}

test "Monday's last chair shows its underside as it tips back against the shelf" {
  set_time_limit(120s)
  var play = mondays_last_chair([8, 11, 5, 8])
  body = play.watch(1600)
  expect play.says("It tips!") and body.up.x > 0.2 and body.up.y > 0.2
  play.expect_underside(body)
}

test "Wednesday's last chair shows its underside as it tips back against the shelf" {
  set_time_limit(120s)
  var play =
    Play.landing_on(:wednesday, [[7, 9, 10, 9], [8, 11, 8, 8], [9, 11, 12, 9], [8, 15, 7, 8]])
  body = play.watch(1600)
  expect play.says("It tips!") and play.says("Legs: front right 1 long, back right 1 short.")
  play.expect_underside(body)
}

// Whether the shelf's board, less `margin` steps all round, is between this point and the player.
fn Play.is_behind_shelf(self, at: Point, margin: F64) -> Bool {
  (left, top) = (F64(8 * @climb.night.places.size + 7), F64(@climb.night.shelf()))
  List.filled_by(200, step => at + point(-0.3, -1.0, 0.33) * (0.1 * F64(step))).any(it => {
    it.x > left + margin and it.y > 3.0 + margin and top - 1.0 + margin < it.z < top - margin
  })
}

test "the shelf hides just the part of a seat that's under it" {
  set_time_limit(120s)
  var play = mondays_last_chair(each([8, 9, 7, 8], [7, 9, 7, 9]))
  body = play.watch(810)
  var hidden = 0
  for half_steps in -9..=9 {
    spot = body.at(6.15, 0.5 * F64(half_steps), 1.0)
    is_wood = has_hue(play.color(spot), 24.0)
    if not play.is_behind_shelf(spot, -0.1) { expect not is_wood }
    if play.is_behind_shelf(spot, 0.1) {
      expect is_wood
      hidden += 1
    }
  }

  expect hidden > 0
}

test "a spare that folds flat beside the shelf stays out of it" {
  set_time_limit(120s)

  // This seat is a step too low, so what lies on it is level with the shelf.
  var play = mondays_last_chair([7, 10, 7, 7])
  play.finish()
  play.drop([8, 5, 5, 11])
  _ = play.watch(2500)
  expect play.is_paint(play.color(point(29.0, 12.0, 29.0)))
  expect has_hue(play.color(point(31.3, 12.0, 29.0)), 24.0)
}
