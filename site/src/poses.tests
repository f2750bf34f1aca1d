// Plays chairs that could rest in two poses, and reads back the one that they come down in.
import test_tabs { css }
import ./helpers/on_canvas { Play }
import ./helpers/on_page { totals }

with test_tabs

fn Play.spares(self) -> Text { totals(@tab)[3] }

// How far the plan marks each weight to the right, and toward the back. The feet are at 128.
fn Play.weights(self) -> List<(Int, Int)> {
  List.filled_by(@tab.count(css(".weight")), index => {
    mark = css(".weight:nth-of-type({5 + index})")
    [x, y] = ["cx", "cy"].map(axis => @tab.attribute(mark, axis)?.to_int() else panic("no mark"))
      else never
    (x, -y)
  })
}

test "a chair that only one pose holds swings part of the way, and its plan has just that pose" {
  set_time_limit(120s)

  // The front left foot is four steps up, and the weight a step toward the back.
  var play = Play.landing_on(:monday, [[8, 8, 10, 6]])
  body = play.watch(1000)
  expect 2.0 < body.foot(:front_left).z < 3.0 and 3.0 < body.foot(:back_right).z < 4.0
  expect play.is_paint(play.color(body.foot(:front_left).mix(body.hip(:front_left), 0.1)))
  expect play.weights() == [(0, 32)] and play.tab.count(css(".plan polygon")) == 1
  expect play.tab.attribute(css(".plan polygon"), "points") == "128,128 128,-128 -128,-128"
}

test "a chair that only one pose holds is wedged in that one" {
  set_time_limit(120s)
  var play = Play.landing_on(:thursday, [[7, 8, 10, 11]])
  body = play.watch(2790)
  expect body.foot(:front_left).z > 0.5 and body.foot(:back_right).z.is_near(4.0, 0.001)
  play.finish()
  expect play.says("It rocks.") and play.says("Cup 30% full") and play.spares() == "3"
  expect play.has_air("front left 7, front right 9, back right 6, back left 8")
}

test "a chair tips from the pose that its weight takes it to, though its other would hold it" {
  set_time_limit(120s)
  var play = Play.landing_on(:monday, [[8, 6, 12, 9]])
  body = play.watch(1600)
  expect play.says("It tips!") and body.up.x > 0.2 and body.up.y > 0.2
  play.finish()
  expect play.spares() == "2"
  expect play.has_air("front left 9, front right 7, back right 6, back left 9")
}

test "a handbag keeps a chair out of a pose that wouldn't hold it" {
  set_time_limit(120s)
  var play = Play.landing_on(:thursday, [[7, 8, 11, 10], [7, 8, 11, 11]])
  play.finish()
  expect play.says("It rocks.") and play.says("Cup 10% full") and play.spares() == "3"
  expect play.has_air("front left 8, front right 15, back right 9, back left 9")
}

test "a chair that neither pose holds goes over on the side of its handbag" {
  set_time_limit(120s)
  var play = Play.landing_on(:thursday, [[7, 8, 11, 10], [7, 8, 11, 10]])
  body = play.watch(1600)
  expect play.says("It tips!") and body.up.x > 2.0 * body.up.y.abs()
  expect play.weights() is [(x, y)] and x >= 128 and y.abs() < 128
  play.finish()
  expect play.spares() == "2"
  expect play.has_air("front left 8, front right 9, back right 5, back left 8")
}

test "a stool may come down in either pose, so it tips if either is too far" {
  set_time_limit(120s)
  var play = Play.landing_on(:friday, [[7, 7, 10, 5]])
  play.finish()
  expect play.says("It tips!")
  expect play.has_air("front left 8, front right 6, back right 6, back left 9")
}
