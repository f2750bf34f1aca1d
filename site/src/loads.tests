// Checks that a chair's weight is where its picture says.
import test_tabs { css }
import ./figure { Figure }
import ./helpers/on_canvas { Play, is_close }
import ./night { Day }

with test_tabs

// Whether the coat's cloth or the handbag's leather hangs beside the back. The left side is -1.
fn has_load(play: Play, body: Figure, side: F64) -> Bool {
  [2.6, 4.0].any(z => {
    color = play.color(body.at(7.4 * side, 6.5, z))
    is_close(color, 185, 138, 46) or is_close(color, 142, 51, 72)
  })
}

// How many steps to the right of the middle, or toward the player, the plan marks the weight.
fn marked(play: Play, axis: Str) -> Int {
  (play.tab.attribute(css(".weight"), axis)?.to_int() else panic("the plan marks the weight")) / 32
}

test "a level chair's weight is toward its back, and toward the side where a load is drawn" {
  set_time_limit(120s)

  // These are a stool, a bistro chair, a ladderback, and chairs with a coat and a handbag.
  (day, place, right, back) = each(
    (Day.tuesday, 0, 0, 0),
    (Day.monday, 0, 0, 1),
    (Day.wednesday, 0, 0, 1),
    (Day.thursday, 0, -1, 2),
    (Day.thursday, 1, 2, 1),
  )

  var play = Play.fitted_to(day, place)
  play.drop_missing([0, 0, 0, 0])

  // By now the sugar is in the cup, and its glow has gone from over the handbag.
  body = play.watch(1600)
  expect (marked(play, "cx"), marked(play, "cy")) == (right, -back)
  expect has_load(play, body, -1.0) == (marked(play, "cx") < 0)
  expect has_load(play, body, 1.0) == (marked(play, "cx") > 0)
}
