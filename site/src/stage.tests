import test_tabs { BrowserTab, TestColor, css, wait }
import ./helpers/known_chairs { monday_fits }
import ./helpers/on_page { make_chair, set_legs, start_night, visit_cafe }

with test_tabs

// A close-up that's `height` steps high, with the point (`x`, `z`) of the room's front in its
// middle.
data Shot { tab: BrowserTab, x: F64, z: F64, height: F64 = 37.0 }

// With reduced motion, the camera is in place as soon as there's a frame.
fn first_chair(day: Str, z: F64) -> Shot {
  tab = visit_cafe()
  tab.set_reduced_motion(true)
  start_night(tab, day)
  wait(1s)
  Shot { tab, x: 7.1, z }
}

fn Shot.color(self, x: F64, y: F64, z: F64) -> TestColor {
  canvas = @tab.bounding_box(css("canvas"))
  scale = canvas.height / @height
  across = canvas.width / 2.0 + (x - 0.3 * y - @x) * scale
  down = canvas.height / 2.0 + (@z - z - 0.33 * y) * scale
  @tab.color_at(css("canvas"), across, down)
}

// Whether the ground at that point has a shadow of this radius, to within an eighth of a step.
fn Shot.has_shadow(self, x: F64, y: F64, z: F64, radius: F64) -> Bool {
  @color(x - radius + 0.12, y, z).r + 40 < @color(x - radius - 0.12, y, z).r
}

fn is_white(color: TestColor) -> Bool { color.r > 215 and color.g > 215 and color.b > 180 }
fn is_green(color: TestColor) -> Bool { color.g > 215 and color.r < 160 }
fn is_gold(color: TestColor) -> Bool { color.r > 235 and color.g > 175 and color.b < 160 }

// A gap of 3, 4, 5, 6, 7 or 9 steps casts a shadow of radius 1.5, 1.77, 1.99, 2.19, 2.36 or 2.65.

test "each foot's shadow shows its own gap" {
  // Monday's first chair floats at 13, with its right feet over a stair of two steps.
  shot = first_chair("Monday", 14.5)
  expect shot.has_shadow(4.0, 4.0, 0.0, 2.65) and shot.has_shadow(12.0, 12.0, 2.0, 2.36)
  set_legs(shot.tab, [8, 7, 8])
  wait(1s)
  expect shot.has_shadow(12.0, 4.0, 2.0, 1.5)
  expect shot.has_shadow(12.0, 12.0, 2.0, 1.77)
  expect shot.has_shadow(4.0, 12.0, 0.0, 1.99)
  expect shot.has_shadow(4.0, 4.0, 0.0, 2.65)
}

test "the gold leg is drawn as long as it is, and the ring turns green just when it's right" {
  shot = first_chair("Monday", 14.5)
  shot.tab.set_frame_rate(10)
  wait(1s)
  shot.tab.key_down("space")
  for length in 7..=9 {
    wait(if length == 7 { 1400ms } else { 430ms })
    foot = 13.0 - F64(length)
    expect is_gold(shot.color(12.0, 4.0, foot + 0.6))
    expect not is_gold(shot.color(12.0, 4.0, foot - 0.6))
    expect is_green(shot.color(13.5, 4.0, 2.0)) == (length == 8)
  }
}

test "a leg has a band for each step, which are pale and dark in turn from its foot" {
  shot = first_chair("Monday", 14.5)
  set_legs(shot.tab, [9])
  wait(1s)

  // Its foot is at 4, and the seat hides its top band.
  are_pale = List.filled_by(8, band => shot.color(12.0, 4.0, 4.5 + F64(band)).g > 120)
  expect are_pale == [true, false, true, false, true, false, true, false]
}

test "a later leg's ring copies the first leg's shadow, except on a night of shadows only" {
  (day, step_ms, stair) = each(("Monday", 480, 2), ("Friday", 400, 3))
  shot = first_chair(day, 14.5)

  // The first leg stops a step short of the sugar, with a gap of four.
  set_legs(shot.tab, [9 - stair], step_ms: step_ms)
  wait(1s)
  expect is_white(shot.color(13.77, 12.0, F64(stair))) == (day == "Monday")
}

test "there's a mote for each step of air" {
  // Wednesday's first chair floats at 14, with its back right foot over four steps of books.
  shot = first_chair("Wednesday", 15.5)
  set_legs(shot.tab, [7], step_ms: 400)
  wait(1s)
  motes = [0.45, 1.45, 2.45, 3.45].map(up => is_white(shot.color(12.0, 12.0, 4.0 + up)))
  expect motes == [true, true, true, false]
  expect shot.tab.name_of(css("canvas"))
    .ends_with("front left 9, front right 8, back right 3, back left 8")
  expect shot.tab.has_text(css(".report"), "as many motes under it as the back right one has")
}

test "the next chair's shadows fall on the seat of the last" {
  set_time_limit(120s)
  tab = first_chair("Monday", 14.5).tab
  make_chair(tab, [9, 9, 11, 11])
  wait(1s)

  // That seat's top is at 12, and this chair floats at 22. The picture runs from 2 up to 40.
  shot = Shot { tab, x: 15.1, z: 21.0, height: 38.0 }
  expect shot.has_shadow(12.0, 4.0, 12.0, 2.19)
}

fn is_tea(color: TestColor) -> Bool { color.r > 160 and color.g < 110 and color.b < 50 }

test "the cup comes down with its chair" {
  set_time_limit(120s)
  shot = first_chair("Monday", 14.5)

  // The tea is 3.7 steps above the underside of the seat.
  expect is_tea(shot.color(8.0, 7.4, 16.7)) and not is_tea(shot.color(8.0, 7.4, 13.7))
  set_legs(shot.tab, monday_fits[0])
  shot.tab.set_frame_rate(10)
  wait(1s)
  expect is_tea(shot.color(8.0, 7.4, 13.7)) and not is_tea(shot.color(8.0, 7.4, 16.7))
}

test "a cup that has spilled is drawn with less tea in it" {
  set_time_limit(120s)

  // The second chair rocks, which spills half of its tea, and it ends up as level as the first.
  (front_left, is_full) = each((10, true), (9, false))
  shot = first_chair("Monday", 14.5)
  set_legs(shot.tab, [8, 8, 10, front_left])
  shot.tab.hide()
  shot.tab.set_frame_rate(100)
  wait(if is_full { 1550ms } else { 2450ms })
  shot.tab.show()
  wait(20ms)
  expect is_tea(shot.color(8.0, 7.4, 13.5)) and is_tea(shot.color(9.45, 7.4, 13.7)) == is_full
}
