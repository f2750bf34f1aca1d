// What the page tests use to read the room back from the canvas.
import test_tabs { BrowserTab, TestColor, css, wait }
import ../camera { Frame, close_up, flatten, overview }
import ../climb { Climb }
import ../figure { Figure }
import ../motion
import ../night { Day, Night, SpecialNumber }
import ../paint/chairs { paint_of }
import ../space { Point }
import ../special
import ../week
import ./by_rules { set_lengths, set_misses }
import ./on_page { choose_night, set_legs, start_night, visit_cafe }

// A night that's played on the page and by the rules side by side, so that a test knows where in
// the picture to look. `time` counts the milliseconds since the last leg was set.
pub type Play {
  pub tab: BrowserTab,
  pub readonly climb: Climb,
  frame: Frame? = none,
  time: Int = 0,
}

pub fn Play.new(day: Day) -> Play {
  tab = visit_cafe()
  tab.resize(640, 720)
  tab.set_reduced_motion(true)
  start_night(tab, day.label)
  Play { tab, climb: Climb(week.night_of(day)) }
}

// A special that's opened by its address. The window is small, since it has seven chairs to paint.
pub fn Play.special(number: SpecialNumber) -> Play {
  tab = visit_cafe(address: "/?special={number}")
  tab.resize(360, 640)
  tab.set_reduced_motion(true)
  tab.set_frame_rate(1)
  tab.press("space")
  Play { tab, climb: Climb(special.night_of(number)) }
}

// The view of the whole climb that a night opens on, before its first chair has faded in.
pub fn Play.opening(night: Night) -> Play {
  tab = visit_cafe()
  tab.resize(1000, 1200)
  tab.set_reduced_motion(true)
  tab.hide()
  tab.set_frame_rate(100)
  tab.show()
  choose_night(tab, night.label())
  wait(20ms)
  (climb, canvas) = (Climb(night), tab.bounding_box(css("canvas")))
  Play { tab, frame: overview(night, climb.chair.hover).frame(canvas.width, canvas.height), climb }
}

// A night whose chairs have all fitted, up to this place.
pub fn Play.fitted_to(day: Day, place: Int) -> Play {
  var play = Play(day)
  play.fit(place)
  play
}

// Drops each of these chairs but the last, which is left landing.
pub fn Play.landing_on(day: Day, chairs: [[Int; 4]]) -> Play {
  var play = Play(day)
  for number, lengths in chairs {
    if number > 0 { play.finish() }
    play.drop(lengths)
  }

  play
}

// Sets the legs to these lengths, in the order that they take their turns.
pub fn Play.drop(edit self, lengths: [Int]) {
  set_legs(@tab, lengths, step_ms: @climb.night.step_ms)
  set_lengths(edit @climb, lengths)
  @follow_camera()
  @time = 0
}

fn Play.follow_camera(edit self) {
  canvas = @tab.bounding_box(css("canvas"))
  camera = close_up(@climb.place, @climb.chair.ground.lowest(), @climb.chair.hover)
  @frame = camera.frame(canvas.width, canvas.height)
}

// Waits for a frame of the floating chair, once it has faded in.
pub fn Play.look(edit self) {
  wait(1500ms)
  @follow_camera()
}

// Follows the page back to this night's first chair.
pub fn Play.climb_again(edit self) {
  @tab.click("Climb again")
  @climb = Climb(@climb.night)
}

// Sets the legs with these misses, which are counted as by_rules.tests counts them.
pub fn Play.drop_missing(edit self, misses: [Int]) {
  var rehearsal = copy @climb
  @drop(set_misses(edit rehearsal, misses))
}

pub fn Play.land(edit self, misses: [Int]) {
  @drop_missing(misses)
  @finish()
}

pub fn Play.fit(edit self, chairs: Int) {
  for _ in 0..chairs { @land([0, 0, 0, 0]) }
}

// Waits until this time in the landing, and returns the chair as it then is.
pub fn Play.watch(edit self, time: Int) -> Figure {
  // A hidden tab paints no frames, which saves painting all those on the way.
  @tab.hide()
  @tab.set_frame_rate(100)
  wait(Duration.from_ms(time - @time - 20))
  @tab.show()
  wait(20ms)
  @time = time
  attempt = @climb.attempt() else panic("all four legs are set")
  motion.figure_at(@climb, attempt, F64(time))
}

// Waits for the landing to end, and for the next chair to come.
pub fn Play.finish(edit self) {
  @tab.set_frame_rate(1)
  wait(Duration.from_ms(3000 - @time))
  @climb.drop_chair()
}

pub fn Play.color(self, at: Point) -> TestColor {
  frame = @frame else panic("nothing has been looked at")
  spot = flatten(at)
  scale = frame.pixels_per_step
  @tab.color_at(css("canvas"), (spot.x - frame.left) * scale, (spot.y - frame.top) * scale)
}

pub fn Play.says(self, words: Str) -> Bool { @tab.has_text(css(".report"), words) }

pub fn Play.has_air(self, gaps: Str) -> Bool { @tab.name_of(css("canvas")).ends_with(gaps) }

pub fn is_close(color: TestColor, r: Int, g: Int, b: Int) -> Bool {
  (color.r - r).abs() + (color.g - g).abs() + (color.b - b).abs() < 24
}

pub fn is_cream(color: TestColor) -> Bool { has_hue(color, 42.0) and color.b > 140 }

pub fn has_hue(color: TestColor, hue: F64) -> Bool {
  (r, g, b) = (F64(color.r), F64(color.g), F64(color.b))
  degrees = ((g - b) * 3.0.sqrt()).atan2(2.0 * r - g - b).to_degrees()
  ((degrees - hue + 180.0).floor_mod(360.0) - 180.0).abs() < 7.0
}

pub fn Play.is_paint(self, color: TestColor) -> Bool {
  has_hue(color, paint_of(@climb.attempts.size).hue)
}

pub fn brightness(color: TestColor) -> Int { color.r + color.g + color.b }
