// What the page tests use to play the game as a person does.
import test_tabs { BrowserTab, css, open_blank_tab, wait }

// These have each side of every size at which the layout changes.
pub const widths = [320, 360, 480, 559, 560, 667, 991, 992, 1280]
pub const heights = [256, 320, 454, 511, 512, 568, 800]

// No rule depends on the frame rate, and a low one keeps a whole night quick to play.
pub fn visit_cafe(address: Str = "/", zone: Str = "UTC") -> BrowserTab {
  tab = open_blank_tab()
  tab.set_frame_rate(2)
  tab.set_time_zone(zone)
  tab.visit(address)
  tab
}

// An opening card, on a device that has a finger as well as a mouse and keys.
pub fn visit_by_touch(width: Int = 1280, height: Int = 800, address: Str = "/") -> BrowserTab {
  tab = open_blank_tab()
  tab.add_touch_screen()
  tab.set_frame_rate(1)
  tab.resize(width, height)
  tab.visit(address)
  tab
}

pub const checkbox = "Tap to start, tap to set"

pub fn tick(tab: BrowserTab) {
  tab.click("How to play")
  tab.click(checkbox)
  tab.click("Back to the chairs")
}

// Goes on past the opening card, to Monday's first chair.
pub fn open_cafe() -> BrowserTab {
  tab = visit_cafe()
  tab.press("space")
  tab
}

// Monday's opening card on a touch screen, with "Tap to start, tap to set" ticked.
pub fn visit_tapping(width: Int = 1280, height: Int = 800) -> BrowserTab {
  tab = visit_by_touch(width, height)
  tick(tab)
  tab
}

// Goes on from there to the first chair.
pub fn open_tapping(width: Int = 1280, height: Int = 800) -> BrowserTab {
  tab = visit_tapping(width, height)
  tab.press("space")
  tab
}

pub fn choose_night(tab: BrowserTab, day: Str) {
  tab.click(css("header .end"))
  tab.click(css(".nights button", showing: day))
}

pub fn start_night(tab: BrowserTab, day: Str) {
  choose_night(tab, day)
  tab.press("space")
}

// The four lengths on the page: back left, front left, back right and front right.
pub fn leg_lengths(tab: BrowserTab) -> List<Int> {
  tab.texts(css(".legs b")).map(length => length.to_int() else panic("a length isn't a number"))
}

pub fn legs_set(tab: BrowserTab) -> List<Text> { tab.texts(css(".legs .set")) }

pub fn prompt(tab: BrowserTab) -> Text { tab.texts(css("#hold"))[0] }

// How long a hold has to be to bring a leg from four steps to this length, with a little to spare.
fn hold_time(length: Int, step_ms: Int) -> Duration {
  var total = 200 + 80
  for step in 0..length - 5 { total += step_ms * (30 - min(step, 10)) / 30 }
  Duration.from_ms(total)
}

// Holds Space for each leg in turn. `step_ms` is the night's pace, which by default is Monday's.
pub fn set_legs(tab: BrowserTab, lengths: [Int], step_ms: Int = 480, is_tapping: Bool = false) {
  for length in lengths {
    tab.key_down("space")
    wait(hold_time(length, step_ms))
    tab.key_up("space")
    if is_tapping { tab.press("space") }
  }
}

// Makes a chair, and waits for it to land and for the next to come.
pub fn make_chair(tab: BrowserTab, lengths: [Int], step_ms: Int = 480) {
  set_legs(tab, lengths, step_ms: step_ms)
  wait(3s)
}

// Makes each of these chairs but the last, which is left landing.
pub fn drop_chairs(
  tab: BrowserTab,
  chairs: [[Int; 4]],
  step_ms: Int = 480,
  is_tapping: Bool = false,
) {
  for index, lengths in chairs {
    if index > 0 { wait(3s) }
    set_legs(tab, lengths, step_ms: step_ms, is_tapping: is_tapping)
  }
}

pub fn make_chairs(
  tab: BrowserTab,
  chairs: [[Int; 4]],
  step_ms: Int = 480,
  is_tapping: Bool = false,
) {
  drop_chairs(tab, chairs, step_ms: step_ms, is_tapping: is_tapping)
  wait(3s)
}

// The chair, the sugar, the spills and the spares.
pub fn totals(tab: BrowserTab) -> List<Text> { tab.texts(css(".tally dd")) }
