// Plays with "Same again", which gives a leg the length of one that's already set.
import test_tabs { BrowserTab, css, wait }
import ./helpers/known_chairs { monday_fits }
import ./helpers/on_page {
  leg_lengths, legs_set, make_chair, open_cafe, prompt, set_legs, totals, visit_by_touch,
  visit_cafe,
}
import ./helpers/pressing { Press, press }

with test_tabs

// Monday's first chair takes its legs in the order front right, back right, back left, front left.
// A hold's steps come after 200, 680, 1144, 1592 and 2024 milliseconds.

fn with_first_leg() -> BrowserTab {
  tab = open_cafe()
  set_legs(tab, [8])
  tab
}

const same = "Same as front right, 8"

fn with_first_leg_on_a_phone() -> BrowserTab {
  tab = visit_by_touch(360, 640)
  tab.press("space")
  set_legs(tab, [8])
  tab
}

fn expect_one_leg(tab: BrowserTab) {
  expect legs_set(tab) == ["front right 8"] and leg_lengths(tab) == [4, 4, 4, 8]
}

fn expect_two_legs(tab: BrowserTab) {
  expect legs_set(tab) == ["back right 8", "front right 8"] and leg_lengths(tab) == [4, 4, 8, 8]
  expect prompt(tab) == "Hold to stretch the back left leg"
}

// Plays Monday until its last chair begins to drop.
fn repeat_through_monday() -> BrowserTab {
  tab = with_first_leg()
  tab.press("4")
  set_legs(tab, [10])
  tab.press("1")
  expect leg_lengths(tab) == [10, 10, 8, 8]
  wait(3s)
  expect tab.is_visible("It stands level!") and tab.is_visible("Cup 100% full, sugar caught.")
  set_legs(tab, monday_fits[1][..3])
  tab.press("2")
  wait(3s)
  set_legs(tab, monday_fits[2][..2])
  tab.press("2")
  tab.press("2")
  tab
}

test "repeated legs win Monday's three stars, which outlast a reload during the last landing" {
  set_time_limit(120s)
  tab = repeat_through_monday()
  if each(true, false) {
    wait(3s)
    expect tab.is_visible("Tea is served") and tab.count(css(".awards .won")) == 3
  }

  tab.reload()
  tab.click("Tuesday: choose a night")
  expect tab.is_visible("Monday, The Back Stairs, 3 stars")
}

test "the keys 1 to 4 go along the row from left to right" {
  set_time_limit(120s)

  // The second chair starts from the front left, so that its last leg is the back left.
  (key, length) = each(("2", 8), ("3", 9), ("4", 13))
  tab = open_cafe()
  set_legs(tab, monday_fits[0])
  wait(3s)
  set_legs(tab, monday_fits[1][..3])
  tab.press(key)
  expect leg_lengths(tab) == [length, 8, 9, 13]
}

test "a number key ends a hold, and letting go afterward does nothing" {
  held = each("space", "enter")
  tab = with_first_leg()
  tab.key_down(held)
  wait(900ms)
  expect leg_lengths(tab) == [4, 4, 6, 8]
  tab.press("4")
  tab.key_repeat(held)
  wait(2s)
  expect_two_legs(tab)
  tab.key_up(held)
  expect_two_legs(tab)
}

test "a leg that's been stretched past the length doesn't shrink, and is set as it is" {
  tab = with_first_leg()
  tab.key_down("space")
  wait(2200ms)
  tab.press("4")
  wait(2s)
  expect legs_set(tab) == ["back right 9", "front right 8"] and leg_lengths(tab) == [4, 4, 9, 8]
}

test "repeating a length that's past the next legs' limits sets each at its own limit" {
  set_time_limit(120s)
  tab = open_cafe()
  make_chair(tab, monday_fits[0])
  set_legs(tab, [8, 21])
  for _ in 0..2 { tab.press("4") }
  expect legs_set(tab) == ["back left 16", "front left 8", "back right 17", "front right 21"]
  wait(3s)
  expect tab.is_visible("It tips!") and totals(tab)[3] == "2"
  expect tab.has_text(
    css(".report"),
    "Legs: front right 8 long, back right 8 long, back left 8 long.",
  )
}

test "repeating a leg clears the word about a hold that was too short" {
  tab = with_first_leg()
  tab.press("space")
  expect prompt(tab) == "Hold a little longer"
  tab.press("4")
  expect_two_legs(tab)
}

fn press_every_number(tab: BrowserTab) {
  for key in 1..=4 { tab.press("{key}") }
}

test "the keys 1 to 4 do nothing on the opening card, or for a leg that isn't set" {
  tab = visit_cafe()
  press_every_number(tab)
  expect prompt(tab) == "Start the climb"
  tab.press("space")
  press_every_number(tab)
  expect legs_set(tab).is_empty() and leg_lengths(tab) == [4, 4, 4, 4]
  expect prompt(tab) == "Hold to stretch the front right leg"
  set_legs(tab, [8])
  for key in ["1", "2", "3", "ctrl+4", "alt+4", "meta+4"] { tab.press(key) }
  expect_one_leg(tab)

  // Nor do they end a hold.
  tab.key_down("space")
  wait(900ms)
  for key in ["1", "2", "3"] { tab.press(key) }
  expect legs_set(tab) == ["front right 8"] and prompt(tab) == "Let go to set it"
}

test "the keys 1 to 4 do nothing behind a dialog, wherever the focus goes" {
  set_time_limit(120s)
  tab = with_first_leg()
  tab.click(each("How to play", "Monday: choose a night"))
  tab.click(css("dialog h2"))
  for _ in 0..12 {
    tab.press("4")
    tab.press("tab")
  }

  tab.press("escape")
  expect_one_leg(tab)
  tab.press("4")
  expect_two_legs(tab)
}

test "a number that's kept down sets one leg" {
  tab = with_first_leg()
  tab.key_down("4")
  for _ in 0..3 { tab.key_repeat("4") }
  tab.key_up("4")
  expect_two_legs(tab)
}

test "the keys 1 to 4 neither restart a landing nor reach the next chair" {
  tab = open_cafe()
  set_legs(tab, monday_fits[0])
  wait(1s)
  press_every_number(tab)
  expect leg_lengths(tab) == [10, 10, 8, 8]
  wait(1s)
  expect totals(tab) == ["2 of 3", "1 of 3", "0", "3"] and leg_lengths(tab) == [4, 4, 4, 4]
}

test "each leg that's set is a button, and the row stays still as they come" {
  tab = open_cafe()
  places = tab.bounding_boxes(css(".legs li"))
  expect tab.count(css(".legs button")) == 0
  set_legs(tab, [8, 7, 6])
  expect tab.texts(css(".legs button")) == ["back left 6", "back right 7", "front right 8"]
  expect tab.bounding_boxes(css(".legs li")) == places
  expect tab.is_enabled(same)
  tab.click("Same as back right, 7")
  expect leg_lengths(tab) == [6, 7, 7, 8] and tab.is_disabled(same)
}

test "each kind of press on a leg's button sets one leg, and the third drops the chair" {
  set_time_limit(120s)
  how = each<Press>(
    :mouse(same),
    :slow_mouse(same, 900ms),
    :finger(same),
    :slow_finger(same, 900ms),
    :enter(same),
    :bare_click(same),
  )

  tab = with_first_leg_on_a_phone()
  for count in 2..=4 {
    press(tab, how)
    expect legs_set(tab).size == count
  }

  expect leg_lengths(tab) == [8, 8, 8, 8]
  wait(3s)
  expect tab.is_visible("It stands, but crooked.") and tab.is_visible("Cup 60% full, sugar caught.")
  expect tab.has_text(css(".report"), "Legs: front left 2 short, back left 2 short.")

  // The button that had the focus has gone, and the keys still play.
  set_legs(tab, [6])
  expect legs_set(tab).size == 1
}

test "a second finger on a leg's button ends the first one's hold, whichever is lifted first" {
  tab = with_first_leg_on_a_phone()
  tab.finger_down(css("canvas"), 50.0, 50.0)
  wait(900ms)
  expect leg_lengths(tab) == [4, 4, 6, 8]
  tab.finger_down(same, 20.0, 10.0, finger: 2)
  for finger in each([1, 2], [2, 1]) {
    expect_two_legs(tab)
    tab.finger_up(finger: finger)
    wait(2s)
  }

  expect_two_legs(tab)
}

test "letting go of Space while the mouse is down on a leg's button sets no second leg" {
  tab = with_first_leg()
  tab.key_down("space")
  wait(900ms)
  tab.point_at(same, 20.0, 10.0)
  tab.pointer_down()
  tab.key_up("space")
  tab.pointer_up()
  expect_two_legs(tab)
}

test "the right mouse button, and Enter with Ctrl, Alt or Meta, repeat no leg" {
  tab = with_first_leg()
  tab.right_click(same)
  for key in ["ctrl+enter", "alt+enter", "meta+enter"] { tab.press_in(same, key) }
  expect_one_leg(tab)
}

test "Tab reaches a leg's button, a held Enter presses it once, and Space plays on from there" {
  tab = with_first_leg()
  tab.press("tab")
  expect tab.is_focused(same)
  tab.key_down("enter")
  for _ in 0..3 { tab.key_repeat("enter") }
  tab.key_up("enter")
  expect_two_legs(tab)
  expect tab.is_focused(same)
  set_legs(tab, [10])
  expect legs_set(tab) == ["back left 10", "back right 8", "front right 8"]
}

test "an Enter that's still down from the last leg presses nothing on the end card" {
  set_time_limit(120s)
  tab = repeat_through_monday()
  tab.focus("Same as front left, 8")
  tab.key_down("enter")
  wait(3s)
  tab.key_repeat("enter")
  tab.key_up("enter")
  press_every_number(tab)
  expect tab.is_visible("Tea is served")

  // A fresh press still does.
  tab.press("enter")
  expect tab.is_visible("Delivery Day")
}

test "How to play explains Same again" {
  tab = visit_cafe()
  tab.click("How to play")
  expect tab.is_visible("Same again") and tab.has_text(css(".rules"), "the keys 1 to 4")
}

test "in a special, the row has no buttons, and neither it nor the keys do anything" {
  tab = visit_cafe(address: "/?special=9")
  tab.press("space")
  set_legs(tab, [9], step_ms: 400)
  expect tab.count(css(".legs button")) == 0
  tab.press("3")
  tab.click(css(".legs li", text: "back right 9"))
  expect legs_set(tab) == ["back right 9"] and leg_lengths(tab) == [4, 4, 9, 4]
  expect prompt(tab) == "Hold to stretch the back left leg"

  tab.key_down("space")
  wait(300ms)
  tab.press("3")
  expect leg_lengths(tab) == [5, 4, 9, 4] and prompt(tab) == "Let go to set it"
}
