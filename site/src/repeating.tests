// Plays with "Same again", which gives a leg the length of one that's already set.
import test_tabs { BrowserTab, css, wait }
import ./player { leg_lengths, legs_set, open_cafe, prompt, set_legs, totals, visit_cafe }

with test_tabs

// Monday's first chair takes its legs in the order front right, back right, back left, front left.
// A hold's steps come after 200, 680, 1144, 1592 and 2024 milliseconds.

fn with_first_leg() -> BrowserTab {
  tab = open_cafe()
  set_legs(tab, [8])
  tab
}

fn expect_one_leg(tab: BrowserTab) {
  expect legs_set(tab) == ["front right 8"] and leg_lengths(tab) == [4, 4, 4, 8]
}

fn expect_two_legs(tab: BrowserTab) {
  expect legs_set(tab) == ["back right 8", "front right 8"] and leg_lengths(tab) == [4, 4, 8, 8]
  expect prompt(tab) == "Hold to stretch the back left leg"
}

// Plays Monday until its last chair begins to drop.
fn repeat_through_monday() -> BrowserTab {
  tab = with_first_leg()
  tab.press("4")
  set_legs(tab, [10])
  tab.press("1")
  expect leg_lengths(tab) == [10, 10, 8, 8]
  wait(3s)
  expect tab.is_visible("It stands level!") and tab.is_visible("Cup 100% full, sugar caught.")
  set_legs(tab, [8, 13, 9])
  tab.press("2")
  wait(3s)
  set_legs(tab, [8, 11])
  tab.press("2")
  tab.press("2")
  tab
}

test "repeated legs win Monday's three stars, which outlast a reload during the last landing" {
  set_time_limit(120s)
  tab = repeat_through_monday()
  if each(true, false) {
    wait(3s)
    expect tab.is_visible("Tea is served") and tab.count(css(".awards .won")) == 3
  }

  tab.reload()
  tab.click("Tuesday: choose a night")
  expect tab.is_visible("Monday, The Back Stairs, 3 stars")
}

test "the keys 1 to 4 go along the row from left to right" {
  set_time_limit(120s)

  // The second chair starts from the front left, so that its last leg is the back left.
  (key, length) = each(("2", 8), ("3", 9), ("4", 13))
  tab = open_cafe()
  set_legs(tab, [8, 8, 10, 10])
  wait(3s)
  set_legs(tab, [8, 13, 9])
  tab.press(key)
  expect leg_lengths(tab) == [length, 8, 9, 13]
}

test "a key ends a hold, and letting go afterward does nothing" {
  held = each("space", "enter")
  tab = with_first_leg()
  tab.key_down(held)
  wait(900ms)
  expect leg_lengths(tab) == [4, 4, 6, 8]
  tab.press("4")
  tab.key_repeat(held)
  wait(2s)
  expect_two_legs(tab)
  tab.key_up(held)
  expect_two_legs(tab)
}

test "a leg that's been stretched past the length doesn't shrink, and is set as it is" {
  tab = with_first_leg()
  tab.key_down("space")
  wait(2200ms)
  tab.press("4")
  wait(2s)
  expect legs_set(tab) == ["back right 9", "front right 8"] and leg_lengths(tab) == [4, 4, 9, 8]
}

test "repeating a leg clears the word about a hold that was too short" {
  tab = with_first_leg()
  tab.press("space")
  expect prompt(tab) == "Hold a little longer"
  tab.press("4")
  expect_two_legs(tab)
}

fn press_every_number(tab: BrowserTab) {
  for key in 1..=4 { tab.press("{key}") }
}

test "the keys do nothing on the opening card, or for a leg that isn't set" {
  tab = visit_cafe()
  press_every_number(tab)
  expect prompt(tab) == "Start the climb"
  tab.press("space")
  press_every_number(tab)
  expect legs_set(tab).is_empty() and leg_lengths(tab) == [4, 4, 4, 4]
  expect prompt(tab) == "Hold to stretch the front right leg"
  set_legs(tab, [8])
  for key in ["1", "2", "3", "ctrl+4", "alt+4", "meta+4"] { tab.press(key) }
  expect_one_leg(tab)

  // Nor do they end a hold.
  tab.key_down("space")
  wait(900ms)
  for key in ["1", "2", "3"] { tab.press(key) }
  expect legs_set(tab) == ["front right 8"] and prompt(tab) == "Let go to set it"
}

test "the keys do nothing behind a dialog, wherever the focus goes" {
  set_time_limit(120s)
  tab = with_first_leg()
  tab.click(each("How to play", "Monday: choose a night"))
  tab.click(css("dialog h2"))
  for _ in 0..12 {
    tab.press("4")
    tab.press("tab")
  }

  tab.press("escape")
  expect_one_leg(tab)
  tab.press("4")
  expect_two_legs(tab)
}

test "a number that's kept down sets one leg" {
  tab = with_first_leg()
  tab.key_down("4")
  for _ in 0..3 { tab.key_repeat("4") }
  tab.key_up("4")
  expect_two_legs(tab)
}

test "the keys neither restart a landing nor reach the next chair" {
  tab = open_cafe()
  set_legs(tab, [8, 8, 10, 10])
  wait(1s)
  press_every_number(tab)
  expect leg_lengths(tab) == [10, 10, 8, 8]
  wait(1s)
  expect totals(tab) == ["2 of 3", "1 of 3", "0", "3"] and leg_lengths(tab) == [4, 4, 4, 4]
}

test "in a special, the row has no buttons, and neither it nor the keys do anything" {
  tab = visit_cafe(address: "/?special=9")
  tab.press("space")
  set_legs(tab, [9], step_ms: 400)
  expect tab.count(css(".legs button")) == 0
  tab.press("3")
  tab.click(css(".legs li", text: "back right 9"))
  expect legs_set(tab) == ["back right 9"] and leg_lengths(tab) == [4, 4, 9, 4]
  expect prompt(tab) == "Hold to stretch the back left leg"

  tab.key_down("space")
  wait(300ms)
  tab.press("3")
  expect leg_lengths(tab) == [5, 4, 9, 4] and prompt(tab) == "Let go to set it"
}
