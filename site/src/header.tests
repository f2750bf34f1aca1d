import test_tabs { css, role, wait }
import ./helpers/known_chairs { monday_fits, monday_misses_sugar }
import ./helpers/on_page {
  leg_lengths, make_chair, make_chairs, open_cafe, prompt, set_legs, totals, visit_cafe,
}

with test_tabs

test "stars outlast a reload and a worse climb, and the next visit starts on Tuesday" {
  set_time_limit(120s)
  tab = open_cafe()
  make_chairs(tab, monday_fits)
  tab.click("Climb again")
  make_chairs(tab, monday_misses_sugar)
  expect tab.count(css(".awards .won")) == 2

  tab.reload()
  expect tab.is_visible("Delivery Day")
  tab.click("Tuesday: choose a night")
  expect tab.is_visible("Monday, The Back Stairs, 3 stars") and tab.count(css(".nights .won")) == 3
}

test "saved progress that can't be read is treated as none" {
  tab = visit_cafe()
  tab.store(:local, "progress", `{"best":{"Monday":9}}`)
  tab.reload()
  expect tab.is_visible("The Back Stairs")
}

test "choosing a night while a chair is landing leaves nothing of it behind" {
  tab = open_cafe()
  set_legs(tab, [8, 8, 13, 13])
  tab.click("Monday: choose a night")
  tab.click("Sunday, The Highest Shelf, 0 stars")
  wait(4s)
  expect tab.is_visible("The Highest Shelf") and tab.count(css(".report h2")) == 0
  expect totals(tab) == ["1 of 7", "0 of 7", "0", "3"]
}

test "starting again in the middle of a hold gives a fresh chair" {
  tab = open_cafe()
  tab.key_down("space")
  wait(1s)
  tab.click("Start this night again")
  wait(2s)
  tab.key_up("space")
  expect leg_lengths(tab) == [4, 4, 4, 4] and prompt(tab) == "Hold to stretch the front right leg"
}

test "Space plays after a button has been clicked, and doesn't press that button" {
  tab = open_cafe()
  tab.click("Start this night again")
  set_legs(tab, [6, 7])
  expect leg_lengths(tab) == [4, 4, 7, 6]
}

test "opening the rules ends a hold, and Space stretches nothing behind them" {
  tab = open_cafe()
  tab.key_down("space")
  wait(900ms)
  tab.click("How to play")
  wait(2s)
  tab.key_up("space")
  set_legs(tab, [7])
  expect tab.is_visible(role(:dialog))
  tab.click("Back to the chairs")
  expect leg_lengths(tab) == [4, 4, 4, 6] and prompt(tab) == "Hold to stretch the back right leg"
}

test "the choice of silence outlasts a reload" {
  tab = visit_cafe()
  tab.click("Turn sound off")
  tab.reload()
  tab.click("Turn sound on")
  expect tab.is_visible("Turn sound off")
}

test "a Space that's still down when the list of nights opens doesn't wipe out the climb" {
  tab = open_cafe()
  make_chair(tab, monday_fits[0])
  tab.key_down("space")
  wait(900ms)
  tab.click("Monday: choose a night")
  tab.key_repeat("space")
  tab.key_up("space")
  expect totals(tab) == ["2 of 3", "1 of 3", "0", "3"]

  // A fresh press still chooses a night.
  tab.press_in("Friday, Spring Cleaning, 0 stars", "space")
  expect totals(tab) == ["1 of 4", "0 of 4", "0", "3"]
}

test "a Space that went down in the game presses no button, wherever the focus goes" {
  set_time_limit(120s)
  (opener, buttons) = each<(Text?, List<Text>)>(
    (none, [2, 3, 4, 5].map(child => "header button:nth-child({child})")),
    (some("How to play"), ["dialog button", "dialog input"]),
    (
      some("Monday: choose a night"),
      [1, 2, 3, 4, 5, 6, 7, 8].map(row => ".nights li:nth-child({row}) button")
        + [".nights + button"],
    ),
  )

  tab = open_cafe()
  for button in buttons {
    tab.key_down("space")
    if opener is some(label) { tab.click(label) }
    tab.focus(css(button))
    tab.key_repeat("space")
    tab.key_up("space")
    expect tab.stored(:local, "muted") is none and prompt(tab) == "Hold a little longer"
    expect tab.stored(:local, "tapping") is none
    expect tab.is_visible(role(:dialog)) == (opener is not none)
    tab.press("escape")
  }
}
