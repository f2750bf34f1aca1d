import test_tabs { css, role, wait }
import ./helpers/on_page { leg_lengths, open_cafe, prompt, set_legs, totals, visit_cafe }

with test_tabs

test "choosing a night while a chair is landing leaves nothing of it behind" {
  tab = open_cafe()
  set_legs(tab, [8, 8, 13, 13])
  tab.click("Monday: choose a night")
  tab.click("Sunday, The Highest Shelf, 0 stars")
  wait(4s)
  expect tab.is_visible("The Highest Shelf") and tab.count(css(".report h2")) == 0
  expect totals(tab) == ["1 of 7", "0 of 7", "0", "3"]
}

test "starting again in the middle of a hold gives a fresh chair" {
  tab = open_cafe()
  tab.key_down("space")
  wait(1s)
  tab.click("Start this night again")
  wait(2s)
  tab.key_up("space")
  expect leg_lengths(tab) == [4, 4, 4, 4] and prompt(tab) == "Hold to stretch the front right leg"
}

test "opening the rules ends a hold, and Space stretches nothing behind them" {
  tab = open_cafe()
  tab.key_down("space")
  wait(900ms)
  tab.click("How to play")
  wait(2s)
  tab.key_up("space")
  set_legs(tab, [7])
  expect tab.is_visible(role(:dialog))
  tab.click("Back to the chairs")
  expect leg_lengths(tab) == [4, 4, 4, 6] and prompt(tab) == "Hold to stretch the back right leg"
}

test "the choice of silence outlasts a reload" {
  tab = visit_cafe()
  tab.click("Turn sound off")
  tab.reload()
  tab.click("Turn sound on")
  expect tab.is_visible("Turn sound off")
}
