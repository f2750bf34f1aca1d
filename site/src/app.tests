import test_tabs { css, wait }
import ./helpers/on_page { legs_set, open_cafe, set_legs, visit_cafe }

with test_tabs

test "a newcomer's first chair goes as README.md says" {
  tab = visit_cafe()
  expect tab.is_visible("Monday night")
  tab.press("space")
  set_legs(tab, [8])
  expect legs_set(tab) == ["front right 8"]
  set_legs(tab, [8, 10])
  expect legs_set(tab) == ["back left 10", "back right 8", "front right 8"]
  set_legs(tab, [10])
  wait(1s)
  expect tab.texts(css(".report h2, .report div p")) == [
    "It stands level!",
    "Its weight is over 4 feet. All four legs match.",
    "Cup 100% full, sugar caught.",
  ]
}

test "a visitor who clicks at random breaks nothing" {
  set_time_limit(120s)
  open_cafe().run_random_steps(40)
}
