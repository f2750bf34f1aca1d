// Presses that overlap each other, or that last while the page changes under them.
import test_tabs { BrowserTab, becomes_true, css, wait }
import ./player { make_chair, prompt, set_legs, totals, visit_by_touch }

with test_tabs

const winning_chairs = [
  [9, 11, 14, 14],
  [10, 11, 11, 17],
  [6, 9, 9, 7],
  [6, 9, 9, 7],
  [9, 10, 10, 17],
  [11, 16, 11, 11],
  [8, 11, 11, 10],
]

const losing_chairs = [[9, 19, 22, 14], [8, 19, 22, 14]]

// Plays special 9 until the last of these chairs begins to drop.
fn drop_chairs(tab: BrowserTab, chairs: [[Int; 4]]) {
  for index, chair in chairs {
    if index > 0 { wait(3s) }
    set_legs(tab, chair, step_ms: 400)
  }
}

fn wait_for_the_end(tab: BrowserTab) {
  expect becomes_true(3s, () => tab.count(css(".ending")) == 1)
}

// The finger lands `share` of the way along the big button.
fn touch_through_the_landing(tab: BrowserTab, share: F64) {
  button = tab.bounding_box(css("#hold"))
  tab.finger_down(css("#hold"), button.width * share, button.height / 2.0)
  wait_for_the_end(tab)
  wait(200ms)
  tab.finger_up()
}

test "a touch that begins during the winning landing leaves the result, which a new tap copies" {
  set_time_limit(120s)
  tab = visit_by_touch(390, 660, address: "/?special=9")
  tab.press("space")
  drop_chairs(tab, winning_chairs)
  touch_through_the_landing(tab, 0.5)
  expect tab.is_visible("Tea is served") and tab.is_visible("3 stars, 150 in the pot")
  expect tab.address() == "/?special=9"
  tab.tap("Copy result")
  expect (tab.copied() else "").contains("☕☕☕☕☕☕☕\n3 stars, 150 in the pot")
}

test "one that begins during a losing landing leaves the card too, and a new tap climbs again" {
  set_time_limit(120s)
  (width, height) = each((390, 660), (375, 553))
  tab = visit_by_touch(width, height, address: "/?special=9")
  tab.press("space")
  for share in [0.5, 0.2] {
    drop_chairs(tab, losing_chairs)
    touch_through_the_landing(tab, share)
    expect tab.is_visible("The pot is empty")
    tab.tap("Climb again")
    expect totals(tab) == ["1 of 7", "0 of 7", "0", "3", "150"] and tab.address() == "/?special=9"
    expect prompt(tab) == "Hold to stretch the back right leg"
  }
}
