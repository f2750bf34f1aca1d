// The big button and the row of legs keep their places, whatever is said beside them.
import test_tabs { BoundingBox, BrowserTab, css, wait }
import ./player { legs_set, set_legs, tick, visit_cafe }

with test_tabs

fn places(tab: BrowserTab) -> List<BoundingBox> { tab.bounding_boxes(css("#hold, .legs li")) }

test "a second click in the same spot sets the leg, though the first cleared a long verdict" {
  tab = visit_cafe()
  tab.resize(1000, 700)
  tick(tab)
  tab.press("space")
  set_legs(tab, [7, 6, 7, 8], is_tapping: true)
  wait(3s)
  tab.point_at(css("#hold"), 190.0, 15.0)
  for _ in 0..2 {
    tab.pointer_down()
    tab.pointer_up()
    wait(1800ms)
  }

  expect legs_set(tab) == ["front left 8"]
}

test "the controls stay put through a special's crooked first chair" {
  set_time_limit(120s)
  (width, height) = each((568, 260), (740, 280), (1024, 768))
  tab = visit_cafe(address: "/?special=9")
  tab.resize(width, height)
  tab.press("space")
  at_first = places(tab)
  set_legs(tab, [8, 11, 15, 14], step_ms: 400)
  expect places(tab) == at_first
  wait(3s)
  expect tab.count(css(".report > div, .report > p")) == 2 and places(tab) == at_first
  set_legs(tab, [8], step_ms: 400)
  expect legs_set(tab).size == 1 and places(tab) == at_first
}
