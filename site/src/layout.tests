// The big button and the row of legs keep their places, whatever is said beside them.
import test_tabs { BoundingBox, BrowserTab, css, wait }
import ./helpers/on_page { heights, legs_set, set_legs, tick, visit_cafe, widths }

with test_tabs

fn places(tab: BrowserTab) -> List<BoundingBox> { tab.bounding_boxes(css("#hold, .legs li")) }

test "a second click in the same spot sets the leg, though the first cleared a long verdict" {
  tab = visit_cafe()
  tab.resize(1000, 700)
  tick(tab)
  tab.press("space")
  set_legs(tab, [7, 6, 7, 8], is_tapping: true)
  wait(3s)
  tab.point_at(css("#hold"), 190.0, 15.0)
  for _ in 0..2 {
    tab.pointer_down()
    tab.pointer_up()
    wait(1800ms)
  }

  expect legs_set(tab) == ["front left 8"]
}

test "the controls stay put through a special's crooked first chair" {
  set_time_limit(120s)
  (width, height) = each((568, 260), (740, 280), (1024, 768))
  tab = visit_cafe(address: "/?special=9")
  tab.resize(width, height)
  tab.press("space")
  at_first = places(tab)
  set_legs(tab, [8, 11, 15, 14], step_ms: 400)
  expect places(tab) == at_first
  wait(3s)
  expect tab.count(css(".report > div, .report > p")) == 2 and places(tab) == at_first
  set_legs(tab, [8], step_ms: 400)
  expect legs_set(tab).size == 1 and places(tab) == at_first
}

// They're measured from the top of the page, since resizing a window may scroll it.
fn places_in_each_window(tab: BrowserTab, width: Int) -> List<List<BoundingBox>> {
  heights.map(height => {
    tab.resize(width, height)
    boxes = tab.bounding_boxes(css("main, #hold, .legs li"))
    boxes.map(box => BoundingBox { ..box, y: box.y - boxes[0].y })
  })
}

test "in a window of any shape, no leg, verdict, advice or total moves the controls" {
  set_time_limit(120s)

  // A test's window has no scroll bar, and one would leave 305 of the narrowest.
  width = ([305] + widths.list())[each(0..=widths.size)]

  // A special has a fifth total and the longest verdicts, and the week has buttons in the row.
  (address, step_ms, lengths) =
    each(("/?special=9", 400, [8, 11, 15, 14]), ("/", 480, [10, 6, 12, 14]))
  tab = visit_cafe(address: address)
  tab.press("space")
  at_first = places_in_each_window(tab, width)
  set_legs(tab, lengths, step_ms: step_ms)
  expect places_in_each_window(tab, width) == at_first
  wait(3s)
  expect tab.count(css(".report > div, .report > p")) == 2
  expect places_in_each_window(tab, width) == at_first
  set_legs(tab, [8], step_ms: step_ms)
  expect places_in_each_window(tab, width) == at_first
}

test "in a window that scrolls, Space starts the night with the big button in sight" {
  tab = visit_cafe()
  tab.resize(320, 256)
  expect tab.bounding_box(css("#hold")).y > 256.0
  tab.press("space")
  button = tab.bounding_box(css("#hold"))
  expect button.y >= 0.0 and button.y + button.height <= 256.0 and tab.is_focused(css("#hold"))
}

test "in a window that scrolls, the game leaves it where the player has put it" {
  set_time_limit(120s)
  scroll = each(0.0, 100.0, 170.0, 300.0)
  tab = visit_cafe()
  tab.resize(320, 256)
  tab.press("space")
  set_legs(tab, [7, 6, 7])

  // The focus is on a button that will go with its chair.
  tab.focus("Same as front right, 7")
  tab.scroll_by(css(".legs"), 0.0, -1000.0)
  tab.scroll_by(css("canvas"), 0.0, scroll)
  at_first = places(tab)
  tab.press("4")
  wait(3s)
  expect tab.is_visible("It rocks.") and places(tab) == at_first
  set_legs(tab, [8])
  expect legs_set(tab).size == 1 and places(tab) == at_first
}
