// Everything fits in a window of any shape, and the big button and the row of legs keep their
// places whatever is said beside them.
import test_tabs { BoundingBox, BrowserTab, css, wait }
import ./helpers/on_canvas { Play }
import ./helpers/on_page {
  choose_night, heights, legs_set, make_chair, open_cafe, set_legs, start_night, tick, visit_cafe,
  widths,
}

with test_tabs

fn is_on_screen(tab: BrowserTab, selector: Str, width: Int, height: Int) -> Bool {
  box = tab.bounding_box(css(selector))
  box.x >= 0.0
    and box.y >= 0.0
    and box.x + box.width <= F64(width)
    and box.y + box.height <= F64(height)
}

test "the picture and the controls fit on a phone, either way up" {
  (width, height) = each((360, 640), (844, 390))
  tab = open_cafe()
  tab.resize(width, height)
  start_night(tab, "Wednesday")
  expect not tab.overflows_horizontally(css("html"))
  for part in ["canvas", "#hold", ".legs", ".tally", "header"] {
    expect is_on_screen(tab, part, width, height)
  }

  expect tab.bounding_box(css("canvas")).height > 320.0
}

test "a short upright window still shows the picture" {
  tab = open_cafe()
  tab.resize(360, 500)
  expect tab.bounding_box(css("canvas")).width == 360.0
}

test "a window of any shape has room for the picture, and cuts nothing off at its sides" {
  set_time_limit(120s)
  tab = visit_cafe()
  choose_night(tab, "Wednesday")
  for part in [".opening", ".controls"] {
    for width in widths {
      for height in heights {
        tab.resize(width, height)
        (picture, box) = (tab.bounding_box(css("canvas")), tab.bounding_box(css(part)))
        expect picture.width >= 200.0 and picture.height >= 130.0
        expect box.x >= 0.0 and box.x + box.width <= F64(width)
        expect not tab.overflows_horizontally(css("html"))
      }
    }

    tab.press("space")
  }
}

// This chair stands crooked and misses with every leg, which takes the most words to say.
const wordiest_chair = [7, 6, 7, 8]

test "on a narrow phone, a long verdict stays clear of the button" {
  tab = open_cafe()
  tab.resize(320, 568)
  make_chair(tab, wordiest_chair)
  expect tab.is_visible("It stands, but crooked.")
  expect not tab.bounding_box(css(".report div")).overlaps(tab.bounding_box(css("#hold")))
}

fn bottom(box: BoundingBox) -> F64 { box.y + box.height }

// Words that don't fit in the report can be scrolled to, and it cuts off the rest.
fn expect_readable_report(tab: BrowserTab, may_scroll: Bool) {
  [report, verdict, advice] =
    tab.bounding_boxes(css(".report, .report > div, .report > p")) else never
  footer = tab.bounding_box(css("footer"))
  expect report.y >= footer.y and bottom(report) <= bottom(footer)
  expect verdict.y >= report.y and advice.y >= bottom(verdict)
  for box in tab.bounding_boxes(css("canvas, .tally, .controls")) {
    expect not report.overlaps(box)
  }

  if bottom(advice) <= bottom(report) { return }

  expect may_scroll and report.height >= 60.0
  tab.scroll_by(css(".report"), 0.0, 1000.0)
  expect bottom(tab.bounding_box(css(".report > p"))) <= bottom(report)
  tab.scroll_by(css(".report"), 0.0, -1000.0)
}

test "in a window of any shape, the verdict and the advice can be read and cover nothing" {
  set_time_limit(240s)
  (address, step_ms, lengths) =
    each(("/", 480, wordiest_chair), ("/?special=9", 400, [8, 11, 15, 14]))
  tab = visit_cafe(address: address)
  tab.press("space")
  make_chair(tab, lengths, step_ms: step_ms)
  for width in widths {
    for height in heights {
      tab.resize(width, height)
      expect_readable_report(tab, may_scroll: width >= 560 and height <= 320)
    }
  }
}

test "a verdict starts at its heading, wherever the words before it were scrolled to" {
  tab = visit_cafe(address: "/?special=9")
  tab.resize(568, 256)
  tab.press("space")
  for lengths in [[8, 11, 15, 14], [8, 8, 8, 8]] {
    make_chair(tab, lengths, step_ms: 400)
    expect tab.bounding_box(css(".report h2")).y >= tab.bounding_box(css(".report")).y
    tab.scroll_by(css(".report"), 0.0, 1000.0)
  }
}

test "a special's five totals, and its longest name, fit in a window of any shape" {
  set_time_limit(120s)
  var play = Play.special(99999)
  play.land([-1, -1, 0, -1])
  tab = play.tab
  for width in widths {
    for height in heights {
      tab.resize(width, height)
      expect not tab.overflows_horizontally(css("html"))
      expect tab.bounding_box(css("canvas")).height >= 130.0
      for total in tab.bounding_boxes(css(".tally div")) {
        expect total.x >= 0.0 and total.x + total.width <= F64(width)
        for part in ["canvas", ".report", ".controls"] {
          expect not total.overlaps(tab.bounding_box(css(part)))
        }
      }
    }
  }
}

// The card may have to be scrolled, or the page may, but nothing cuts it off.
fn expect_a_whole_card(tab: BrowserTab) {
  // This saves painting the whole room at every size.
  tab.hide()
  for width in widths {
    for height in heights {
      tab.resize(width, height)
      [picture, card, stage] =
        ["canvas", ".note", ".stage"].map(part => tab.bounding_box(css(part))) else never
      expect picture.width >= 200.0 and picture.height >= 130.0
      expect card.y >= stage.y and card.y + card.height <= stage.y + stage.height + 0.5
      expect not tab.overflows_horizontally(css("html"))
      expect not tab.overflows_horizontally(css(".note"))
    }
  }
}

test "a special's cards leave room for the picture, in a window of any shape" {
  set_time_limit(240s)
  expect_a_whole_card(visit_cafe(address: "/?special=99999"))
  var play = Play.special(99999)
  play.fit(7)
  play.tab.click("Copy result")
  expect_a_whole_card(play.tab)
}

test "the picture keeps its size when a verdict and its advice give way to the next leg" {
  (width, height) = each((360, 640), (1280, 720))
  tab = open_cafe()
  tab.resize(width, height)
  make_chair(tab, wordiest_chair)
  picture = tab.bounding_box(css("canvas"))
  tab.key_down("space")
  expect tab.bounding_box(css("canvas")) == picture
}

fn places(tab: BrowserTab) -> List<BoundingBox> { tab.bounding_boxes(css("#hold, .legs li")) }

test "a second click in the same spot sets the leg, though the first cleared a long verdict" {
  tab = visit_cafe()
  tab.resize(1000, 700)
  tick(tab)
  tab.press("space")
  set_legs(tab, wordiest_chair, is_tapping: true)
  wait(3s)
  tab.point_at(css("#hold"), 190.0, 15.0)
  for _ in 0..2 {
    tab.pointer_down()
    tab.pointer_up()
    wait(1800ms)
  }

  expect legs_set(tab) == ["front left 8"]
}

test "the controls stay put through a special's crooked first chair" {
  set_time_limit(120s)
  (width, height) = each((568, 260), (740, 280), (1024, 768))
  tab = visit_cafe(address: "/?special=9")
  tab.resize(width, height)
  tab.press("space")
  at_first = places(tab)
  set_legs(tab, [8, 11, 15, 14], step_ms: 400)
  expect places(tab) == at_first
  wait(3s)
  expect tab.count(css(".report > div, .report > p")) == 2 and places(tab) == at_first
  set_legs(tab, [8], step_ms: 400)
  expect legs_set(tab).size == 1 and places(tab) == at_first
}

// They're measured from the top of the page, since resizing a window may scroll it.
fn places_in_each_window(tab: BrowserTab, width: Int) -> List<List<BoundingBox>> {
  heights.map(height => {
    tab.resize(width, height)
    boxes = tab.bounding_boxes(css("main, #hold, .legs li"))
    boxes.map(box => BoundingBox { ..box, y: box.y - boxes[0].y })
  })
}

test "in a window of any shape, no leg, verdict, advice or total moves the controls" {
  set_time_limit(120s)

  // A test's window has no scroll bar, and one would leave 305 of the narrowest.
  width = ([305] + widths.list())[each(0..=widths.size)]

  // A special has a fifth total and the longest verdicts, and the week has buttons in the row.
  (address, step_ms, lengths) =
    each(("/?special=9", 400, [8, 11, 15, 14]), ("/", 480, [10, 6, 12, 14]))
  tab = visit_cafe(address: address)
  tab.press("space")
  at_first = places_in_each_window(tab, width)
  set_legs(tab, lengths, step_ms: step_ms)
  expect places_in_each_window(tab, width) == at_first
  wait(3s)
  expect tab.count(css(".report > div, .report > p")) == 2
  expect places_in_each_window(tab, width) == at_first
  set_legs(tab, [8], step_ms: step_ms)
  expect places_in_each_window(tab, width) == at_first
}

test "in a window that scrolls, Space starts the night with the big button in sight" {
  tab = visit_cafe()
  tab.resize(320, 256)
  expect tab.bounding_box(css("#hold")).y > 256.0
  tab.press("space")
  button = tab.bounding_box(css("#hold"))
  expect button.y >= 0.0 and bottom(button) <= 256.0 and tab.is_focused(css("#hold"))
}

test "in a window that scrolls, the game leaves it where the player has put it" {
  set_time_limit(120s)
  scroll = each(0.0, 100.0, 170.0, 300.0)
  tab = visit_cafe()
  tab.resize(320, 256)
  tab.press("space")
  set_legs(tab, [7, 6, 7])

  // The focus is on a button that will go with its chair.
  tab.focus("Same as front right, 7")
  tab.scroll_by(css(".legs"), 0.0, -1000.0)
  tab.scroll_by(css("canvas"), 0.0, scroll)
  at_first = places(tab)
  tab.press("4")
  wait(3s)
  expect tab.is_visible("It rocks.") and places(tab) == at_first
  set_legs(tab, [8])
  expect legs_set(tab).size == 1 and places(tab) == at_first
}
