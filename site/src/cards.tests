import test_tabs { BrowserTab, css, wait }
import ./helpers/known_chairs { monday_fits, monday_misses_sugar }
import ./helpers/on_page {
  heights, leg_lengths, legs_set, make_chair, make_chairs, open_cafe, prompt, start_night, totals,
  visit_by_touch, visit_cafe, widths,
}
import ./helpers/pressing { Press, press }

with test_tabs

test "the press that dismisses the opening card stretches nothing" {
  tab = visit_cafe()
  expect tab.is_visible("The Back Stairs") and prompt(tab) == "Start the climb"
  tab.hover(css(each(".opening", "#hold")))
  tab.pointer_down()
  wait(2s)
  tab.pointer_up()
  expect not tab.is_visible("The Back Stairs") and leg_lengths(tab) == [4, 4, 4, 4]
  expect prompt(tab) == "Hold to stretch the front right leg"
}

fn shows_last_line(tab: BrowserTab, height: Int) -> Bool {
  line = tab.bounding_box(css(".opening p", text: "Press Space, or anywhere, to start."))
  line.y + line.height <= F64(height)
}

fn expect_a_fresh_night(tab: BrowserTab) {
  wait(1s)
  expect tab.count(css(".opening")) == 0
  expect leg_lengths(tab) == [4, 4, 4, 4] and legs_set(tab).is_empty()
}

test "a swipe scrolls an opening card that's cut off, and a tap then starts the night" {
  tab = visit_by_touch(568, 260, address: "/?special=9")
  expect not shows_last_line(tab, 260)
  tab.finger_down(css(".opening"), 150.0, 180.0)
  tab.finger_move(css("header"), 300.0, 20.0)
  tab.finger_up()
  expect prompt(tab) == "Start the climb" and shows_last_line(tab, 260)
  tab.tap(css(".opening p", text: "Press Space, or anywhere, to start."))
  expect_a_fresh_night(tab)
}

// Swipes from the lowest part of the card that shows to the top of the window.
fn swipe_up(tab: BrowserTab, height: Int) {
  [page, card] = tab.bounding_boxes(css("main, .opening")) else never
  x = card.x + 150.0
  tab.finger_down(css("main"), x, min(card.y + card.height, F64(height)) - 10.0 - page.y)
  tab.finger_move(css("main"), x, 10.0 - page.y)
  tab.finger_up()
}

test "in a window of any shape, swipes reach the end of the opening card and start nothing" {
  set_time_limit(120s)
  width = widths[each(0..widths.size)]
  tab = visit_by_touch(width, 800, address: "/?special=9")
  for height in heights {
    tab.resize(width, height)
    tab.reload()
    for _ in 0..2 {
      if not shows_last_line(tab, height) { swipe_up(tab, height) }
      expect prompt(tab) == "Start the climb"
    }

    expect shows_last_line(tab, height)
  }
}

test "each kind of tap on an opening card starts the night, whether or not the card fits" {
  set_time_limit(120s)
  (width, height) = each((568, 260), (390, 660))
  tab = visit_by_touch(width, height, address: "/?special=9")
  title = css(".opening h2")
  presses: List<Press> = [
    :mouse(title),
    :finger(title),
    :slow_finger(css(".opening"), 2s),
    :second_finger(title),
    :bare_click(title),
  ]

  for how in presses {
    tab.reload()
    press(tab, how)
    expect_a_fresh_night(tab)
  }
}

test "a perfect Monday wins three stars, and Space goes on to Tuesday" {
  set_time_limit(120s)
  tab = open_cafe()
  make_chairs(tab, monday_fits)
  expect tab.is_visible("Tea is served") and tab.count(css(".awards .won")) == 3
  expect totals(tab) == ["3 of 3", "3 of 3", "0", "3"]
  tab.press("space")
  expect tab.is_visible("Delivery Day") and totals(tab) == ["1 of 4", "0 of 4", "0", "3"]
}

test "a win that missed some sugar tells a screen reader so, and offers the next night first" {
  set_time_limit(120s)
  tab = open_cafe()
  make_chairs(tab, monday_misses_sugar)
  expect tab.texts(css(".ending h2")) == ["Tea is served"]
  expect tab.texts(css(".awards .sr-only")) == [", missed"]
  expect tab.texts(css(".awards li:has(.sr-only)"))[0].starts_with("Every lump of sugar")
  expect tab.texts(css(".ending button")) == ["On to Tuesday", "Climb again"]
  expect tab.is_focused("On to Tuesday")
  expect tab.name_of(css("canvas")) == "The chairs, stacked up the café's stairs"
}

test "a last chair that's below the shelf takes a spare on top of it, which can still win" {
  set_time_limit(120s)
  tab = open_cafe()
  make_chairs(tab, monday_misses_sugar[..2])
  make_chair(tab, [7, 10, 7, 7])
  expect tab.is_visible("It stands, but below the shelf.") and not tab.is_visible("Tea is served")
  expect totals(tab) == ["3 of 3", "1 of 3", "0", "2"]
  make_chair(tab, [5, 5, 5, 5])
  expect tab.texts(css(".awards .won")) == ["A full cup at the shelf", "Not a drop spilled"]
}

// Two legs of each chair are far too long, wherever the one before it fell.
const four_falls = [[5, 5, 14, 14], [5, 15, 15, 10], [5, 15, 15, 10], [5, 15, 15, 10]]

test "four falls end the night, and it can be climbed again" {
  set_time_limit(120s)
  tab = open_cafe()
  make_chairs(tab, four_falls)
  expect tab.is_visible("No chairs left") and not tab.is_visible("On to Tuesday")
  expect prompt(tab) == "The night is over"
  tab.click("Climb again")
  expect totals(tab) == ["1 of 3", "0 of 3", "0", "3"]
  expect prompt(tab) == "Hold to stretch the front right leg"
}

test "a night that's out of chairs has no awards, and Space starts it again at its first leg" {
  set_time_limit(120s)
  tab = open_cafe()
  make_chairs(tab, four_falls)
  expect tab.texts(css(".ending h2, .ending > p")) == [
    "No chairs left",
    "The cat will have to go without. The last chair has to stand level, as high as the shelf.",
  ]
  expect tab.count(css(".awards")) == 0 and tab.texts(css(".ending button")) == ["Climb again"]
  tab.press("space")
  expect_a_fresh_night(tab)
  expect tab.count(css(".ending")) == 0 and tab.texts(css("header .end")) == ["Monday"]
}

test "Sunday ends the week, and one crooked chair costs just the star for spilling" {
  set_time_limit(240s)
  tab = visit_cafe()
  start_night(tab, "Sunday")
  for lengths in [
    [6, 9, 11, 9],
    [7, 9, 9, 12],
    [8, 14, 9, 8],
    [8, 11, 11, 10],
    [8, 17, 9, 8],
    [9, 14, 11, 10],  // Both of this one's back legs are a step too long.
    [9, 9, 10, 15],
  ] {
    make_chair(tab, lengths, step_ms: 270)
  }

  expect totals(tab) == ["7 of 7", "7 of 7", "1", "3"]
  expect tab.texts(css(".awards .won")) == ["A full cup at the shelf", "Every lump of sugar"]
  expect tab.has_text(css(".ending"), "That's the week.")
  expect tab.texts(css(".ending button")) == ["Tonight's special", "Climb again"]

  // A test's clock starts on 1 March 2027.
  tab.press("space")
  expect tab.texts(css(".opening hgroup p")) == ["Special 60"] and tab.address() == "/?special=60"
}
