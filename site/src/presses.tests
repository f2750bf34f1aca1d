// Presses that overlap each other, or that last while the page changes under them.
import test_tabs { BoundingBox, BrowserTab, becomes_true, css, role, wait }
import ./helpers/known_chairs { monday_fits, special_9_falls }
import ./helpers/on_page {
  choose_night, drop_chairs, leg_lengths, legs_set, make_chair, make_chairs, open_cafe,
  open_tapping, prompt, set_legs, tick, totals, visit_by_touch,
}
import ./helpers/pressing { Press, lift, put_down }

with test_tabs

const special_9_fits = [
  [9, 11, 14, 14],
  [10, 11, 11, 17],
  [6, 9, 9, 7],
  [6, 9, 9, 7],
  [9, 10, 10, 17],
  [11, 16, 11, 11],
  [8, 11, 11, 10],
]

fn wait_for_the_end(tab: BrowserTab) {
  expect becomes_true(3s, () => tab.count(css(".ending")) == 1)
}

// The finger lands `share` of the way along the big button.
fn touch_through_the_landing(tab: BrowserTab, share: F64) {
  button = tab.bounding_box(css("#hold"))
  tab.finger_down(css("#hold"), button.width * share, button.height / 2.0)
  wait_for_the_end(tab)
  wait(200ms)
  tab.finger_up()
}

test "a touch that begins during the winning landing leaves the result, which a new tap copies" {
  set_time_limit(120s)
  tab = visit_by_touch(390, 660, address: "/?special=9")
  tab.press("space")
  drop_chairs(tab, special_9_fits, step_ms: 400)
  touch_through_the_landing(tab, 0.5)
  expect tab.is_visible("Tea is served") and tab.is_visible("3 stars, 150 in the pot")
  expect tab.address() == "/?special=9"
  tab.tap("Copy result")
  expect (tab.copied() else "").contains("☕☕☕☕☕☕☕\n3 stars, 150 in the pot")
}

test "a touch that begins during a losing landing leaves the card, and a new tap climbs again" {
  set_time_limit(120s)
  (width, height) = each((390, 660), (375, 553))
  tab = visit_by_touch(width, height, address: "/?special=9")
  tab.press("space")
  for share in [0.5, 0.2] {
    drop_chairs(tab, special_9_falls, step_ms: 400)
    touch_through_the_landing(tab, share)
    expect tab.is_visible("The pot is empty")
    tab.tap("Climb again")
    expect totals(tab) == ["1 of 7", "0 of 7", "0", "3", "150"] and tab.address() == "/?special=9"
    expect prompt(tab) == "Hold to stretch the back right leg"
  }
}

// Each way that the page can put something new under a press, and what then can be pressed.
table Change    | brings: Literal {
  night_ends    | ".ending button"
  card_opens    | ".opening"
  card_closes   | "#hold, canvas"
  dialog_opens  | "dialog button"
  dialog_closes | "#hold, canvas"
  leg_is_set    | ".legs button"
}

// Gets to just before the change, from a climb or its end.
fn prepare(tab: BrowserTab, change: Change) {
  match change {
    :night_ends | :card_closes => {
      tab.click("Start this night again")
      drop_chairs(tab, special_9_falls, step_ms: 400, is_tapping: true)
      if change == :card_closes { wait_for_the_end(tab) }
    }
    :card_opens | :dialog_closes => tab.click(css("header .end"))
    :dialog_opens => if tab.count(css("dialog")) > 0 { tab.press("escape") }
    :leg_is_set => {
      choose_night(tab, "Monday")
      tab.press("space")
      tab.press("space")
    }
  }

  // Otherwise the next press could be taken for half of a double click.
  wait(600ms)
}

// Only keys and time are used, since a pointer is down.
fn make(tab: BrowserTab, change: Change) {
  match change {
    :night_ends => wait_for_the_end(tab)
    :card_opens => tab.press_in(css(".nights button", showing: "Monday"), "enter")
    :card_closes => tab.press_in("Climb again", "enter")
    :dialog_opens => tab.press_in(css("header .end"), "enter")
    :dialog_closes => tab.press("escape")
    :leg_is_set => tab.press("space")
  }
}

fn screen_and_focus(tab: BrowserTab) -> (Text, List<Text>) {
  (tab.screen(), tab.texts(css("button:focus")))
}

test "a press does nothing to whatever has come under it since it began" {
  set_time_limit(120s)
  (change, is_finger) = (Change.all[each(0..Change.all.size)], each(true, false))
  tab = visit_by_touch(390, 660, address: "/?special=9")

  // A click would then start a leg, so none can go unseen.
  tick(tab)
  tab.press("space")
  prepare(tab, change)
  make(tab, change)
  for box in tab.bounding_boxes(css(change.brings)) {
    prepare(tab, change)
    top = css(if tab.count(css("dialog")) > 0 { "dialog" } else { "main" })
    origin = tab.bounding_box(top)
    (x, y) = (box.x + box.width / 2.0 - origin.x, box.y + box.height / 2.0 - origin.y)
    if is_finger {
      tab.finger_down(top, x, y)
    } else {
      tab.point_at(top, x, y)
      tab.pointer_down()
    }

    make(tab, change)
    before = screen_and_focus(tab)
    if is_finger { tab.finger_up() } else { tab.pointer_up() }
    expect screen_and_focus(tab) == before
  }
}

test "a Space that's held through the last landing doesn't skip the ending" {
  set_time_limit(120s)
  tab = open_cafe()
  drop_chairs(tab, monday_fits)
  tab.key_down("space")
  wait(3s)
  tab.key_repeat("space")
  tab.key_up("space")
  expect tab.is_visible("Tea is served")
}

test "a Space that's still down when the list of nights opens doesn't wipe out the climb" {
  tab = open_cafe()
  make_chair(tab, monday_fits[0])
  tab.key_down("space")
  wait(900ms)
  tab.click("Monday: choose a night")
  tab.key_repeat("space")
  tab.key_up("space")
  expect totals(tab) == ["2 of 3", "1 of 3", "0", "3"]

  // A fresh press still chooses a night.
  tab.press_in("Friday, Spring Cleaning, 0 stars", "space")
  expect totals(tab) == ["1 of 4", "0 of 4", "0", "3"]
}

test "a Space that went down in the game presses no button, wherever the focus goes" {
  set_time_limit(120s)
  (opener, buttons) = each<(Text?, List<Text>)>(
    (none, [2, 3, 4, 5].map(child => "header button:nth-child({child})")),
    (some("How to play"), ["dialog button", "dialog input"]),
    (
      some("Monday: choose a night"),
      [1, 2, 3, 4, 5, 6, 7, 8].map(row => ".nights li:nth-child({row}) button")
        + [".nights + button"],
    ),
  )

  tab = open_cafe()
  for button in buttons {
    tab.key_down("space")
    if opener is some(label) { tab.click(label) }
    tab.focus(css(button))
    tab.key_repeat("space")
    tab.key_up("space")
    expect tab.stored(:local, "muted") is none and prompt(tab) == "Hold a little longer"
    expect tab.stored(:local, "tapping") is none
    expect tab.is_visible(role(:dialog)) == (opener is not none)
    tab.press("escape")
  }
}

test "a leg that's tapped by the mouse and Space together leaves the next one waiting" {
  tab = open_tapping(360, 640)
  tab.hover(css("#hold"))
  is_mouse_first = each(true, false)
  if is_mouse_first { tab.pointer_down() } else { tab.key_down("space") }
  wait(1800ms)
  if is_mouse_first { tab.key_down("space") } else { tab.pointer_down() }
  tab.key_up("space")
  tab.pointer_up()
  wait(9s)
  expect legs_set(tab) == ["front right 8"] and leg_lengths(tab) == [4, 4, 4, 8]
  expect prompt(tab) == "Tap to stretch the back right leg"
}

test "the tap that sets the winning leg doesn't dismiss the warning that it couldn't be saved" {
  set_time_limit(120s)
  tab = open_tapping(360, 640)
  tab.set_storage_full(true)
  make_chairs(tab, monday_fits[..2], is_tapping: true)
  set_legs(tab, monday_fits[2][..3], is_tapping: true)
  tab.press("space")
  wait(1800ms)
  (x, y) = (290.0, 45.0)
  button = tab.bounding_box(css("#hold"))
  tab.finger_down(css("#hold"), x, y)
  wait(100ms)
  finger = BoundingBox { x: button.x + x, y: button.y + y, width: 1.0, height: 1.0 }
  expect tab.bounding_box("Dismiss").overlaps(finger)
  tab.finger_up()
  expect tab.is_visible("Your changes couldn't be saved on this device.")
  tab.tap("Dismiss")
  expect not tab.is_visible("Your changes couldn't be saved on this device.")
}

const same_again = css(".legs li:last-child button")
const sound_button = css("header [aria-label^='Turn sound']")

const inputs: List<Press> = [
  :key("space"),
  :enter(css("#hold")),
  :key("4"),
  :mouse(css("#hold")),
  :mouse(css("canvas")),
  :mouse(same_again),
  :mouse(sound_button),
  :finger(css("#hold")),
  :finger(same_again),
]

// How many legs are set, and whether one is growing.
type Turn { set_count: Int, is_growing: Bool }

fn turn_of(tab: BrowserTab) -> Turn {
  Turn { set_count: legs_set(tab).size, is_growing: prompt(tab) == "Tap to set it" }
}

fn Turn.after(self, input: Press) -> Turn {
  if input == :mouse(sound_button) { return self }
  is_repeat = input == :key("4") or input == :mouse(same_again) or input == :finger(same_again)
  if is_repeat or @is_growing { return Turn { set_count: @set_count + 1, is_growing: false } }
  Turn { ..self, is_growing: true }
}

test "any two presses act once each, in whichever order they come up" {
  set_time_limit(120s)
  (first, order) = (inputs[each(0..inputs.size)], each([0, 1], [1, 0]))
  tab = open_tapping(360, 640)
  for second in inputs {
    pair = [first, second]
    if pair is [:mouse(_), :mouse(_)] or (first is :key(_) | :enter(_) and first == second) {
      continue
    }

    tab.click("Start this night again")
    set_legs(tab, [5], is_tapping: true)
    sound = tab.name_of(sound_button)
    var turn = Turn { set_count: 1, is_growing: false }
    for index, input in pair {
      put_down(tab, input, finger: index + 1)
      turn = turn.after(input)
      wait(400ms)
    }

    expect turn_of(tab) == turn
    for index in order {
      lift(tab, pair[index], finger: index + 1)
      expect turn_of(tab) == turn
    }

    // Chromium sends no click for the mouse if a finger has tapped since it went down.
    if pair[order[0]] is :finger(_) and pair.has(:mouse(sound_button)) { continue }
    expect (tab.name_of(sound_button) != sound) == pair.has(:mouse(sound_button))
  }
}
