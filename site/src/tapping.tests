// Plays with "Tap to start, tap to set" ticked.
import test_tabs { BrowserTab, css, wait }
import ./helpers/on_page {
  checkbox, choose_night, leg_lengths, legs_set, open_cafe, open_tapping, prompt, start_night, tick,
  totals, visit_cafe, visit_tapping,
}
import ./helpers/pressing { Press, press }

with test_tabs

// On Monday, a hold's steps come after 200, 680, 1144, 1592 and 2024 milliseconds.

const taps: List<Press> = [
  :key("space"),
  :enter(css("#hold")),
  :mouse(css("#hold")),
  :mouse(css("canvas")),
  :finger(css("#hold")),
  :finger(css("canvas")),
  :bare_click(css("#hold")),
  :bare_click(css("canvas")),
]

test "the checkbox for tapping is off at first, outlasts a reload, and can be unticked" {
  tab = visit_cafe()
  for is_on in [false, true, false] {
    tab.reload()
    tab.click("How to play")
    expect tab.is_checked(checkbox) == is_on
    tab.click(checkbox)
  }
}

test "one tap starts a leg, and the next sets it" {
  tab = visit_tapping()
  tab.reload()
  tab.click("Start the climb")
  expect prompt(tab) == "Tap to stretch the front right leg"
  tab.press("space")
  expect prompt(tab) == "Tap to set it"
  wait(1800ms)
  tab.click(css("canvas"))
  wait(2s)
  expect legs_set(tab) == ["front right 8"] and leg_lengths(tab) == [4, 4, 4, 8]

  tab.click(css("#hold"))
  wait(1800ms)
  tab.click(css("#hold"))
  expect legs_set(tab) == ["back right 8", "front right 8"]

  // These two come before the first step.
  tab.fire_event(css("#hold"), "click")
  expect prompt(tab) == "Tap to set it"
  wait(100ms)
  tab.fire_event(css("#hold"), "click")
  wait(2s)
  expect legs_set(tab) == ["back right 8", "front right 8"] and leg_lengths(tab) == [4, 4, 8, 8]
  expect prompt(tab) == "Tap to stretch the back left leg"
  expect tab.has_text(css(".report"), "That was too quick")
}

test "any kind of tap starts a leg, and any kind sets it" {
  set_time_limit(120s)
  first = taps[each(0..taps.size)]
  tab = open_tapping(360, 640)
  for second in taps {
    tab.click("Start this night again")
    press(tab, first)
    wait(900ms)
    press(tab, second)
    expect legs_set(tab) == ["front right 6"]
    expect prompt(tab) == "Tap to stretch the back right leg"
  }
}

fn expect_just_started(tab: BrowserTab) {
  wait(400ms)
  expect prompt(tab) == "Tap to stretch the front right leg"
  tab.fire_event(css("canvas"), "click")
  expect prompt(tab) == "Tap to set it"
  choose_night(tab, "Monday")
}

test "the tap that dismisses the opening card starts no leg, and the next one does" {
  set_time_limit(120s)
  tab = visit_tapping()
  card = css(".opening")
  for how in taps + [:mouse(card), :finger(card), :bare_click(card)] {
    press(tab, how)
    expect_just_started(tab)
  }
}

test "a phone's opening tap starts no leg, though the picture or the button moves in under it" {
  set_time_limit(120s)
  (width, height, part) = each((360, 640, ".opening"), (360, 640, "#hold"), (844, 390, ".opening"))
  tab = visit_tapping(width, height)
  for share in [0.1, 0.8] {
    y = share * tab.bounding_box(css(part)).height
    tab.point_at(css(part), 150.0, y)
    tab.pointer_down()
    wait(100ms)
    tab.pointer_up()
    expect_just_started(tab)
    tab.finger_down(css(part), 150.0, y)
    wait(100ms)
    tab.finger_up()
    expect_just_started(tab)
  }
}

test "a slow press counts once, however it ends" {
  tab = open_tapping()
  part = css(each("#hold", "canvas"))
  for expected in ["Tap to set it", "Tap to stretch the back right leg"] {
    tab.point_at(part, 30.0, 30.0)
    tab.pointer_down()
    wait(900ms)
    tab.pointer_up()
    wait(900ms)
    expect prompt(tab) == expected
  }

  expect legs_set(tab) == ["front right 8"]

  // A finger that slides off sends no click, and the next click isn't taken for its own.
  tab.finger_down(part, 30.0, 30.0)
  tab.finger_move(css("h1"), 5.0, 5.0)
  tab.finger_up()
  wait(900ms)
  expect prompt(tab) == "Tap to set it"
  tab.fire_event(part, "click")
  expect legs_set(tab) == ["back right 6", "front right 8"]
}

test "a held key's repeats neither set a leg nor start one" {
  key = each("space", "enter")
  tab = open_tapping()
  for expected in ["Tap to set it", "Tap to stretch the back right leg"] {
    tab.key_down(key)
    for _ in 0..3 {
      wait(300ms)
      tab.key_repeat(key)
      expect prompt(tab) == expected
    }

    tab.key_up(key)
    expect prompt(tab) == expected
  }

  expect legs_set(tab) == ["front right 6"]
}

type Interruption = nights | rules | hide | blur | canceled_touch | unticked_elsewhere

test "whatever interrupts a hold sets a tapped leg" {
  set_time_limit(120s)
  by = Interruption.all[each(0..Interruption.all.size)]
  tab = open_tapping()
  if by == :canceled_touch {
    tab.finger_down(css("canvas"), 50.0, 50.0)
  } else {
    tab.press("space")
  }

  wait(1800ms)
  match by {
    :nights => tab.click("Monday: choose a night")
    :rules => tab.click("How to play")
    :hide => tab.hide()
    :blur => tab.press("tab")
    :canceled_touch => tab.cancel_touch()
    :unticked_elsewhere => tab.store(:local, "tapping", "false")
  }

  wait(2s)
  if by == :nights or by == :rules { tab.press("escape") }
  expect legs_set(tab) == ["front right 8"] and leg_lengths(tab) == [4, 4, 4, 8]
}

test "with tapping turned off again, a tap sets nothing, and nor does a click with no press" {
  tab = open_tapping()
  tick(tab)
  tab.fire_event(css("#hold"), "click")
  wait(1s)
  expect prompt(tab) == "Hold to stretch the front right leg"
  tab.press("space")
  wait(1s)
  expect leg_lengths(tab) == [4, 4, 4, 4] and prompt(tab) == "Hold a little longer"
}

fn speaks_of_holding(tab: BrowserTab) -> Bool {
  words = tab.screen().lower_ascii()
  ["hold", "held", "let go", "letting go", "release"].any(word => words.contains(word))
}

test "the page tells a player to hold or let go just when the checkbox is off" {
  set_time_limit(120s)

  // These nights have rings, motes and only shadows, and each has its own advice.
  (day, is_tapping) = (each("Monday", "Wednesday", "Friday"), each(true, false))
  tab = if is_tapping { visit_tapping() } else { visit_cafe() }
  choose_night(tab, day)
  expect tab.has_text(css(".opening"), if is_tapping { "tap again" } else { "let go" })
  expect speaks_of_holding(tab) != is_tapping
  tab.press("space")

  // The first hold is too short, and the second sets the first leg.
  for time in [100ms, 900ms] {
    expect speaks_of_holding(tab) != is_tapping
    tab.key_down("space")
    wait(time)
    expect speaks_of_holding(tab) != is_tapping
    tab.key_up("space")
    if is_tapping { tab.press("space") }
  }

  expect tab.has_text(css(".report"), if is_tapping { "Set the leg when" } else { "Let go when" })
  expect speaks_of_holding(tab) != is_tapping
  tab.click("How to play")
  expect tab.is_visible(if is_tapping { "Tap, and tap again" } else { "Hold, and let go" })
  expect speaks_of_holding(tab) != is_tapping
}

test "a click with no press starts a night, even for a player who holds" {
  tab = visit_cafe()
  tab.fire_event(css("#hold"), "click")
  expect prompt(tab) == "Hold to stretch the front right leg"
}

test "a tap does nothing while a chair lands" {
  tab = open_tapping()
  for time in [1800ms, 1800ms, 2600ms, 2600ms] {
    tab.press("space")
    wait(time)
    tab.press("space")
  }

  tab.press("space")
  wait(4s)
  expect totals(tab) == ["2 of 3", "1 of 3", "0", "3"] and leg_lengths(tab) == [4, 4, 4, 4]
  expect prompt(tab) == "Tap to stretch the front left leg"
}

test "Same again sets a tapped leg, and the next tap starts the next leg" {
  tab = open_tapping()
  tab.press("space")
  wait(1800ms)
  tab.press("space")
  tab.press("space")
  wait(900ms)
  expect leg_lengths(tab) == [4, 4, 6, 8]
  tab.press("4")
  wait(1s)
  expect leg_lengths(tab) == [4, 4, 8, 8] and prompt(tab) == "Tap to stretch the back left leg"
  tab.press("space")
  wait(900ms)
  expect leg_lengths(tab) == [6, 4, 8, 8] and prompt(tab) == "Tap to set it"
}

// What the page shows after each hold, once any landing is over.
fn play_times(tab: BrowserTab, times: [Int], start: fn(), stop: fn()) -> List<List<Text>> {
  tab.resize(360, 640)
  var seen = List<List<Text>>()
  for time in times {
    start()
    wait(Duration.from_ms(time))
    stop()
    if prompt(tab) == "All four legs are set" { wait(3s) }
    seen.push(legs_set(tab) + tab.texts(css(".legs b, .report div, .tally dd, .awards .won")))
  }

  tab.close()
  seen
}

test "tapping and holding for the same times give the same legs and scores" {
  set_time_limit(120s)

  // The first list has each side of five steps, and the second wins Monday with three stars.
  times = each<List<Int>>(
    [0, 199, 201, 679, 681, 1143, 1145, 1591, 1593, 2023, 2025, 9000, 9000, 300],
    [1800, 1800, 2600, 2600, 1800, 3700, 2200, 1800, 1800, 3000, 1800, 1800],
  )

  holder = open_cafe()
  held = play_times(holder, times, () => holder.key_down("space"), () => holder.key_up("space"))

  // A win would have the next visit start on Tuesday.
  tapper = visit_tapping()
  start_night(tapper, "Monday")
  tapped = play_times(
    tapper,
    times,
    () => press(tapper, :key("space")),
    () => press(tapper, :mouse(css("#hold"))),
  )
  expect tapped == held
  if times[0] == 1800 {
    expect tapped.last()
      is some(["A full cup at the shelf", "Not a drop spilled", "Every lump of sugar"])
  }
}
