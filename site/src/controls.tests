import test_tabs { css, wait }
import ./helpers/known_chairs { monday_fits }
import ./helpers/on_page { leg_lengths, open_cafe, prompt, set_legs, visit_by_touch }

with test_tabs

// On Monday, a hold's steps come after 200, 680, 1144 and 1592 milliseconds.

test "holding Space stretches one leg in whole steps, and letting go sets it for good" {
  tab = open_cafe()
  expect prompt(tab) == "Hold to stretch the front right leg"
  tab.key_down("space")
  wait(600ms)
  expect leg_lengths(tab) == [4, 4, 4, 5] and prompt(tab) == "Let go to set it"
  wait(700ms)
  tab.key_up("space")
  wait(2s)
  expect leg_lengths(tab) == [4, 4, 4, 7]
  expect tab.texts(css(".legs .set")) == ["front right 7"]
  expect prompt(tab) == "Hold to stretch the back right leg"

  tab.key_down("space")
  wait(900ms)
  expect leg_lengths(tab) == [4, 4, 6, 7]
}

test "the picture and the button can both be held, and the pointer may slide off" {
  tab = open_cafe()
  tab.point_at(css(each("canvas", "#hold")), 30.0, 30.0)
  tab.pointer_down()
  wait(900ms)
  tab.point_at(css("h1"), 5.0, 5.0)
  tab.pointer_up()
  wait(2s)
  expect tab.texts(css(".legs .set")) == ["front right 6"]
}

test "Enter holds the button when it has the focus" {
  tab = open_cafe()
  tab.focus(css("#hold"))
  tab.key_down("enter")
  wait(900ms)
  tab.key_up("enter")
  expect tab.texts(css(".legs .set")) == ["front right 6"]
}

test "Space plays after a button has been clicked, and doesn't press that button" {
  tab = open_cafe()
  tab.click("Start this night again")
  set_legs(tab, [6, 7])
  expect leg_lengths(tab) == [4, 4, 7, 6]
}

test "a hold that's too short sets nothing, and says why" {
  tab = open_cafe()
  tab.click(css("canvas"))
  wait(1s)
  expect leg_lengths(tab) == [4, 4, 4, 4] and prompt(tab) == "Hold a little longer"
}

test "a key's repeats and a click don't disturb a hold" {
  tab = open_cafe()
  tab.key_down("space")
  wait(400ms)
  tab.key_repeat("space")
  tab.click(css("canvas"))
  tab.press("a")
  wait(900ms)
  expect leg_lengths(tab) == [4, 4, 4, 7] and prompt(tab) == "Let go to set it"
}

test "a second finger sets no leg, but an interrupted touch does" {
  tab = visit_by_touch()
  tab.tap(css("canvas"))
  tab.finger_down(css("canvas"), 50.0, 50.0)
  wait(400ms)
  tab.finger_down(css("canvas"), 150.0, 50.0, finger: 2)
  tab.finger_up(finger: 2)
  wait(500ms)
  expect prompt(tab) == "Let go to set it"
  tab.cancel_touch()
  wait(2s)
  expect tab.texts(css(".legs .set")) == ["front right 6"]
}

test "leaving the tab ends the hold, and the key's repeats don't start another" {
  tab = open_cafe()
  tab.key_down("space")
  wait(900ms)
  tab.hide()
  wait(2s)
  tab.show()
  tab.key_repeat("space")
  wait(2s)
  expect leg_lengths(tab) == [4, 4, 4, 6]
}

test "a hold ends when the window loses the focus, though it stays in sight" {
  tab = open_cafe()
  tab.key_down("space")
  wait(900ms)

  // The button is the page's last control, so Tab goes on to the browser's own.
  tab.press("tab")
  wait(2s)
  expect tab.texts(css(".legs .set")) == ["front right 6"]
}

test "a leg that's held too long stops growing, and waits to be let go" {
  tab = open_cafe()
  tab.key_down("space")
  wait(10s)
  expect leg_lengths(tab) == [4, 4, 4, 10] and prompt(tab) == "Let go to set it"
}

test "a hold does nothing while a chair lands, and the next chair starts afresh" {
  tab = open_cafe()
  set_legs(tab, monday_fits[0])
  expect prompt(tab) == "All four legs are set"
  tab.key_down("space")
  wait(1s)
  expect leg_lengths(tab) == [10, 10, 8, 8]
  wait(2s)
  tab.key_up("space")
  expect leg_lengths(tab) == [4, 4, 4, 4] and prompt(tab) == "Hold to stretch the front left leg"
}
