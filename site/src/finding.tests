// The ways to a special: by the list, by the calendar and by an address.
import clock { FakeClock }
import test_tabs { BrowserTab, css, wait }
import time
import ./climb { Climb }
import ./helpers/on_page { choose_night, prompt, start_night, totals, visit_cafe }
import ./night { SpecialNumber }
import ./special
import ./words/guidance

with test_tabs

fn clock_at(moment: Str) -> FakeClock {
  FakeClock { ms: (time.parse(moment) else panic("it's a moment")).ms() }
}

fn header(tab: BrowserTab) -> Text { tab.texts(css("header .end"))[0] }

fn listed(tab: BrowserTab) -> Text { tab.texts(css(".nights li:nth-child(8) small"))[0] }

test "tonight's special comes after Sunday, and goes by the player's own calendar" {
  (moment, zone, number) = each(
    ("2027-01-09T23:30:00Z", "America/Los_Angeles", 9),
    ("2027-01-09T23:30:00Z", "Pacific/Auckland", 10),
    ("2027-01-10T07:30:00Z", "America/Los_Angeles", 9),
    ("2028-03-01T12:00:00Z", "UTC", 426),
    ("2026-12-30T12:00:00Z", "UTC", 1),
  )

  with Clock = clock_at(moment) {
    tab = visit_cafe(zone: zone)
    tab.click("Monday: choose a night")
    expect listed(tab) == "Special {number}"
    tab.click(css(".nights button", showing: "Tonight's special"))
    expect header(tab) == "Special {number}" and tab.address() == "/?special={number}"
    expect tab.is_visible(css(".opening")) and totals(tab)[0] == "1 of 7"
  }
}

test "midnight changes a list that's open, but not the special that's open" {
  with Clock = clock_at("2027-01-09T23:59:50Z") {
    tab = visit_cafe()
    start_night(tab, "Tonight's special")
    tab.click("Special 9: choose a night")
    expect listed(tab) == "Special 9" and tab.count(css(".nights [aria-current=true]")) == 1
    wait(12s)
    expect listed(tab) == "Special 10" and tab.count(css(".nights [aria-current=true]")) == 0
    tab.click("Close")
    tab.click("Start this night again")
    expect header(tab) == "Special 9" and tab.address() == "/?special=9"
  }
}

test "an address opens its special's opening card, and a reload gives the same room" {
  number = each(1, 99999)
  room = guidance.picture(Climb(special.night_of(SpecialNumber(number))))
  tab = visit_cafe(address: "/?special={number}")
  for _ in 0..2 {
    expect header(tab) == "Special {number}" and prompt(tab) == "Start the climb"
    expect tab.name_of(css("canvas")) == room and tab.address() == "/?special={number}"
    expect not tab.is_visible("There's no such special.")
    tab.reload()
  }
}

test "an address that names no special opens the page as usual, and says so" {
  tab = visit_cafe(address: "/?special={each("0", "100000", "-3", "9.5", "tea", "", "%ff")}")
  expect tab.is_visible("The Back Stairs") and tab.is_visible("There's no such special.")
  choose_night(tab, "Monday")
  expect not tab.is_visible("There's no such special.") and tab.address() == "/"
}

test "an address that names no special is kept until the night is started again" {
  tab = visit_cafe(address: "/?special=09")
  expect header(tab) == "Monday" and tab.has_text(css(".opening"), "There's no such special.")
  expect tab.address() == "/?special=09"
  tab.click("Start this night again")
  expect tab.count(css(".opening")) == 0 and tab.address() == "/"
  expect prompt(tab) == "Hold to stretch the front right leg"
}

test "a returning player whose address names no special gets their next night" {
  tab = visit_cafe(address: "/?special=tea")
  tab.store(:local, "progress", `{"best":{"Monday":1}}`)
  tab.reload()
  expect tab.is_visible("Delivery Day") and tab.is_visible("There's no such special.")
}

test "the address ends with a special's number until another night is chosen" {
  tab = visit_cafe(address: each("/?special=9", "/?from=a+friend&special=9&b=2#top"))
  expect header(tab) == "Special 9" and tab.address() == "/?special=9"
  choose_night(tab, "Monday")
  expect header(tab) == "Monday" and tab.address() == "/"
}
