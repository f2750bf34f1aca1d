// What the page keeps of the week between visits, even when it's shared with other tabs.
import test_tabs { BrowserTab, css, wait }
import ./helpers/known_chairs { monday_fits, monday_misses_sugar }
import ./helpers/on_page { drop_chairs, make_chairs, open_cafe, set_legs, start_night, visit_cafe }

with test_tabs

test "stars outlast a reload and a worse climb, and the next visit starts on Tuesday" {
  set_time_limit(120s)
  tab = open_cafe()
  make_chairs(tab, monday_fits)
  tab.click("Climb again")
  make_chairs(tab, monday_misses_sugar)
  expect tab.count(css(".awards .won")) == 2

  tab.reload()
  expect tab.is_visible("Delivery Day")
  tab.click("Tuesday: choose a night")
  expect tab.is_visible("Monday, The Back Stairs, 3 stars") and tab.count(css(".nights .won")) == 3
}

test "saved progress that can't be read is treated as none" {
  tab = visit_cafe()
  tab.store(:local, "progress", `{"best":{"Monday":9}}`)
  tab.reload()
  expect tab.is_visible("The Back Stairs")
}

fn stars_of_the_week(tab: BrowserTab) -> List<Int> {
  tab.click(css("header .end"))
  [1, 2, 3, 4, 5, 6, 7].map(row => tab.count(css(".nights li:nth-child({row}) .won")))
}

// Plays a night up to its very last leg, and then hides the tab, which saves painting it.
fn nearly_won(day: Str, step_ms: Int, chairs: [[Int; 4]]) -> BrowserTab {
  tab = visit_cafe()
  tab.resize(360, 640)
  tab.set_frame_rate(1)
  start_night(tab, day)
  last = chairs.size - 1
  make_chairs(tab, chairs[..last], step_ms: step_ms)
  set_legs(tab, chairs[last][..3], step_ms: step_ms)
  tab.hide()
  tab
}

test "tabs that finish together keep each other's stars, each under its own day" {
  set_time_limit(120s)

  // Tuesday's first chair is a step over its sugar, and so is the worse Monday's.
  tuesday =
    nearly_won("Tuesday", 380, [[8, 10, 13, 9], [7, 13, 8, 7], [8, 10, 10, 12], [8, 13, 10, 8]])
  monday = nearly_won("Monday", 480, monday_fits)
  worse_monday = nearly_won("Monday", 480, monday_misses_sugar)
  tabs = [tuesday, monday, worse_monday]
  for tab in tabs { tab.show() }

  // Each last leg is held for four steps, and all three chairs drop at once.
  for tab in [monday, worse_monday] { tab.key_down("space") }
  wait(300ms)
  tuesday.key_down("space")
  wait(1400ms)
  for tab in tabs { tab.key_up("space") }
  wait(3s)
  expect tabs.map(tab => tab.count(css(".awards .won"))) == [2, 3, 2]
  for tab in tabs { expect stars_of_the_week(tab) == [3, 2, 0, 0, 0, 0, 0] }
}

test "a win doesn't wipe out stars that the tab never heard of" {
  set_time_limit(120s)
  tab = open_cafe()
  tab.store(:local, "progress", `{"best":{"Friday":2}}`, is_heard: false)
  make_chairs(tab, monday_fits)
  tab.reload()
  expect stars_of_the_week(tab) == [3, 0, 0, 0, 2, 0, 0]
}

test "a visit starts at the first night that isn't won, or on Monday if they all are" {
  most_days = `"Monday":1,"Tuesday":3,"Thursday":2,"Friday":1,"Saturday":1,"Sunday":3`
  (more, title) = each(("", "Book Club"), (`,"Wednesday":1`, "The Back Stairs"))
  tab = visit_cafe()
  tab.store(:local, "progress", "\{\"best\":\{{most_days}{more}}}")
  tab.reload()
  expect tab.is_visible(title)
}

test "starting again as soon as the last chair stands level keeps the night's stars" {
  set_time_limit(120s)
  tab = open_cafe()
  drop_chairs(tab, monday_fits)
  wait(1500ms)
  expect tab.is_visible("It stands level!")
  tab.click("Start this night again")
  expect stars_of_the_week(tab) == [3, 0, 0, 0, 0, 0, 0]
}

type Exit = start_again | choose_another | reload | close

test "a night's stars are settled by its last leg, however soon the player leaves" {
  set_time_limit(240s)

  // The shorter of these holds leaves the last leg two steps short, which wins nothing.
  (hold, stay, stars) = each((1700ms, 0ms, 3), (1700ms, 1800ms, 3), (800ms, 0ms, 0))
  var tab = nearly_won("Monday", 480, monday_fits)
  tab.show()
  tab.key_down("space")
  wait(hold)
  tab.key_up("space")
  wait(stay)
  match each(Exit.start_again, Exit.choose_another, Exit.reload, Exit.close) {
    :start_again => tab.click("Start this night again")
    :choose_another => start_night(tab, "Friday")
    :reload => tab.reload()
    :close => {
      tab.close()
      tab = visit_cafe()
    }
  }

  wait(3s)
  expect stars_of_the_week(tab) == [stars, 0, 0, 0, 0, 0, 0]
}
