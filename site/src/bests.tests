// What the page keeps of the specials that have been served.
import clock { FakeClock }
import test_tabs { BrowserTab, css, wait }
import ./helpers/known_chairs { fall }
import ./helpers/on_canvas { Play }
import ./helpers/on_page { visit_cafe }
import ./night { SpecialNumber }
import ./progress { Bests, Score }

with test_tabs

fn best(tab: BrowserTab) -> Text { tab.texts(css(".note .best"))[0] }

fn best_of(number: Int) -> Text {
  tab = visit_cafe(address: "/?special={number}")
  shown = best(tab)
  tab.close()
  shown
}

test "a best has more stars, and then more left in the pot" {
  var bests = Bests {}
  kept = [(1, 150), (2, 10), (1, 150), (2, 0), (2, 20)].map(((stars, pot)) => {
    bests.record(9, Score { stars, pot })
    bests.scores.get(9).map(it => (it.stars, it.pot)) else panic("it has been served")
  })

  expect kept == [(1, 150), (2, 10), (2, 10), (2, 10), (2, 20)]
}

test "a special's best outlasts a worse climb, and a better one is saved by its last leg" {
  set_time_limit(240s)
  var play = Play.special(9)
  tab = play.tab
  stars = `{"best":{"Friday":2}}`
  tab.store(:local, "progress", stars)
  expect best_of(9) == "No best yet"
  play.land([0, 1, 0, 0])
  play.fit(6)
  expect best(tab) == "Best: 2 stars, 120 in the pot"

  play.climb_again()
  expect tab.texts(css(".tally dd"))[4] == "150"
  play.land([-1, 1, 1, 0])
  play.fit(6)
  expect tab.is_visible("1 star, 130 in the pot") and best(tab) == "Best: 2 stars, 120 in the pot"

  play.climb_again()
  play.land([-1, 0, 0, 0])
  play.fit(5)
  play.drop_missing([0, 0, 0, 0])
  tab.reload()
  expect tab.is_visible(css(".opening")) and best(tab) == "Best: 2 stars, 150 in the pot"
  expect best_of(10) == "No best yet" and tab.stored(:local, "progress") == stars
}

test "a special that's lost saves no best" {
  set_time_limit(120s)
  var play = Play.special(9)
  for _ in 0..2 { play.land(fall) }
  expect best(play.tab) == "No best yet" and play.tab.stored_keys(:local).is_empty()
}

test "a special that's finished after midnight keeps its own number" {
  set_time_limit(120s)

  // This is 23:59 on 9 January 2027.
  with Clock = FakeClock { ms: 1_799_539_140_000 } {
    var play = Play.special(9)
    tab = play.tab
    tab.click("Special 9: choose a night")
    expect tab.is_visible("Tonight's special, number 9. No best yet")
    tab.click("Close")
    play.fit(7)
    expect best(tab) == "Best: 3 stars, 150 in the pot" and best_of(9) == best(tab)
    tab.click("Copy result")
    expect tab.copied() is some(text)
      and text.starts_with("Chairs After Closing, special 9\n")
      and text.ends_with("/?special=9")
    tab.click("Special 9: choose a night")
    expect tab.is_visible("Tonight's special, number 10. No best yet")
    tab.click("Close")
    play.climb_again()
    expect tab.texts(css("header .end")) == ["Special 9"] and tab.address() == "/?special=9"
  }
}

test "the list shows tonight's best" {
  tab = visit_cafe()
  tab.store(:local, "bests", `{"scores":[[59,{"stars":3,"pot":150}],[60,{"stars":1,"pot":130}]]}`)
  tab.click("Monday: choose a night")
  expect tab.texts(css(".nights li:last-child small"))
    == ["Special 60", "Best: 1 star, 130 in the pot"]
  expect tab.count(css(".nights .won")) == 1
}

test "a best that can't be read counts as none, and leaves the week's stars alone" {
  tab = visit_cafe()
  tab.store(:local, "progress", `{"best":{"Monday":3}}`)
  tab.store(:local, "bests", `{"scores":[[9,{"stars":3,"pot":999}]]}`)
  tab.reload()
  expect tab.is_visible("Delivery Day") and best_of(9) == "No best yet"
}

// Plays a special up to its very last leg, and then hides the tab, which saves painting it.
fn nearly_served(number: SpecialNumber, stool: [Int]) -> BrowserTab {
  var play = Play.special(number)
  play.land(stool)
  play.fit(5)
  play.drop_missing([0, 0, 0])
  play.tab.hide()
  play.tab
}

test "tabs that finish together keep each other's bests, and those that they never heard of" {
  set_time_limit(240s)

  // The last leg of each of these specials is ten steps long.
  tabs = [
    nearly_served(9, [0, 0, 0, 0]),
    nearly_served(9, [0, 1, 0, 0]),
    nearly_served(1, [0, 1, 0, 0]),
  ]
  for tab in tabs { tab.show() }
  tabs[0].store(:local, "bests", `{"scores":[[5,{"stars":1,"pot":0}]]}`, is_heard: false)
  for tab in tabs { tab.key_down("space") }
  wait(2200ms)
  for tab in tabs { tab.key_up("space") }
  wait(3s)
  expect tabs.map(tab => tab.count(css(".awards .won"))) == [3, 2, 2]
  expect [1, 5, 9].map(best_of) == [
    "Best: 2 stars, 120 in the pot",
    "Best: 1 star, 0 in the pot",
    "Best: 3 stars, 150 in the pot",
  ]
}
