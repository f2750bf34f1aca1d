// What a special's end card offers.
import test_tabs { BrowserTab, css }
import ./climb { Climb }
import ./copier { Copier }
import ./helpers/by_rules { fit, land }
import ./helpers/known_chairs { fall, slant, special_9_falls }
import ./helpers/on_canvas { Play }
import ./helpers/on_page { make_chairs }
import ./special
import ./words/scores

with test_tabs

test "a result has a mark for each landing, and then the stars and the pot" {
  (first_chairs, fitted, marks, ending) = each<(List<[Int; 4]>, Int, Text, Text)>(
    ([[-1, 1, 1, 0]], 6, "💧☕☕☕☕☕☕", "1 star, 130 in the pot"),
    ([[-1, 0, 0, 0]], 6, "☕☕☕☕☕☕☕", "2 stars, 150 in the pot"),
    ([fall, [0, -1, 0, 0]], 6, "💥💧☕☕☕☕☕☕", "2 stars, 0 in the pot"),
    ([fall, [0, -1, 0, 0], slant], 0, "💥💧💧", "Not served"),
  )

  var climb = Climb(special.night_of(426))
  for misses in first_chairs { land(edit climb, misses) }
  fit(edit climb, fitted)
  expect scores.result_of(climb, "there").lines()
    == ["Chairs After Closing, special 426", marks, ending, "there"]
}

fn expect_result(text: Text?, marks: Str, ending: Str) {
  lines = (text else panic("there's no result")).split('\n').list()
  expect lines.size == 4 and lines[..3] == ["Chairs After Closing, special 9", marks, ending]
  expect lines[3].starts_with("http") and lines[3].ends_with("/?special=9")
}

test "seven chairs that fit leave the pot alone, and the result can be copied" {
  set_time_limit(120s)
  var play = Play.special(9)
  for _ in 0..7 {
    play.fit(1)
    expect not play.tab.has_text(css(".report"), "pot")
  }

  tab = play.tab
  tab.resize(1280, 720)
  expect tab.is_visible("Tea is served") and tab.texts(css(".tally dd"))[4] == "150"
  expect tab.texts(css(".ending button")) == ["Climb again", "Another special", "Copy result"]
  expect not tab.has_text(css(".ending"), "That's the week.") and not tab.is_visible("Copied")
  tab.click("Copy result")
  expect tab.is_visible("Copied") and tab.count(css("textarea")) == 0
  expect_result(tab.copied(), "☕☕☕☕☕☕☕", "3 stars, 150 in the pot")
}

fn lose_special() -> BrowserTab {
  var play = Play.special(9)
  for _ in 0..2 { play.land(fall) }
  play.tab
}

test "a lost special can be copied, and leads on to another" {
  set_time_limit(120s)
  tab = lose_special()
  tab.click("Copy result")
  expect_result(tab.copied(), "💥💥", "Not served")
  tab.click("Another special")
  number = tab.address().strip_prefix("/?special=") else panic("no special is open")
  expect number != "9" and tab.texts(css(".opening hgroup p")) == ["Special {number}"]
}

test "an empty pot's card offers to climb again, and the next card hasn't been copied" {
  set_time_limit(120s)
  tab = Play.special(9).tab
  for _ in 0..2 {
    make_chairs(tab, special_9_falls, step_ms: 400)
    expect tab.texts(css(".ending h2, .ending > p:not(.best)")) == [
      "The pot is empty",
      "The cat will have to go without. There wasn't enough tea left to fill the cup.",
    ]
    expect tab.is_focused("Climb again") and not tab.is_visible("Copied")
    tab.click("Copy result")
    expect tab.is_visible("Copied")
    tab.click("Climb again")
  }
}

type RefusingClipboard {}

RefusingClipboard is Copier {
  fn copy_text(self, _text: Str) -> Copier.copy_text { :refused }
}

test "if the browser refuses to copy it, the result is shown to copy by hand"
    with Copier = RefusingClipboard {} {
  set_time_limit(120s)
  tab = lose_special()
  tab.click("Copy result")
  expect not tab.is_visible("Copied") and tab.is_focused(css("textarea"))
  expect_result(tab.value(css("textarea")), "💥💥", "Not served")

  // The card is now too tall for this window, so it scrolls.
  tab.resize(992, 512)
  expect not tab.bounding_box(css(".note")).overlaps(tab.bounding_box(css("footer")))
}
