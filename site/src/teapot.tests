// Plays special 9, and reads back what the page says and shows of its pot.
import test_tabs { BrowserTab, css, wait }
import ./helpers/known_chairs { fall, slant }
import ./helpers/on_canvas { Play, is_close }
import ./helpers/on_page { choose_night, totals, visit_cafe }

with test_tabs

// The tea that's drawn in the pot, to the nearest ten. A full one's is from 4.3 to 8.5 sixtieths of
// the way down the picture's shorter side.
fn drawn_level(tab: BrowserTab) -> Int {
  canvas = tab.bounding_box(css("canvas"))
  unit = min(canvas.width, canvas.height) / 60.0
  depths = List.filled_by(15, tens => 4.2 * (F64(tens) + 0.5) / 15.0)
  colors = depths.map(depth => tab.color_at(css("canvas"), 6.0 * unit, (8.5 - depth) * unit))
  10 * colors.count(color => is_close(color, 217, 130, 47))
}

fn Play.heading(self) -> List<Text> { @tab.texts(css(".ending h2")) }

test "a special's opening card and the rules explain the pot, and the week has none" {
  tab = visit_cafe(address: "/?special=9")
  expect tab.has_text(css(".opening"), "150 in the pot to top it up")
  expect tab.texts(css(".tally dt")) == ["Chair", "Sugar", "Spills", "Spares", "Pot"]
  expect totals(tab) == ["1 of 7", "0 of 7", "0", "3", "150"]
  tab.click("How to play")
  expect tab.has_text(css("dialog"), "the pot tops the cup up as far as it can")
  tab.press("escape")
  choose_night(tab, "Monday")
  wait(1s)
  expect totals(tab).size == 4 and drawn_level(tab) == 0
}

test "the verdict says what the pot gave, and the totals and the picture show what's left" {
  set_time_limit(120s)
  var play = Play.special(9)
  play.tab.resize(900, 1100)
  play.look()
  expect drawn_level(play.tab) == 150
  play.land([0, 1, 0, 0])
  play.look()
  expect play.says("It rocks.") and play.says("Cup 70% full, sugar caught. 30 from the pot.")
  expect totals(play.tab)[4] == "120" and drawn_level(play.tab) == 120
  play.fit(1)
  expect play.says("It stands level!") and not play.says("pot")

  // Halfway from the fall to the end of the landing, half of a cup has been poured.
  play.drop_missing(fall)
  _ = play.watch(2150)
  expect drawn_level(play.tab) == 70
}

test "a spill that an empty pot can't make up for ends the night at that chair" {
  set_time_limit(120s)
  var play = Play.special(9)
  play.land(fall)
  expect play.says("It tips!") and totals(play.tab) == ["1 of 7", "0 of 7", "1", "2", "50"]
  play.land([0, -1, 0, 0])
  expect play.says("It rocks.") and play.says("Cup 50% full")
  expect totals(play.tab) == ["2 of 7", "1 of 7", "2", "2", "0"] and play.heading().is_empty()
  play.land(slant)
  expect play.heading() == ["The pot is empty"]
  play.tab.resize(1280, 720)
  expect totals(play.tab) == ["2 of 7", "2 of 7", "3", "2", "0"]
  expect play.says("Cup 80% full") and not play.says("pot") and not play.says("first leg")
}

test "a second fall empties the pot, and uses no spare" {
  set_time_limit(120s)
  var play = Play.special(9)
  for _ in 0..2 { play.land(fall) }
  play.tab.resize(1280, 720)
  expect play.says("50 from the pot.") and play.heading() == ["The pot is empty"]
  expect totals(play.tab) == ["1 of 7", "0 of 7", "2", "2", "0"]
}

test "a special that runs out of chairs says so, even if the cup is left short as well" {
  set_time_limit(240s)
  (stool, last_spare, pot) = each(([0, 0, 0, 0], slant, "90"), ([0, 1, 0, 0], fall, "0"))
  var play = Play.special(9)
  play.land(stool)
  play.fit(5)
  play.land([-1, 0, 0, 0])
  expect play.says("It stands, but below the shelf.") and totals(play.tab)[3] == "2"
  for misses in [slant, slant, last_spare] { play.land(misses) }
  play.tab.resize(1280, 720)
  expect play.heading() == ["No chairs left"] and totals(play.tab)[4] == pot
}
