import test_tabs { BrowserTab, css, wait }
import ./helpers/known_chairs { monday_fits }
import ./helpers/on_page {
  make_chair, make_chairs, open_cafe, set_legs, start_night, tick, totals, visit_cafe,
}

with test_tabs

// Monday's first chair has its right feet on a stair of two steps, and its sugar is at ten. Its
// legs go front right, back right, back left and front left.

fn said(tab: BrowserTab) -> List<Text> { tab.texts(css(".report h2, .report div p")) }

fn advice(tab: BrowserTab) -> List<Text> { tab.texts(css(".report > p")) }

fn weight_mark(tab: BrowserTab) -> (Text?, Text?) {
  (tab.attribute(css(".weight"), "cx"), tab.attribute(css(".weight"), "cy"))
}

test "a chair that fits stands level, and the verdict waits until it's down" {
  tab = open_cafe()
  expect totals(tab) == ["1 of 3", "0 of 3", "0", "3"]
  set_legs(tab, monday_fits[0])
  wait(500ms)
  expect tab.count(css(".report h2")) == 0
  wait(3s)
  expect said(tab) == [
    "It stands level!",
    "Its weight is over 4 feet. All four legs match.",
    "Cup 100% full, sugar caught.",
  ]
  expect tab.count(css(".planted")) == 4 and weight_mark(tab) == ("0", "-32")
  expect totals(tab) == ["2 of 3", "1 of 3", "0", "3"]

  tab.key_down("space")
  expect tab.count(css(".report h2")) == 0
}

test "a short front leg rocks on the other diagonal" {
  tab = open_cafe()
  make_chair(tab, [9, 9, 11, 10])
  expect said(tab) == [
    "It rocks.",
    "It swings on 2 feet. Legs: front left 1 short.",
    "Cup 50% full, first leg 1 over the sugar.",
  ]
  expect tab.count(css(".planted[cx='128'][cy='128'], .planted[cx='-128'][cy='-128']")) == 2
  expect tab.count(css(".planted")) == 2 and tab.count(css(".weight")) == 2
  expect totals(tab) == ["2 of 3", "0 of 3", "1", "3"]
}

test "a chair that lands level, with its weight inside three feet, rocks and costs no spare" {
  (front_left, tea) = each((6, 10), (9, 50))
  tab = open_cafe()
  make_chair(tab, [8, 8, 10, front_left])
  expect said(tab)[0] == "It rocks." and said(tab)[2] == "Cup {tea}% full, sugar caught."
  expect totals(tab) == ["2 of 3", "1 of 3", "1", "3"]
  expect tab.name_of(css("canvas"))
    .ends_with("front left 7, front right 12, back right 8, back left 7")
}

test "a short back leg leaves a chair standing crooked on three feet" {
  tab = open_cafe()
  make_chair(tab, [7, 7, 8, 9])
  expect said(tab) == [
    "It stands, but crooked.",
    "Its weight is over 3 feet. Legs: back left 1 short.",
    "Cup 60% full, first leg 1 under the sugar.",
  ]
  expect tab.attribute(css(".plan polygon"), "points") == "-128,128 128,-128 -128,-128"

  // The legs add up to 31 and the weight is a step above the seat, so a step of tilt moves it 35.
  expect weight_mark(tab) == ("-35", "-67")
}

test "a coat holds a short front leg in the air, so its chair stands level on three feet" {
  tab = visit_cafe()
  start_night(tab, "Thursday")
  make_chair(tab, [7, 8, 11, 9], step_ms: 340)
  expect said(tab) == [
    "It stands level!",
    "Its weight is over 3 feet. Legs: front right 1 short.",
    "Cup 100% full, sugar caught.",
  ]
  expect tab.count(css(".planted")) == 3 and totals(tab) == ["2 of 5", "1 of 5", "0", "3"]
}

test "long left legs tip a chair to the right, which costs a spare" {
  tab = open_cafe()
  make_chair(tab, [8, 8, 13, 13])
  expect said(tab) == [
    "It tips!",
    "Its weight fell outside its feet. Legs: front left 3 long, back left 3 long.",
    "Cup 0% full, no sugar.",
  ]
  expect weight_mark(tab) == ("138", "-32")
  expect totals(tab) == ["1 of 3", "0 of 3", "1", "2"]
}

test "a fall says whether its weight was on the edge of its feet, or beyond" {
  (lengths, footing) = each(
    ([10, 8, 12, 14], "Its weight was right on the edge of its feet."),
    ([8, 6, 12, 9], "Its weight fell outside its feet."),
  )

  tab = open_cafe()
  make_chair(tab, lengths)
  expect said(tab)[0] == "It tips!" and said(tab)[1].starts_with(footing)
  expect not tab.texts(css("footer"))[0].lower_ascii().contains("pot")
}

// The last of these catches its sugar, and then rocks.
const rocks_at_the_shelf = monday_fits[..2] + [[8, 11, 8, 11]]

test "a spare isn't told of sugar that its place has already caught" {
  set_time_limit(120s)
  tab = open_cafe()
  make_chairs(tab, rocks_at_the_shelf)
  expect said(tab)[2] == "Cup 30% full, sugar caught." and totals(tab)[1] == "3 of 3"

  // The first of these is at its aim, and the second is a step over.
  make_chair(tab, each([6, 9, 9, 6], [7, 10, 10, 7]))
  expect said(tab)[2] == "Cup 100% full." and totals(tab)[1] == "3 of 3"
  expect tab.texts(css(".awards .won")) == ["A full cup at the shelf", "Every lump of sugar"]
}

test "a spare that tips isn't told of sugar that's already caught, and nor is the next" {
  set_time_limit(120s)
  tab = open_cafe()
  make_chairs(tab, rocks_at_the_shelf)
  for _ in 0..2 {
    make_chair(tab, [5, 5, 14, 14])
    expect said(tab)[2] == "Cup 0% full."
  }

  set_legs(tab, [6])
  expect not tab.has_text(css(".report"), "sugar")
}

test "the advice follows the leg that's being made" {
  tab = open_cafe()
  expect advice(tab)[0].starts_with("The first leg decides how high the seat lands.")
  set_legs(tab, [8])
  expect advice(tab)[0].starts_with("The ring is the size of the first leg's shadow.")
}

test "with only shadows to go by, the advice names the first foot, and follows the checkbox" {
  tab = visit_cafe()
  start_night(tab, "Friday")
  set_legs(tab, [7], step_ms: 400)
  expect advice(tab)
    == ["Let go when this foot's shadow is the same size as the front right one's."]
  tick(tab)
  expect advice(tab)
    == ["Set the leg when this foot's shadow is the same size as the front right one's."]
}

test "a verdict is joined by the next chair's advice, once that chair has come" {
  set_time_limit(120s)
  tab = open_cafe()
  make_chair(tab, monday_fits[0])
  expect advice(tab) is [first] and first.starts_with("The first leg decides")
  set_legs(tab, monday_fits[1])
  wait(1s)
  expect tab.is_visible("It stands level!") and advice(tab).is_empty()
  wait(2s)
  expect tab.is_visible("It stands level!") and tab.is_visible(css(".report > p"))
  expect advice(tab) is [last] and last.starts_with("This is the last chair.")

  // No chair comes after the one that serves the tea.
  make_chair(tab, monday_fits[2])
  expect tab.is_visible("It stands level!") and advice(tab).is_empty()
}
