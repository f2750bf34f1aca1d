import ./balance { Verdict }
import ./helpers/by_rules { grow_to, lengths_to_reach, set_lengths }
import ./night { Model, Pile, Place, SpecialNumber }
import ./special
import ./week

fn two_stairs(second: Model = :stool) -> Climb {
  Climb(Night {
    id: :day(:monday),
    title: "Two stairs",
    story: "",
    help: :rings,
    step_ms: 300,
    start: Column { stair: 0 },
    places: [
      Place { column: Column { stair: 2 }, model: :stool, mark: 9, drop: 3 },
      Place {
        column: Column { stair: 4, back: Pile { height: 3 } },
        model: second,
        mark: 18,
        drop: 3,
      },
    ],
  })
}

// Drops a chair whose legs would hold its corners at these heights.
fn build(edit climb: Climb, heights: Steps) {
  set_lengths(edit climb, lengths_to_reach(climb.chair, heights))
  climb.drop_chair()
}

test "two level chairs serve the tea, for three stars" {
  var climb = two_stairs()
  expect climb.chair.ground == Steps(0, 2, 2, 0)
  build(edit climb, Steps.even(9))
  expect climb.chair.ground == Steps(10, 4, 7, 10) and climb.stars() == 0
  build(edit climb, Steps.even(18))
  expect climb.outcome == :served and climb.stars() == 3 and climb.spares == 3
}

test "a chair doesn't drop until all four legs are set" {
  var climb = two_stairs()
  for _ in 0..3 { expect climb.grow() and climb.release() }
  expect climb.grow()
  climb.drop_chair()
  expect climb.attempts.is_empty()
}

test "a crooked chair makes crooked ground, and costs a star" {
  var climb = two_stairs()
  build(edit climb, Steps(9, 9, 10, 10))
  expect climb.chair.ground == Steps(10, 4, 7, 11)
  build(edit climb, Steps.even(18))
  expect (climb.spill_count(), climb.sugar_count(), climb.stars()) == (1, 2, 2)
}

test "a level chair that's off its mark misses the sugar" {
  var climb = two_stairs()
  build(edit climb, Steps.even(10))
  build(edit climb, Steps.even(18))
  expect (climb.spill_count(), climb.sugar_count(), climb.stars()) == (0, 1, 2)
}

test "a fallen chair folds flat where it fell, and a spare tries the same place" {
  var climb = two_stairs()
  build(edit climb, Steps(14, 9, 9, 14))
  expect (climb.place, climb.spares, climb.sugar_count()) == (0, 2, 0)
  expect climb.chair.ground == Steps(0, 2, 3, 0)
}

test "a last chair that's level but too low becomes the ground for a spare" {
  var climb = two_stairs()
  build(edit climb, Steps.even(9))
  build(edit climb, Steps.even(17))
  expect climb.outcome == :climbing and climb.spares == 2
  expect climb.chair.ground == Steps.even(18)
  build(edit climb, Steps.even(24))
  expect climb.outcome == :served and climb.stars() == 3
}

test "a spare can catch the sugar that a fall missed, but gets no lump once that's caught" {
  var climb = two_stairs()
  build(edit climb, Steps(14, 9, 9, 14))
  build(edit climb, Steps.even(9))
  expect climb.sugar_count() == 1
  build(edit climb, Steps(18, 17, 18, 18))
  build(edit climb, Steps.even(25))
  expect climb.attempts.map(attempt => attempt.has_lump) == [true, true, true, false]
  expect climb.attempts.map(attempt => attempt.has_sugar()) == [false, true, true, false]
  expect (climb.spill_count(), climb.sugar_count(), climb.stars()) == (2, 2, 2)
}

test "a last chair that rocks doesn't serve the tea, even if it ends up level" {
  var climb = two_stairs()
  build(edit climb, Steps.even(9))
  build(edit climb, Steps(18, 17, 18, 18))
  expect climb.attempts[1].landing.verdict == :rocks and climb.attempts[1].landing.seat.is_level()
  expect climb.outcome == :climbing and climb.spares == 2
}

test "the fourth fall ends the night" {
  var climb = two_stairs()
  for _ in 0..4 {
    expect climb.outcome == :climbing
    build(edit climb, Steps.even(17).raised(climb.chair.first, -7))
  }

  expect climb.outcome == :out_of_chairs and climb.stars() == 0
  climb.drop_chair()
  expect not climb.grow() and climb.attempts.size == 4
}

test "the same legs get a different verdict under a different chair" {
  // The back legs are two steps short. They carry a stool's weight 2.3 steps back, a bistro chair's
  // 3.6 and a ladderback's 4.1, and the back feet are at 4.
  (model, stays_up) = each((Model.stool, true), (Model.bistro, true), (Model.ladderback, false))
  var climb = two_stairs(second: model)
  build(edit climb, Steps.even(9))
  build(edit climb, Steps(18, 18, 16, 16))
  expect climb.attempts[1].landing.verdict == if stays_up { :stands } else { :tips }
}

test "a chair tips sooner toward its load than away from it" {
  // Two steps of slope carry the weight about three steps, and the load adds one or two to that.
  (model, toward, away) = each(
    (Model.with_bag, Steps(18, 16, 16, 18), Steps(16, 18, 18, 16)),
    (Model.with_coat, Steps(16, 18, 18, 16), Steps(18, 16, 16, 18)),
  )

  for (reach, verdict) in [(toward, Verdict.tips), (away, Verdict.stands)] {
    var climb = two_stairs(second: model)
    build(edit climb, Steps.even(9))
    build(edit climb, reach)
    expect climb.attempts[1].landing.verdict == verdict
  }
}

// A leg is stretched to `length`, and then set as the same as `source`, if that's set.
data Turn { length: Int, source: Corner } where 4 <= length <= 20

test "a climb goes the same, whether its legs are repeated or stretched" (turns: List<Turn>) {
  var repeated = Climb(week.nights[each(0..7)])
  var stretched = copy repeated
  for turn in turns {
    grow_to(edit repeated, turn.length)
    if not repeated.repeat(turn.source) { _ = repeated.release() }
    repeated.drop_chair()

    grow_to(edit stretched, turn.length)
    if stretched.chair.is_set(turn.source) {
      grow_to(edit stretched, stretched.chair.legs.at(turn.source))
    }

    _ = stretched.release()
    stretched.drop_chair()
    expect repeated == stretched
  }
}

test "no leg of a special can be repeated" (number: SpecialNumber, source: Corner) {
  var climb = Climb(special.night_of(number))
  for _ in 0..4 {
    expect climb.grow() and climb.release()
    expect not climb.repeat(source)
  }
}
