import ./climb { Attempt, Climb }
import ./helpers/by_rules { fit, try_near_misses_all_night }

test "every night can be won with three stars" {
  night = nights[each(0..7)]
  var climb = Climb(night)
  for place in night.places {
    // The sugar hangs where it was planned, over ground that isn't flat.
    expect climb.chair.aim == place.mark and not climb.chair.ground.is_level()
    fit(edit climb, 1)
  }

  expect climb.stars() == 3
}

test "no pile hides the one behind it, and the stairs only go up" {
  for night in nights {
    columns = night.columns()
    expect columns.all(column => column.front.height <= column.back.height + 1)
    for i in 1..columns.size { expect columns[i].stair >= columns[i - 1].stair }
  }
}

test "a leg speeds up for ten steps, until a step takes two thirds of the time" {
  times = [0, 1, 5, 9, 10, 11, 40].map(steps_grown => nights[0].step_time(steps_grown).ms())
  expect times == [480, 464, 400, 336, 320, 320, 320]
}

test "the help goes from rings to motes to shadows, and each day has its own night" {
  expect nights.map(night => night.help.name).join(" ")
    == "rings rings motes motes shadows_only shadows_only shadows_only"
  expect nights.size == 7 and Day.all.all(day => night_of(day).id == :day(day))
}

test "of the week's chairs whose later legs are up to two steps off, 1,230 fall" {
  // Another 157 have a pose that's too far, but their weight keeps them out of it.
  var falls = 0, saved = 0
  for night in nights {
    try_near_misses_all_night(night, (_, attempt) => {
      Attempt { stance, landing, .. } = attempt
      falls += Int(landing.verdict == :tips)
      saved += Int(landing.verdict == :rocks and not stance.holds(landing.swing))
    })
  }

  expect (falls, saved) == (1230, 157)
}
