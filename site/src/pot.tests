// Plays by the rules of the pot, which come out the same in every special.
import ./balance { Verdict }
import ./climb { Climb }
import ./helpers/by_rules { fit, land }
import ./helpers/known_chairs { fall, slant }
import ./night { SpecialNumber }
import ./special
import ./week

// Gives `play` a fresh climb of each of the 99999 specials, in nine runs of a test.
fn in_every_special(play: fn(Climb)) {
  batch = each(0..9)
  for number in 11111 * batch + 1..=11111 * (batch + 1) {
    play(Climb(special.night_of(SpecialNumber(number))))
  }
}

// Returns the verdict, the tea that the chair kept, and what the pot then gave.
fn landed(edit climb: Climb, misses: [Int]) -> (Verdict, Int, Int) {
  land(edit climb, misses)
  attempt = climb.attempts.last() else panic("a chair has landed")
  (attempt.landing.verdict, attempt.landing.tea(), attempt.poured)
}

test "the pot makes up for a spill, and a level chair that's off its mark costs it nothing" {
  set_time_limit(120s)
  in_every_special(fresh => {
    for (stool, landing, score) in [
      ([0, 1, 0, 0], (Verdict.rocks, 70, 30), (2, 120)),
      ([-1, 1, 1, 0], (Verdict.stands, 80, 20), (1, 130)),
      ([-1, 0, 0, 0], (Verdict.stands, 100, 0), (2, 150)),
    ] {
      var climb = copy fresh
      expect landed(edit climb, stool) == landing
      fit(edit climb, 6)
      expect (climb.stars(), climb.pot) == score
    }
  })
}

test "an empty pot with a full cup plays on, until the next spill" {
  set_time_limit(120s)
  in_every_special(fresh => {
    var climb = copy fresh
    expect landed(edit climb, fall) == (:tips, 0, 100) and (climb.pot, climb.spares) == (50, 2)
    expect landed(edit climb, [0, -1, 0, 0]) == (:rocks, 50, 50)
    expect climb.pot == 0 and climb.place == 1 and climb.outcome == :climbing

    var spilled = copy climb
    expect landed(edit spilled, slant) == (:stands, 80, 0) and spilled.outcome == :out_of_tea
    expect (spilled.place, spilled.sugar_count(), spilled.spill_count(), spilled.spares)
      == (1, 2, 3, 2)

    fit(edit climb, 6)
    expect (climb.stars(), climb.pot) == (2, 0)
  })
}

test "a fall that the pot can't make up for loses the night, and uses no spare" {
  set_time_limit(120s)
  in_every_special(fresh => {
    var climb = copy fresh
    land(edit climb, fall)
    expect landed(edit climb, fall) == (:tips, 0, 50) and climb.outcome == :out_of_tea
    expect (climb.pot, climb.cup, climb.spares, climb.stars()) == (0, 50, 2, 0)
  })
}

test "a night that's out of chairs says so, whether or not it's out of tea as well" {
  set_time_limit(120s)
  (stool, last_spare, pot, cup) = each(([0, 0, 0, 0], slant, 90, 100), ([0, 1, 0, 0], fall, 0, 80))
  in_every_special(fresh => {
    var climb = copy fresh
    land(edit climb, stool)
    fit(edit climb, 5)
    expect landed(edit climb, [-1, 0, 0, 0]) == (:stands, 100, 0) and climb.spares == 2
    for _ in 0..2 { expect landed(edit climb, slant) == (:stands, 80, 20) }
    land(edit climb, last_spare)
    expect climb.outcome == :out_of_chairs and (climb.pot, climb.cup) == (pot, cup)
  })
}

test "the week has no pot, so three falls still leave a night to win" {
  var climb = Climb(week.nights[each(0..7)])
  for _ in 0..3 { expect landed(edit climb, fall) == (:tips, 0, 0) }
  fit(edit climb, climb.night.places.size)
  expect climb.stars() == 2
}
