// What the tests use to play a night by its rules alone, with no page.
//
// Lengths and misses are always in the order of the legs' turns. A miss is how many steps a leg is
// too long: the first for the aim, and the others for matching the first.
import ../chair { Chair, stub }
import ../climb { Attempt, Climb }
import ../corners { Steps }
import ../figure { Figure }
import ../motion
import ../night { Day, Night }
import ../week

// These are for generated tests.
pub type Miss = Int where -9 <= it <= 9
pub type PlacesShort = Int where 0 <= it < 7

// Stretches the leg whose turn it is, until it's this long or at its limit.
pub fn grow_to(edit climb: Climb, length: Int) {
  corner = climb.chair.current() else return
  while climb.chair.legs.at(corner) < length and climb.grow() {}
}

// Sets that leg as near to this length as it will go, and returns the length that it got.
pub fn set_leg(edit climb: Climb, length: Int) -> Int {
  corner = climb.chair.current() else panic("a chair has four legs")
  grow_to(edit climb, max(length, stub + 1))
  expect climb.release()
  climb.chair.legs.at(corner)
}

pub fn set_lengths(edit climb: Climb, lengths: [Int]) {
  for length in lengths { expect set_leg(edit climb, length) == length }
}

// The lengths that would hold the chair's corners at these heights.
pub fn lengths_to_reach(chair: Chair, heights: Steps) -> List<Int> {
  first = chair.first
  [first, first.next(), first.opposite(), first.opposite().next()].map(
    corner => heights.at(corner) - chair.ground.at(corner)
  )
}

fn length_with(chair: Chair, miss: Int) -> Int {
  corner = chair.current() else panic("a chair has four legs")
  chair.target() + miss - chair.ground.at(corner)
}

// Returns the lengths that it set.
pub fn set_misses(edit climb: Climb, misses: [Int]) -> List<Int> {
  var lengths = List<Int>()
  for miss in misses {
    length = length_with(climb.chair, miss)
    set_lengths(edit climb, [length])
    lengths.push(length)
  }

  lengths
}

// This is for misses that a leg may not be able to make, in a night that may be over.
pub fn set_nearest(edit climb: Climb, misses: [Int]) {
  if climb.outcome != :climbing { return }
  for miss in misses { _ = set_leg(edit climb, length_with(climb.chair, miss)) }
}

pub fn land(edit climb: Climb, misses: [Int]) {
  _ = set_misses(edit climb, misses)
  climb.drop_chair()
}

pub fn fit(edit climb: Climb, chairs: Int) {
  for _ in 0..chairs { land(edit climb, [0, 0, 0, 0]) }
}

// A night whose chairs have all fitted, up to this place.
pub fn fitted_to(night: Night, place: Int) -> Climb {
  var climb = Climb(night)
  fit(edit climb, place)
  climb
}

// The same, up to this many places before the last, or at the first if the night is too short.
pub fn near_the_top(night: Night, places_short: Int) -> Climb {
  fitted_to(night, max(night.places.size - 1 - places_short, 0))
}

// Drops each of these chairs but the last, which is left landing.
pub fn landing_on(day: Day, chairs: [[Int; 4]]) -> Climb {
  var climb = Climb(week.night_of(day))
  for lengths in chairs {
    climb.drop_chair()
    set_lengths(edit climb, lengths)
  }

  climb
}

// The chair that's landing, as it's drawn at this time.
pub fn pose(climb: Climb, time: F64) -> Figure {
  attempt = climb.attempt() else panic("all four legs are set")
  motion.figure_at(climb, attempt, time)
}

// Shows `look` each chair that can be made next with every leg up to two steps off. If
// `is_first_exact`, the first leg fits.
pub fn try_near_misses(climb: Climb, is_first_exact: Bool, look: fn(Climb, Attempt)) {
  for code in 0..625 {
    misses = [125, 25, 5, 1].map(unit => code / unit % 5 - 2)
    if is_first_exact and misses[0] != 0 { continue }
    var tried = copy climb
    set_nearest(edit tried, misses)
    look(tried, tried.attempt() else panic("all four legs are set"))
  }
}

// The same in each of the night's places, with a first leg that fits.
pub fn try_near_misses_all_night(night: Night, look: fn(Climb, Attempt)) {
  for place in 0..night.places.size { try_near_misses(fitted_to(night, place), true, look) }
}
