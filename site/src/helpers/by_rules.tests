// What the tests use to play a night by its rules alone, with no page.
import ../climb { Climb }

// Sets the legs with these misses, in the order of their turns, and returns their lengths. The
// first is from the ring, and the others are from matching the first leg.
pub fn set_misses(edit climb: Climb, misses: [Int]) -> List<Int> {
  var lengths = List<Int>()
  for miss in misses {
    corner = climb.chair.current() else panic("a chair has four legs")
    reach = climb.chair.target() + miss
    while climb.chair.reach(corner) < reach { expect climb.grow() }
    expect climb.chair.reach(corner) == reach and climb.release()
    lengths.push(climb.chair.legs.at(corner))
  }

  lengths
}

pub fn land(edit climb: Climb, misses: [Int]) {
  _ = set_misses(edit climb, misses)
  climb.drop_chair()
}

pub fn fit(edit climb: Climb, chairs: Int) {
  for _ in 0..chairs { land(edit climb, [0, 0, 0, 0]) }
}
