import ./camera { toward_player }
import ./climb { Climb }
import ./corners { Corner }
import ./figure { floating, shadow_radius }
import ./helpers/by_rules { fit, set_misses }
import ./motion
import ./night { last_special }
import ./solid { Solid }
import ./space { point, under }
import ./week

fn numbered(number: Int) -> Night { night_of(SpecialNumber(number)) }

// The legs of each chair in turn, when they're all fitted.
fn fitted_legs(number: Int) -> List<List<Int>> {
  var climb = Climb(numbered(number)), legs = List<List<Int>>()
  while climb.outcome == :climbing {
    expect climb.chair.aim == climb.night.places[climb.place].mark
    legs.push(set_misses(edit climb, [0, 0, 0, 0]))
    climb.drop_chair()
  }

  expect climb.stars() == 3 and climb.pot == 150
  legs
}

test "every special has seven chairs of five kinds, from a stool, with Friday's speed and help" {
  set_time_limit(120s)
  friday = week.nights[4]
  for number in 1..=last_special {
    night = numbered(number)
    expect night.places.size == 7 and night.places[0].model == :stool
    expect Model.all.all(model => night.places.any(place => place.model == model))
    expect night.step_ms == friday.step_ms and night.help == friday.help
  }
}

test "every special can be won on its marks, with legs of 6 to 17 steps that aren't all equal" {
  set_time_limit(120s)
  batch = each(0..9)
  for number in 11111 * batch + 1..=11111 * (batch + 1) {
    for legs in fitted_legs(number) {
      expect legs.all(leg => 6 <= leg <= 17) and legs.any(leg => leg != legs[0])
    }
  }
}

test "no two of the first thousand specials need the same legs" {
  expect Set.of(List.filled_by(1000, index => fitted_legs(index + 1))).size == 1000
}

test "in every special, the stairs and the ground only go up toward the right and the back" {
  set_time_limit(120s)
  for number in 1..=last_special {
    columns = numbered(number).columns()
    expect columns.all(column => 0 <= column.front.height <= column.back.height)
    for i in 1..columns.size {
      (left, right) = (columns[i - 1], columns[i])
      expect left.stair <= right.stair and left.front_height() <= right.front_height()
      expect left.back_height() <= right.back_height()
    }
  }
}

// The stairs and piles, the shelf and the seats.
fn things_in_the_room(climb: Climb) -> List<Solid> {
  var things = [solid.shelf(climb.night), floating(climb.place, climb.chair).solid_seat()].list()
  for index, column in climb.night.columns() {
    for (y, height) in [(0.0, column.front_height()), (8.0, column.back_height())] {
      things.push(solid.block(point(F64(8 * index), y, 0.0), point(8.0, 8.0, F64(height))))
    }
  }

  things + climb.attempts.map(attempt => motion.braced(attempt).solid_seat())
}

test "nothing is between the player and the rim of a shadow, even at its largest" (
  number: SpecialNumber,
) {
  set_time_limit(120s)
  var climb = Climb(night_of(number))
  while climb.outcome == :climbing {
    things = things_in_the_room(climb)
    for corner in Corner.all {
      middle = under(climb.place, corner, F64(climb.chair.ground.at(corner)) + 0.01)
      radius = shadow_radius(F64(climb.chair.gap(corner)))
      for degrees in 0..360 by 30 {
        // A shadow is drawn as an upright oval, so on the ground it's sheared as the room is.
        (across, back) = (F64(degrees).to_radians().cos(), F64(degrees).to_radians().sin())
        spot = middle + point(across - toward_player.x * back, back, 0.0) * radius
        speck = solid.block(spot, point(0.001, 0.001, 0.001))
        expect not things.any(thing => thing.hides(speck))
      }
    }

    fit(edit climb, 1)
  }
}

// If this fails, players' links and bests would no longer be of the rooms that they played.
test "every special's room stays as it was first served" {
  set_time_limit(120s)
  var checksum = 0
  for number in 1..=last_special {
    night = numbered(number)
    piles = night.columns().flat_map(column => [column.front, column.back])
    for value in night.columns().map(column => column.stair)
        + piles.flat_map(pile => [Int(pile.stuff), pile.height])
        + night.places.flat_map(place => [Int(place.model), place.mark, place.drop]) {
      checksum = (131 * checksum + value) % 1_000_000_007
    }
  }

  expect checksum == 276287456
  expect fitted_legs(9) == [
    [9, 11, 14, 14], [10, 11, 11, 17], [6, 9, 9, 7], [6, 9, 9, 7], [9, 10, 10, 17],
    [11, 16, 11, 11], [8, 11, 11, 10],
  ]
}
