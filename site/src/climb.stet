// A night in progress: the chairs that have landed, and the one that's being made.
//
// The words that its claims use are defined in specs/climb.stet.
import ./balance { Landing, Stance, full_cup }
import ./chair { Chair, stub }
import ./corners { Corner, Steps }
import ./night { Column, Model, Night, seat_thickness }

part specs/climb

pub const spare_chairs = 3
pub const full_pot = 150

// A chair that has been dropped. Its `first` leg was meant to bring it to the height `aim`.
pub data Attempt {
  place: Int,
  first: Corner,
  aim: Int,
  // Whether a lump of sugar hung there for it to catch.
  has_lump: Bool,
  stance: Stance,
  landing: Landing,
  // The tea that the pot gave, to top the cup up afterward.
  poured: Int,
}

pub fn Attempt.first_leg_miss(self) -> Int { @stance.reach().at(@first) - @aim }

pub fn Attempt.has_sugar(self) -> Bool {
  @has_lump and @landing.verdict != :tips and @first_leg_miss() == 0
}

// Whether a foot is on the ground, and stays there if the chair rocks.
pub fn Attempt.is_planted(self, corner: Corner) -> Bool {
  @stance.touches(@landing.seat, corner) and @stance.touches(@landing.swing, corner)
}

// The corner that the weight is nearest to, which is where a fallen chair folds itself flat. A tie
// goes to the left, and to the back.
pub fn Attempt.low_corner(self) -> Corner {
  spec weight = @stance.plumb(@landing.seat)
  claim result.x * weight.x >= 0 and result.y * weight.y >= 0
  claim (if weight.x == 0 { result.x < 0 }) and (if weight.y == 0 { result.y > 0 })

  plumb = @stance.plumb(@landing.seat)
  match (plumb.x > 0, plumb.y >= 0) {
    (false, false) => :front_left
    (true, false) => :front_right
    (true, true) => :back_right
    (false, true) => :back_left
  }
}

// The ground in this place, now that the chair has become part of it.
pub fn Attempt.ground_after(self) -> Steps {
  claim if @landing.verdict == :tips {
    every corner: Corner {
      result.at(corner) == @stance.ground.at(corner) + Int(corner == @low_corner())
    }
  }

  claim if @landing.verdict != :tips {
    every corner: Corner { result.at(corner) == @landing.seat.at(corner) + 1 }
  }

  if @landing.verdict == :tips { return @stance.ground.raised(@low_corner(), seat_thickness) }
  @landing.seat.plus(Steps.even(seat_thickness))
}

pub fn Attempt.serves(self, night: Night) -> Bool {
  claim result
    == (@place == night.places.size - 1
      and @landing.verdict == :stands
      and @landing.seat.is_level()
      and @landing.seat.lowest() + seat_thickness >= night.shelf())

  @place == night.places.size - 1
    and @landing.tea() == full_cup
    and @ground_after().lowest() >= night.shelf()
}

pub type Outcome = climbing | served | out_of_chairs | out_of_tea

pub type Climb {
  pub readonly night: Night,
  pub readonly place: Int = 0,
  pub readonly chair: Chair,
  pub readonly attempts: List<Attempt> = [],
  pub readonly spares: Int = spare_chairs,
  // The tea in each of these, once the cup has been topped up from the last landing.
  pub readonly pot: Int,
  pub readonly cup: Int = full_cup,
  pub readonly outcome: Outcome = :climbing,
}
  claim 0 <= @place < @night.places.size and 0 <= @spares <= spare_chairs
  // The night is only won by a last chair that holds a full cup, as high as the shelf.
  claim if @outcome == :served { @attempts.last() is some(last) and last.serves(@night) }
  claim if @outcome != :climbing { @chair.is_ready() }
  // Going for the aim is always enough to reach the shelf, however the earlier chairs turned out.
  claim @chair.aim == max(@night.places[@place].mark, @chair.ground.highest() + 6)
  // No chair's feet are judged against ground that's below the stairs and piles.
  claim is_on_or_above(@chair.ground.front_left, @chair.ground.back_left, @left_column())
  claim is_on_or_above(@chair.ground.front_right, @chair.ground.back_right, @right_column())
  // Each landing moves the climb on by a place, uses one of three spares, or ends the night.
  claim @attempts.size == @place + (3 - @spares) + Int(@outcome != :climbing)
  claim if @outcome == :out_of_chairs { @spares == 0 }
  // Every chair that has landed was judged by the weight of the model that belongs in its place.
  claim every attempt in @attempts {
    0 <= attempt.place <= @place
      and attempt.stance.weight == @night.places[attempt.place].model.weight()
      and attempt.landing == attempt.stance.land()
  }
  // A chair went without a lump only if another caught that place's.
  claim every attempt in @attempts {
    attempt.has_lump
      or (any other in @attempts { other.place == attempt.place and other.has_sugar() })
  }
  // In a special, no tea is made or mislaid. The week has no pot, and never runs out of tea.
  claim if @night.id is :special(_) {
    @pot + @cup + @attempts.sum(attempt => 100 - attempt.landing.tea()) == 250
  } else {
    @pot == 0 and @cup == 100 and @outcome != :out_of_tea
  }
  claim 0 <= @pot <= 150 and 0 <= @cup <= 100
  // Only a full cup is carried on or served, and a cup is left short only by an empty pot.
  claim if @outcome is :climbing | :served { @cup == 100 }
  claim (if @cup < 100 { @pot == 0 }) and (if @outcome == :out_of_tea { @cup < 100 })

pub fn Climb.new(night: Night) -> Climb {
  claim result.night == night and result.place == 0 and result.has_new_chair()
  claim result.cup == 100 and result.pot == if night.id is :day(_) { 0 } else { 150 }
  claim is_on(result.chair.ground.front_left, result.chair.ground.back_left, night.start)
  claim is_on(
    result.chair.ground.front_right,
    result.chair.ground.back_right,
    result.right_column(),
  )

  start = night.start
  ground = ground_beside(start.front_height(), start.back_height(), night.places[0].column)
  Climb {
    night,
    chair: chair_for(night, 0, ground),
    pot: if night.has_pot() { full_pot } else { 0 },
  }
}

fn ground_beside(front_left: Int, back_left: Int, right: Column) -> Steps {
  Steps {
    front_left,
    back_left,
    front_right: right.front_height(),
    back_right: right.back_height(),
  }
}

fn chair_for(night: Night, place: Int, ground: Steps) -> Chair {
  Chair(ground, night.places[place].mark, night.places[place].drop)
}

// The kind of chair that belongs in this place.
pub fn Climb.model(self) -> Model { @night.places[@place].model }

pub fn Climb.grow(edit self) -> Bool {
  claim identical(self, Climb { ..old self, chair: @chair })
  claim has_same_job(@chair, old @chair) and @chair.set_count == old @chair.set_count
  claim result
    == (old @chair.current() is some(corner) and old @chair.reach(corner) < @chair.limit(corner))
  claim every corner: Corner {
    is_stretched = result and old @chair.current() == corner
    @chair.legs.at(corner) == old @chair.legs.at(corner) + Int(is_stretched)
  }

  claim if old @chair.current() is some(corner) and old @chair.reach(corner) < old @chair.target() {
    @chair.legs.at(corner) == old @chair.legs.at(corner) + 1
  }

  @chair.grow()
}

pub fn Climb.release(edit self) -> Bool {
  claim identical(self, Climb { ..old self, chair: @chair })
  claim has_same_job(@chair, old @chair) and @chair.hover == old @chair.hover
  claim @chair.legs == old @chair.legs
  claim result == (old @chair.current() is some(corner) and @chair.legs.at(corner) > stub)
  claim @chair.set_count == old @chair.set_count + Int(result)
  claim if old @chair.current() is some(corner) and @chair.legs.at(corner) > stub {
    @chair.is_set(corner)
  }

  @chair.release()
}

pub fn Climb.can_repeat(self, source: Corner) -> Bool {
  claim result == (@night.id is :day(_) and @chair.is_set(source) and @chair.set_count < 4)

  @night.allows_same_again() and @chair.can_repeat(source)
}

pub fn Climb.repeat(edit self, source: Corner) -> Bool {
  claim result == old @can_repeat(source)
  claim if not result { identical(self, old self) }
  claim has_same_job(@chair, old @chair) and @chair.set_count == old @chair.set_count + Int(result)
  claim every corner: Corner {
    before = old @chair.legs.at(corner)
    longest = @chair.limit(corner) - @chair.ground.at(corner)
    is_its_turn = result and old @chair.current() == corner
    @chair.legs.at(corner)
      == if is_its_turn { max(before, min(old @chair.legs.at(source), longest)) } else { before }
  }

  // It costs nothing and leaves no trace in the score, and it's no help in a special.
  claim identical(self, Climb { ..old self, chair: @chair })
  claim if @night.id is :special(_) or @outcome != :climbing { identical(self, old self) }

  @can_repeat(source) and @chair.repeat(source)
}

// How the chair will land, by its own weight. There's no answer until all four of its legs are set.
pub fn Climb.attempt(self) -> Attempt? {
  claim (result is not none) == (@outcome == :climbing and @chair.set_count == 4)
  claim if result is some(attempt) {
    attempt.place == @place
      and attempt.first == @chair.first
      and attempt.aim == @chair.aim
      and attempt.has_lump == not @caught_sugar_at(@place)
      and attempt.stance.ground == @chair.ground
      and attempt.stance.legs == @chair.legs
      and attempt.stance.weight == @night.places[@place].model.weight()
      and attempt.landing == attempt.stance.land()
      and attempt.poured == min(@pot, 100 - attempt.landing.tea())
  }

  // Sugar that's seen, heard and said to be caught always counts.
  claim if result is some(attempt) and attempt.has_sugar() { not @caught_sugar_at(@place) }

  if @outcome != :climbing or not @chair.is_ready() { return none }
  stance = Stance { ground: @chair.ground, legs: @chair.legs, weight: @model().weight() }
  landing = stance.land()
  Attempt {
    place: @place,
    first: @chair.first,
    aim: @chair.aim,
    has_lump: @has_lump(),
    stance,
    landing,
    poured: min(@pot, full_cup - landing.tea()),
  }
}

// Makes the chair part of the ground, and brings on the next. If it tipped, or was the last and
// didn't serve the tea, that's a spare in the same place. None comes for a cup that the pot can't
// fill.
pub fn Climb.drop_chair(edit self) {
  claim match old @attempt() {
    none => identical(self, old self)
    some(attempt) => @attempts == old @attempts + [attempt]
      and (@outcome == :served) == attempt.serves(@night)
      and (if @outcome == :climbing { @has_new_chair() and @stands_on(attempt) })
  }

  claim @night == old @night
  claim if old @attempt() is some(attempt) {
    is_last = old @place == @night.places.size - 1
    has_failed = attempt.landing.verdict == :tips or (is_last and not attempt.serves(@night))
    is_short = @night.id is :special(_) and attempt.landing.tea() + old @pot < 100
    @place == old @place + Int(not has_failed and not is_last and not is_short)
      and @spares == max(old @spares - Int(has_failed and not is_short), 0)
      and (@outcome == :out_of_chairs) == (has_failed and old @spares == 0)
      and (@outcome == :out_of_tea) == (is_short and @outcome != :out_of_chairs)
      and @pot == old @pot - attempt.poured
      and (if @night.id is :special(_) { @cup == attempt.landing.tea() + attempt.poured })
  }

  // A chair that spills nothing never costs any tea or ends the night for want of it, even when the
  // pot is already empty.
  claim if old @attempt() is some(attempt) and kept_its_tea(attempt) {
    @pot == old @pot and @outcome != :out_of_tea
  }

  // A player who brings all four legs to the aim loses nothing, however the earlier chairs went.
  claim if old @attempt() is some(attempt)
      and attempt.stance.reach() == Steps.even(old @chair.aim) {
    attempt.has_sugar() == attempt.has_lump
      and @caught_sugar_at(attempt.place)
      and attempt.landing.tea() == full_cup
      and @spares == old @spares
      and (@outcome == :served or @place == old @place + 1)
  }

  // A last chair whose first leg fits is never too low, even if it's level on just three feet.
  claim if old @attempt() is some(attempt) and old @place == @night.places.size - 1 {
    reach = attempt.stance.ground.at(attempt.first) + attempt.stance.legs.at(attempt.first)
    if reach >= attempt.aim and kept_its_tea(attempt) { @outcome == :served }
  }

  attempt = @attempt() else return
  @attempts.push(attempt)
  @pot -= attempt.poured
  if @night.has_pot() { @cup = attempt.landing.tea() + attempt.poured }
  ground = attempt.ground_after()
  moves_on = attempt.landing.verdict != :tips and @place + 1 < @night.places.size
  if attempt.serves(@night) {
    @outcome = :served
  } else if not moves_on and @spares == 0 {
    @outcome = :out_of_chairs
  } else if @cup < full_cup {
    @outcome = :out_of_tea
  } else if moves_on {
    @place += 1
    next_ground = ground_beside(ground.front_right, ground.back_right, @night.places[@place].column)
    @chair = chair_for(@night, @place, next_ground)
  } else {
    @spares -= 1
    @chair = chair_for(@night, @place, ground)
  }
}

pub fn Climb.has_sugar_at(self, place: Int) -> Bool {
  claim result == @caught_sugar_at(place)

  @attempts.any(attempt => attempt.place == place and attempt.has_sugar())
}

// Whether a lump hangs beside the floating chair. Missed sugar is offered again.
pub fn Climb.has_lump(self) -> Bool {
  claim result == not @caught_sugar_at(@place)

  not @has_sugar_at(@place)
}

// A place has one lump, however many chairs come up to its aim.
pub fn Climb.sugar_count(self) -> Int {
  claim result == range_list(0, @night.places.size).count(place => @caught_sugar_at(place))

  List.filled_by(@night.places.size, place => @has_sugar_at(place)).count(is_caught => is_caught)
}

pub fn Climb.has_all_sugar(self) -> Bool {
  claim result == every place in 0..@night.places.size { @caught_sugar_at(place) }

  @sugar_count() == @night.places.size
}

pub fn Climb.spill_count(self) -> Int {
  claim result == @attempts.count(attempt => not kept_its_tea(attempt))

  @attempts.count(attempt => attempt.landing.tea() < full_cup)
}

// There's a star for serving the tea, one for spilling none on the way, and one for all the sugar.
pub fn Climb.stars(self) -> Int {
  claim 0 <= result <= 3
  claim (result > 0) == (@outcome == :served)
  spec spilled_none = every attempt in @attempts { kept_its_tea(attempt) }
  spec caught_all = every place in 0..@night.places.size { @caught_sugar_at(place) }
  claim if @outcome == :served { result == 1 + Int(spilled_none) + Int(caught_all) }

  if @outcome != :served { return 0 }
  1 + Int(@spill_count() == 0) + Int(@has_all_sugar())
}
