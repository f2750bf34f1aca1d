// A chair that floats over its place while its legs are stretched, one at a time.
import ./corners { Corner, Steps }

// Every leg starts at this length.
pub const stub = 4

// How far past the aim a leg can be stretched. The first leg gets less, so that the other three
// can always match it, and so that holding all four until they stop never makes a level chair.
const first_leg_slack = 2
const later_leg_slack = 8

pub type Chair {
  pub readonly ground: Steps,
  pub readonly legs: Steps,
  // The height at which the underside of the seat floats.
  pub readonly hover: Int,
  // The height at which it ought to land.
  pub readonly aim: Int,
  // The legs take their turns round the seat, starting from this one.
  pub readonly first: Corner,
  pub readonly set_count: Int,
}
  // No leg passes through the surface beneath it.
  claim every corner: Corner { @hover - @legs.at(corner) >= @ground.at(corner) }
  claim 0 <= @set_count <= 4
  claim every corner: Corner {
    @legs.at(corner) >= stub
      and (if @turn(corner) < @set_count { @legs.at(corner) > stub })
      and (if @turn(corner) > @set_count { @legs.at(corner) == stub })
  }
  // The first leg is over the highest ground, so that no other starts out too long to match it.
  claim every corner: Corner { @ground.at(corner) <= @ground.at(@first) }
  claim @ground.at(@first) + stub < @aim
  claim every corner: Corner { @reach(corner) <= @limit(corner) }

// The furthest that a leg may reach. This has its own numbers, so that it checks the code's.
pub spec fn Chair.limit(self, corner: Corner) -> Int {
  if corner == @first { @aim + 2 } else { @aim + 8 }
}

// The chair aims for `mark`, or for higher if the ground has come too close to that. It floats
// `drop` steps above its aim.
pub fn Chair.new(ground: Steps, mark: Int, drop: Int) -> Chair {
  require drop >= 0
  claim result.ground == ground and result.legs == Steps.even(4) and result.set_count == 0
  claim result.aim == max(mark, ground.highest() + 6) and result.hover == result.aim + drop

  // If the highest ground is a tie, the earliest corner round from the front left goes first.
  claim every corner: Corner {
    if ground.at(corner) == ground.highest() { Int(result.first) <= Int(corner) }
  }

  aim = max(mark, ground.highest() + stub + 2)
  first = Corner.all.first_where(corner => ground.at(corner) == ground.highest())
    else panic("one of the corners is the highest")
  Chair { ground, legs: Steps.even(stub), hover: aim + drop, aim, first, set_count: 0 }
}

// How many legs are set before this one.
fn Chair.turn(self, corner: Corner) -> Int { (Int(corner) - Int(@first) + 4) % 4 }

pub fn Chair.is_set(self, corner: Corner) -> Bool { @turn(corner) < @set_count }
pub fn Chair.is_ready(self) -> Bool { @set_count == 4 }

// The leg that the next hold stretches.
pub fn Chair.current(self) -> Corner? {
  claim (result is none) == every corner: Corner { @is_set(corner) }
  claim if result is some(corner) { @turn(corner) == @set_count }

  match @set_count {
    0 => @first
    1 => @first.next()
    2 => @first.opposite()
    3 => @first.opposite().next()
    else => none
  }
}

// The height that this leg would hold its corner at.
pub fn Chair.reach(self, corner: Corner) -> Int { @ground.at(corner) + @legs.at(corner) }

// The steps of air under a foot, which is what its shadow shows.
pub fn Chair.gap(self, corner: Corner) -> Int {
  claim result >= 0 and result == @hover - @legs.at(corner) - @ground.at(corner)

  @hover - @reach(corner)
}

// The reach that the current leg should stop at. The first one goes for the aim, and the rest have
// to match the first.
pub fn Chair.target(self) -> Int {
  claim result == if @is_set(@first) { @ground.at(@first) + @legs.at(@first) } else { @aim }

  // Every leg that's yet to grow is short of it.
  claim every corner: Corner {
    if @legs.at(corner) == stub { @reach(corner) < result }
  }

  if @set_count == 0 { @aim } else { @reach(@first) }
}

// Lengthens the current leg by one step, unless it's at its limit. A foot that's already on the
// ground pushes the whole chair up.
pub fn Chair.grow(edit self) -> Bool {
  claim every corner: Corner {
    is_stretched = result and old @current() == corner
    @legs.at(corner) == old @legs.at(corner) + (if is_stretched { 1 } else { 0 })
  }

  claim every corner: Corner {
    if @is_set(corner) { @legs.at(corner) == old @legs.at(corner) }
  }

  claim identical(self, Chair { ..old self, legs: @legs, hover: @hover })
  claim @hover == max(old @hover, @ground.plus(@legs).highest())
  claim @hover == old @hover or (any corner: Corner { @gap(corner) == 0 })
  claim result == (old @current() is some(corner) and old @reach(corner) < @limit(corner))

  // The limit never keeps a leg from its target.
  claim if old @current() is some(corner) and old @reach(corner) < old @target() { result }

  corner = @current() else return false
  slack = if corner == @first { first_leg_slack } else { later_leg_slack }
  if @reach(corner) >= @aim + slack { return false }
  hover = max(@hover, @reach(corner) + 1)
  self = Chair { ..self, legs: @legs.raised(corner, 1), hover }
  true
}

// Fixes the current leg for good. A leg that hasn't grown at all keeps its turn, so that a stray
// tap doesn't ruin a chair.
pub fn Chair.release(edit self) -> Bool {
  claim result == (old @current() is some(corner) and @legs.at(corner) > stub)
  claim identical(self, Chair { ..old self, set_count: @set_count })
  claim @set_count == old @set_count + (if result { 1 } else { 0 })

  corner = @current() else return false
  if @legs.at(corner) == stub { return false }
  @set_count += 1
  true
}

// Whether this leg is set, and there's another still to give its length to.
pub fn Chair.can_repeat(self, source: Corner) -> Bool {
  claim result == (@turn(source) < @set_count < 4)

  @is_set(source) and not @is_ready()
}

// Sets the current leg at the length of `source`, or as near to that as it can get by growing.
pub fn Chair.repeat(edit self, source: Corner) -> Bool {
  claim result == old @can_repeat(source)
  claim if not result { identical(self, old self) }
  claim identical(self, Chair { ..old self, legs: @legs, hover: @hover, set_count: @set_count })
  claim @set_count == old @set_count + Int(result)
  claim every corner: Corner {
    wanted = min(old @legs.at(source), @limit(corner) - @ground.at(corner))
    is_given = result and old @current() == corner and old @legs.at(corner) < wanted
    @legs.at(corner) == if is_given { wanted } else { old @legs.at(corner) }
  }

  claim @hover == max(old @hover, @ground.plus(@legs).highest())

  // No leg shrinks, and none that was set is changed.
  claim every corner: Corner {
    @legs.at(corner) >= old @legs.at(corner)
      and (if old @is_set(corner) { @is_set(corner) and @legs.at(corner) == old @legs.at(corner) })
  }

  if not @can_repeat(source) { return false }
  corner = @current() else panic("a leg is still to be set")
  while @legs.at(corner) < @legs.at(source) {
    spec grown = @legs.at(corner) - old @legs.at(corner)

    invariant grown == 0 or (grown > 0 and @legs.at(corner) <= @legs.at(source))
    invariant identical(self, Chair {
      ..old self,
      legs: (old @legs).raised(corner, grown),
      hover: @hover,
    })

    invariant @hover == max(old @hover, @ground.plus(@legs).highest())

    if not @grow() { break }
  }

  @release()
}
