// The four corners of a chair, and a whole number of steps at each of them.

// The cases go round the seat. `x` is toward the right, and `y` is away from the player.
pub table Corner | label: Str    | x: Int | y: Int {
  front_left     | "front left"  | -1     | -1
  front_right    | "front right" | 1      | -1
  back_right     | "back right"  | 1      | 1
  back_left      | "back left"   | -1     | 1
}

pub table Corner.next(self) -> Corner {
  :front_left  => :front_right
  :front_right => :back_right
  :back_right  => :back_left
  :back_left   => :front_left
}

pub fn Corner.opposite(self) -> Corner { @next().next() }

// The order that the legs are seen in, across the picture.
pub const left_to_right: List<Corner> = [:back_left, :front_left, :back_right, :front_right]

// A height or a length at each corner.
pub data Steps { front_left: Int, front_right: Int, back_right: Int, back_left: Int }

pub fn Steps.even(steps: Int) -> Steps {
  Steps { front_left: steps, front_right: steps, back_right: steps, back_left: steps }
}

// The numbers go round the seat, from the front left.
pub fn Steps.new(front_left: Int, front_right: Int, back_right: Int, back_left: Int) -> Steps {
  Steps { front_left, front_right, back_right, back_left }
}

pub fn Steps.at(self, corner: Corner) -> Int {
  match corner {
    :front_left => @front_left
    :front_right => @front_right
    :back_right => @back_right
    :back_left => @back_left
  }
}

pub fn Steps.raised(self, corner: Corner, steps: Int) -> Steps {
  claim every other: Corner {
    result.at(other) == @at(other) + (if other == corner { steps } else { 0 })
  }

  match corner {
    :front_left => Steps { ..self, front_left: @front_left + steps }
    :front_right => Steps { ..self, front_right: @front_right + steps }
    :back_right => Steps { ..self, back_right: @back_right + steps }
    :back_left => Steps { ..self, back_left: @back_left + steps }
  }
}

pub fn Steps.plus(self, other: Steps) -> Steps {
  claim every corner: Corner { result.at(corner) == @at(corner) + other.at(corner) }

  Steps(
    @front_left + other.front_left,
    @front_right + other.front_right,
    @back_right + other.back_right,
    @back_left + other.back_left,
  )
}

pub fn Steps.total(self) -> Int { @front_left + @front_right + @back_right + @back_left }

pub fn Steps.highest(self) -> Int {
  claim every corner: Corner { @at(corner) <= result }
  claim any corner: Corner { @at(corner) == result }

  max(max(@front_left, @front_right), max(@back_right, @back_left))
}

pub fn Steps.lowest(self) -> Int {
  claim every corner: Corner { @at(corner) >= result }
  claim any corner: Corner { @at(corner) == result }

  min(min(@front_left, @front_right), min(@back_right, @back_left))
}

pub fn Steps.is_level(self) -> Bool {
  claim result == every corner: Corner { @at(corner) == @front_left }

  @highest() == @lowest()
}

// How far one diagonal is above the other. It's zero just when the four heights lie in one plane.
pub fn Steps.twist(self) -> Int { (@front_left + @back_right) - (@front_right + @back_left) }

// For heights in one plane, these say how much it climbs toward the right, and toward the back.
pub fn Steps.rise_x(self) -> Int { @front_right - @front_left }
pub fn Steps.rise_y(self) -> Int { @back_left - @front_left }
