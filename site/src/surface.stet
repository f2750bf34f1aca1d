// The height of whatever is underfoot anywhere in the room, with the landed chairs included.
import ./climb { Climb }
import ./corners { Corner }
import ./space { Point, cell, point }

pub type Surface {
  // Each column has a front cell and then a back one.
  cells: List<Int>,
  // How much each cell climbs in a step to the right and a step back. Only a wedged seat does.
  slants: List<Point>,
  top_stair: Int,
}

pub fn Surface.new(climb: Climb) -> Surface {
  columns = climb.night.columns()
  var cells = columns.flat_map(column => [column.front_height(), column.back_height()])
  var slants = List.filled(cells.size, point(0.0, 0.0, 0.0))
  for attempt in climb.attempts {
    seat = attempt.landing.seat
    for corner in Corner.all {
      index = 2 * (attempt.place + Int(corner.x > 0)) + Int(corner.y > 0)
      cells[index] = attempt.ground_after().at(corner)
      if attempt.landing.verdict != :tips {
        slants[index] = point(F64(seat.rise_x()) / cell, F64(seat.rise_y()) / cell, 0.0)
      }
    }
  }

  Surface { cells, slants, top_stair: columns[columns.size - 1].stair }
}

// The height of the middle of the cell that this spot is in.
pub fn Surface.height_at(self, x: F64, y: F64) -> F64 {
  if x < 0.0 or y < 0.0 { return 0.0 }
  index = 2 * (x / cell).floor().to_int_clamped(0, 1000) + Int(y >= cell)
  F64(@cells.get(index) else @top_stair)
}

// How much higher than its middle the cell round `home` has climbed by `at`. Downhill, it's 0.
pub fn Surface.rise(self, home: Point, at: Point) -> F64 {
  if not (home.x >= 0.0 and 0.0 <= home.y < 2.0 * cell) { return 0.0 }
  (column, row) = ((home.x / cell).floor(), (home.y / cell).floor())
  slant = @slants.get((2.0 * column + row).to_int_clamped()) else return 0.0
  max(slant.dot(at - point(column + 0.5, row + 0.5, 0.0) * cell), 0.0)
}

// The height of the cell round `home`, with all that its slant has climbed by `at`.
pub fn Surface.top_from(self, home: Point, at: Point) -> F64 {
  @height_at(home.x, home.y) + @rise(home, at)
}

// The same, for the cell that `at` is over.
pub fn Surface.top_under(self, at: Point) -> F64 { @top_from(at, at) }
