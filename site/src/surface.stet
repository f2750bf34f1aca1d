// The height of whatever is underfoot anywhere in the room, with the landed chairs included.
import ./climb { Climb }
import ./corners { Corner }
import ./space { cell }

pub type Surface {
  // Each column has a front cell and then a back one.
  cells: List<Int>,
  top_stair: Int,
}

pub fn Surface.new(climb: Climb) -> Surface {
  columns = climb.night.columns()
  var cells = columns.flat_map(column => [column.front_height(), column.back_height()])
  for attempt in climb.attempts {
    for corner in Corner.all {
      column = attempt.place + Int(corner.x > 0)
      cells[2 * column + Int(corner.y > 0)] = attempt.ground_after().at(corner)
    }
  }

  Surface { cells, top_stair: columns[columns.size - 1].stair }
}

pub fn Surface.height_at(self, x: F64, y: F64) -> F64 {
  if x < 0.0 or y < 0.0 { return 0.0 }
  index = 2 * (x / cell).floor().to_int_clamped(0, 1000) + Int(y >= cell)
  F64(@cells.get(index) else @top_stair)
}
