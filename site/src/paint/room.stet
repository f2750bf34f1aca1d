// The café's wall and floor.
import browser
import ../camera { Frame, flatten }
import ../space { cell, point, wall_y }
import ./pen { Pen, box, level, upright }

pub fn draw(pen: Pen, frame: Frame) {
  box(pen, "#1d2a44", frame.left, frame.top, frame.width, frame.height)
  corner = point(0.0, wall_y, 0.0)
  left = frame.left - flatten(corner).x
  upright(pen, corner, () => draw_wall(pen, left, frame.width, -frame.top))
  draw_floor(pen, frame)
}

// The tiles of some width that are needed to cover a stretch, as their left edges.
fn tiles(left: F64, width: F64, tile: F64) -> List<F64> {
  first = (left / tile).floor()
  List.filled_by((width / tile).to_int_clamped(0, 400) + 2, index => (first + F64(index)) * tile)
}

fn draw_wall(pen: Pen, left: F64, width: F64, top: F64) {
  for x in tiles(left, width, 5.0) {
    box(pen, "#21304d", x, 0.0, 2.2, top)
    box(pen, "#263757", x + 3.5, 0.0, 0.2, top)
  }

  box(pen, "#17343e", left, 0.0, width, 8.0)
  for x in tiles(left, width, 2.0) { box(pen, "#112830", x, 0.0, 0.16, 8.0) }
  box(pen, "#24505a", left, 7.6, width, 0.7)
  box(pen, "#10252d", left, 0.0, width, 1.2)
}

// The tiles are pale, so that a shadow shows on any of them.
fn draw_floor(pen: Pen, frame: Frame) {
  if frame.top + frame.height < flatten(point(0.0, wall_y, 0.0)).y { return }
  level(pen, point(0.0, 0.0, 0.0), () => {
    left = frame.left - 2.0 * cell
    width = frame.width + 3.0 * cell
    box(pen, "#a99a86", left, -4.0 * cell, width, 4.0 * cell + wall_y)
    for row in -4..2 {
      for x in tiles(left, width, 2.0 * cell) {
        box(pen, "#94705f", x + F64(row.floor_mod(2)) * cell, F64(row) * cell, cell, cell)
      }
    }
  })
}

// Darkens the room away from the lamplight at `x` and `y`.
pub fn draw_darkness(pen: Pen, frame: Frame, x: F64, y: F64) {
  reach = max(frame.height, 44.0)
  dark = pen.create_radial_gradient(x, y, 0.3 * reach, x, y, 1.15 * reach)
  dark.add_color_stop(0, "rgb(10 13 30 / 0)")
  dark.add_color_stop(1, "rgb(10 13 30 / 0.62)")
  pen.fill_style = dark
  pen.fill_rect(frame.left, frame.top, frame.width, frame.height)
}
