// The teacup and the sugar.
import browser
import ../figure { Figure }
import ../space { Point }
import ./pen { Pen, Tint, curve, faded, glow, on_plane, oval, plain_block, shape, upright }

// Draws the cup on a chair's seat. `fullness` is from 0 to 1.
pub fn draw_cup(pen: Pen, figure: Figure, fullness: F64, seconds: F64) {
  on_plane(pen, figure.at(0.0, -0.6, 1.0), figure.right, figure.up, () => {
    oval(pen, "rgb(26 14 40 / 0.25)", 0.1, -0.15, 2.7, 0.8)
    oval(pen, "#3d6fb4", 0.0, 0.1, 2.55, 0.72)
    oval(pen, "#ffffff", 0.0, 0.18, 2.35, 0.62)
    curve(pen, "#ffffff", 0.36, "M 1.6 2.2 C 3.3 2.6 3.1 0.8 1.2 0.9")
    shape(pen, "#ffffff", "M -1.9 2.7 C -1.9 1 -1.2 0.1 0 0.1 C 1.2 0.1 1.9 1 1.9 2.7 Z")
    shape(pen, "#dcdfee", "M -1.9 2.7 C -1.9 1 -1.2 0.1 0 0.1 C -0.9 0.6 -1.2 1.4 -1.2 2.7 Z")
    curve(pen, "#3d6fb4", 0.26, "M -1.7 1.9 Q 0 1.05 1.7 1.9")
    oval(pen, "#3d6fb4", 0.0, 2.7, 1.95, 0.62)
    oval(pen, "#e6e8f2", 0.0, 2.7, 1.82, 0.53)
    if fullness > 0.0 {
      oval(
        pen,
        "#b85c1e",
        0.0,
        2.25 + 0.45 * fullness,
        0.6 + 1.1 * fullness,
        0.08 + 0.39 * fullness,
      )
    }

    faded(pen, fullness, () => draw_steam(pen, seconds))
  })
}

fn draw_steam(pen: Pen, seconds: F64) {
  for wisp in [-0.6, 0.6] {
    age = (seconds * 0.35 + wisp * 0.4).floor_mod(1.0)
    sway = 0.7 * (seconds * 1.3 + wisp * 2.0).sin()
    color = "rgb(255 255 255 / {1.6 * age * (1.0 - age)})"
    curve(pen, color, 0.22, "M {wisp} {3.0 + 1.6 * age} q {sway} 0.6 0 1.2 t 0 1.2")
  }
}

pub fn draw_sugar(pen: Pen, at: Point) {
  upright(pen, at, () => glow(pen, "255 240 200", 0.55, 0.4, 0.8, 2.6))
  plain_block(pen, Tint(40.0, 40.0, 88.0), at, Point { x: 1.3, y: 1.3, z: 1.3 })
}
