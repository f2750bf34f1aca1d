// The teacup and the sugar.
import browser
import ../camera { flatten, toward_player }
import ../figure { Cup, Figure }
import ../space { Point, point, scatter }
import ./pen { Pen, Tint, curve, disc, faded, glow, oval, plain_block, shape, upright }

// Has `draw` work on something round, with `y` pointing along its axis. It's given how long a step
// of that axis looks, and how wide open a circle round it looks. Both are 1 for an upright thing,
// and the second is negative for one that's seen from below.
fn along_axis(pen: Pen, origin: Point, axis: Point, draw: fn(F64, F64)) {
  seen = flatten(axis)
  upright(pen, origin, () => {
    pen.rotate((-seen.x).atan2(-seen.y))
    draw(seen.x.hypot(seen.y), axis.dot(toward_player) / toward_player.z)
  })
}

// Draws the cup and saucer on a chair's seat. `fullness` is from 0 to 1.
pub fn draw_cup(pen: Pen, figure: Figure, cup: Cup, fullness: F64, seconds: F64) {
  along_axis(pen, figure.saucer(), figure.normal(), (_, open) => {
    pen.scale(1, open)
    oval(pen, "rgb(26 14 40 / 0.25)", 0.1, -0.15, 2.7, 0.8)
    oval(pen, "#3d6fb4", 0.0, 0.1, 2.55, 0.72)
    oval(pen, "#ffffff", 0.0, 0.18, 2.35, 0.62)
  })

  along_axis(pen, cup.foot, cup.axis, (tall, open) => {
    pen.save()
    pen.scale(1, tall)
    curve(pen, "#ffffff", 0.36, "M 1.6 2.2 C 3.3 2.6 3.1 0.8 1.2 0.9")
    shape(pen, "#ffffff", "M -1.9 2.7 C -1.9 1 -1.2 0.1 0 0.1 C 1.2 0.1 1.9 1 1.9 2.7 Z")
    shape(pen, "#dcdfee", "M -1.9 2.7 C -1.9 1 -1.2 0.1 0 0.1 C -0.9 0.6 -1.2 1.4 -1.2 2.7 Z")
    pen.restore()
    band = 1.9 * tall
    if open < 0.0 { oval(pen, "#ffffff", 0.0, 2.7 * tall, 1.9, -0.62 * open) }
    curve(pen, "#3d6fb4", 0.26, "M -1.7 {band} Q 0 {band - 0.85 * open} 1.7 {band}")
    if open > 0.0 {
      pen.translate(0, 2.7 * tall)
      pen.scale(1, open)
      draw_mouth(pen, fullness)
    }
  })

  upright(pen, cup.mouth(), () => faded(pen, fullness, () => draw_steam(pen, seconds)))
}

fn draw_mouth(pen: Pen, fullness: F64) {
  oval(pen, "#3d6fb4", 0.0, 0.0, 1.95, 0.62)
  oval(pen, "#e6e8f2", 0.0, 0.0, 1.82, 0.53)
  if fullness > 0.0 {
    oval(pen, "#b85c1e", 0.0, 0.45 * (fullness - 1.0), 0.6 + 1.1 * fullness, 0.08 + 0.39 * fullness)
  }
}

fn draw_steam(pen: Pen, seconds: F64) {
  for wisp in [-0.6, 0.6] {
    age = (seconds * 0.35 + wisp * 0.4).floor_mod(1.0)
    sway = 0.7 * (seconds * 1.3 + wisp * 2.0).sin()
    color = "rgb(255 255 255 / {1.6 * age * (1.0 - age)})"
    curve(pen, color, 0.22, "M {wisp} {0.3 + 1.6 * age} q {sway} 0.6 0 1.2 t 0 1.2")
  }
}

pub data Drop { at: Point, radius: F64 }

// The drops of tea that are in the air, this many seconds after they began to leave the cup.
pub fn spill(cup: Point, toward: Point, count: Int, seconds: F64) -> List<Drop> {
  var drops = List<Drop>()
  for drop in 0..count {
    age = seconds - 0.5 * scatter(drop)
    if not (0.0 < age < 0.9) { continue }
    speed =
      toward * (4.0 + 7.0 * scatter(drop + 50)) + point(6.0 * scatter(drop + 90) - 3.0, 0.0, 9.0)
    at = cup + speed * age - point(0.0, 0.0, 26.0 * age * age)
    drops.push(Drop { at, radius: 0.4 * (1.0 - age) })
  }

  drops
}

pub fn draw_drop(pen: Pen, drop: Drop) {
  upright(pen, drop.at, () => disc(pen, "#d9822f", 0.0, 0.0, drop.radius))
}

pub fn draw_sugar(pen: Pen, at: Point) {
  upright(pen, at, () => {
    glow(pen, "255 240 200", 0.6, 0.4, 0.8, 3.0)
    shape(pen, "#3a2a3c", "M -0.05 -0.15 H 1.45 V 1.35 L 0.95 1.9 H -0.55 V 0.4 Z")
  })

  plain_block(pen, Tint(40.0, 40.0, 88.0), at, Point { x: 1.3, y: 1.3, z: 1.3 })
}
