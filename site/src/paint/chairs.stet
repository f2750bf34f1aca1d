// A chair, which has a face and a banded sock on each leg.
import browser
import ../camera { flatten, toward_player }
import ../corners { Corner, Steps }
import ../figure { Figure, Side, half_seat }
import ../night { Model, Night }
import ../space { Point, point }
import ./pen {
  Pen, Tint, box, curve, disc, glow, line, on_plane, oval, plain_block, shape, upright,
}
import ./shelf { around_board }

pub type Mood = curious | straining | glad | worried | asleep

pub data Look {
  model: Model,
  tint: Tint,
  mood: Mood,
  // The leg that's being stretched, which is picked out in gold.
  growing: Corner? = none,
}

// A chair that's asleep is duller, so that the one being made stands out.
pub fn Look.dimmed(self) -> Look {
  Look { ..self, tint: Tint(@tint.hue, @tint.saturation * 0.6, @tint.lightness - 12.0) }
}

const paints = [
  Tint(8.0, 66.0, 56.0),
  Tint(168.0, 42.0, 47.0),
  Tint(340.0, 50.0, 62.0),
  Tint(206.0, 58.0, 57.0),
  Tint(88.0, 36.0, 50.0),
  Tint(268.0, 38.0, 64.0),
  Tint(22.0, 72.0, 56.0),
]

// The paint of the night's chair with this number, counting from 0.
pub fn paint_of(number: Int) -> Tint { paints[number % paints.size] }

const ink = "#20182a"
const gold = Tint(44.0, 96.0, 62.0)

// Draws from far to near. The back is behind all the rest, and the seat comes between the things
// on its two sides. `draw_loose` draws whatever is on one side and isn't part of the chair.
pub fn draw(pen: Pen, night: Night, figure: Figure, legs: Steps, look: Look, draw_loose: fn(Side)) {
  around_board(pen, night, figure.solid_back(look.model), () => {
    on_plane(pen, figure.spine(), figure.right, figure.up, () => draw_back(pen, look))
  })

  seen = figure.side_seen()
  far_to_near: List<Side> = if seen == :top { [:underside, :top] } else { [:top, :underside] }
  for side in far_to_near {
    if side == seen {
      around_board(pen, night, figure.solid_seat(), () => draw_seat(pen, figure, look.tint))
    }

    if side == :underside {
      for corner in Corner.all.sorted_by(it => figure.hip(it).dot(toward_player)) {
        around_board(pen, night, figure.solid_leg(corner), () => {
          draw_leg(pen, figure, corner, legs.at(corner), look)
        })
      }
    }

    draw_loose(side)
  }
}

// Each band is one step long, so a leg's length can be read from it.
fn draw_leg(pen: Pen, figure: Figure, corner: Corner, length: Int, look: Look) {
  tint = if look.growing == corner { gold } else { look.tint }
  shade = if corner.y > 0 and look.growing != corner { -9.0 } else { 0.0 }
  (hip, foot) = (figure.hip(corner), figure.foot(corner))
  (top, bottom) = (flatten(hip), flatten(foot))
  pen.line_cap = :butt
  line(pen, ink, 1.05, top.x, top.y, bottom.x, bottom.y)
  for band in 0..length {
    from = flatten(hip.mix(foot, F64(band) / F64(length)))
    to = flatten(hip.mix(foot, (F64(band) + 0.96) / F64(length)))
    color = tint.lit(shade + (if (length - band) % 2 == 1 { 15.0 } else { -3.0 }))
    line(pen, color, 0.84, from.x, from.y, to.x, to.y)
  }

  pen.line_cap = :round
  oval(pen, ink, bottom.x, bottom.y - 0.08, 0.66, 0.26)
}

// An arrow beside the foot that's next, since the seat hides most of a short leg at the back. It's
// on the side where there's no other leg close by, and a little low, which keeps it clear of the
// seat.
pub fn draw_arrow(pen: Pen, figure: Figure, corner: Corner) {
  upright(pen, figure.foot(corner), () => {
    glow(pen, "255 214 90", 0.7, 0.0, 0.0, 2.2)
    pen.scale(-F64(corner.y), 1)
    outline = "M 0.9 -0.35 L 2.3 0.75 V 0.1 H 3.5 V -0.8 H 2.3 V -1.45 Z"
    curve(pen, ink, 0.4, outline)
    shape(pen, gold.lit(0.0), outline)
  })
}

// The seat is a stack of thin slices, which gives it a rounded edge at any tilt.
fn draw_seat(pen: Pen, figure: Figure, tint: Tint) {
  // The slices vanish when they're seen edge on, and these two boards across the seat then show.
  for diagonal in [figure.right + figure.back, figure.right - figure.back] {
    on_plane(pen, figure.middle, diagonal, figure.up, () => {
      box(pen, tint.lit(-8.0), 0.5 - half_seat, 0.0, 2.0 * half_seat - 1.0, 1.0)
    })
  }

  size = 2.0 * half_seat
  is_top_seen = figure.side_seen() == :top
  for layer in 0..=12 {
    slice = if is_top_seen { layer } else { 12 - layer }
    on_plane(pen, figure.at(0.0, 0.0, F64(slice) / 12.0), figure.right, figure.back, () => {
      light = match slice {
        0..=1 => -22.0
        12 => 9.0
        else => -8.0
      }

      box(pen, tint.lit(light), -half_seat, -half_seat, size, size, radius: 1.6)
      if layer == 12 {
        panel: Text = if is_top_seen { "#ecdcb8" } else { tint.lit(-15.0) }
        box(pen, panel, 0.6 - half_seat, 0.7 - half_seat, size - 1.2, size - 1.4, radius: 1.2)
      }
    })
  }
}

fn draw_back(pen: Pen, look: Look) {
  (wood, dark) = (look.tint.lit(0.0), look.tint.lit(-13.0))
  match look.model {
    :stool => {
      for x in [-3.2, 3.2] { line(pen, dark, 0.8, x, 0.0, x, 3.0) }
      box(pen, wood, -4.8, 2.0, 9.6, 3.6, radius: 1.8)
      draw_face(pen, look.mood, 3.9)
    }
    :bistro | :with_bag => {
      curve(pen, dark, 0.5, "M -2.2 0 C -3.4 3 -2.6 5 -2 6 M 2.2 0 C 3.4 3 2.6 5 2 6")
      curve(pen, wood, 0.85, "M -4.6 0 C -6.6 12 6.6 12 4.6 0")
      oval(pen, wood, 0.0, 7.1, 3.7, 2.1)
      draw_face(pen, look.mood, 7.2)
      if look.model == :with_bag { draw_bag(pen) }
    }
    :ladderback | :with_coat => {
      for y in [2.0, 4.2] { box(pen, dark, -4.8, y, 9.6, 0.9) }
      for x in [-4.8, 4.8] {
        line(pen, wood, 0.85, x, 0.0, x, 9.6)
        disc(pen, wood, x, 10.1, 0.62)
      }

      shape(pen, wood, "M -4.8 6.2 H 4.8 V 9 Q 0 10.8 -4.8 9 Z")
      draw_face(pen, look.mood, 8.1)
      if look.model == :with_coat { draw_coat(pen) }
    }
  }
}

fn draw_face(pen: Pen, mood: Mood, y: F64) {
  pen.save()
  pen.translate(0, y)
  for x in [-1.5, 1.5] {
    oval(pen, "rgb(255 225 210 / 0.35)", x * 1.75, -0.75, 0.55, 0.32)
    match mood {
      :asleep => curve(pen, ink, 0.2, "M {x - 0.55} 0 q 0.55 -0.6 1.1 0")
      :glad => curve(pen, ink, 0.24, "M {x - 0.55} -0.1 q 0.55 0.9 1.1 0")
      :straining => curve(pen, ink, 0.24, "M {x * 1.35} 0.5 L {x * 0.7} 0.05 L {x * 1.35} -0.35")
      :curious | :worried => {
        oval(pen, "#fffaf0", x, 0.15, 0.72, 0.82)
        if mood == :curious {
          disc(pen, ink, x + 0.12, -0.12, 0.42)
        } else {
          disc(pen, ink, x, 0.15, 0.24)
        }
      }
    }
  }

  match mood {
    :worried => oval(pen, ink, 0.0, -1.0, 0.34, 0.44)
    :straining => curve(pen, ink, 0.18, "M -0.5 -0.9 H 0.5")
    :glad => shape(pen, ink, "M -0.6 -0.6 H 0.6 Q 0 -1.9 -0.6 -0.6")
    :curious | :asleep => curve(pen, ink, 0.16, "M -0.4 -0.8 q 0.4 -0.4 0.8 0")
  }

  pen.restore()
}

fn draw_coat(pen: Pen) {
  shape(
    pen,
    "#b98a2e",
    "M -4.8 10 C -7.6 9 -8.4 3 -8.2 -1.4 Q -5.6 -2.2 -3.4 0.4 C -3.2 4 -3.2 8.6 -4.8 10",
  )
  shape(pen, "#dcae48", "M -4.8 10 Q -7 8.6 -6.8 6.6 L -5 7.2 L -3.4 6.4 Q -3.4 9 -4.8 10")
  curve(pen, "#8c6620", 0.2, "M -5 7.2 L -5.4 -1 M -7.6 1.6 h 1.4")
  for y in [1.4, 3.2, 5.0] { disc(pen, ink, -4.6, y, 0.22) }
}

fn draw_bag(pen: Pen) {
  curve(pen, "#d9a3b0", 0.25, "M 5.2 4 Q 4.6 7.4 3.8 7.4 Q 6.4 7.8 7.4 4")
  shape(pen, "#8e3348", "M 4.2 1.2 H 8.4 L 8 4.2 H 4.6 Z")
  shape(pen, "#b84b66", "M 4.6 4.2 H 8 L 8.1 3.2 Q 6.3 2.2 4.5 3.2 Z")
  disc(pen, "#f6c560", 6.3, 2.8, 0.25)
}

// What's left of a chair that fell, from its nearest bottom corner.
pub fn draw_folded(pen: Pen, corner: Point, size: Point, tint: Tint) {
  plain_block(pen, tint, corner, size)
  upright(
    pen,
    corner,
    () => curve(pen, ink, 0.14, "M 2.3 0.6 q 0.4 -0.5 0.8 0 m 1 0 q 0.4 -0.5 0.8 0"),
  )
}

// A folded napkin, wedged under a foot that doesn't reach. It's drawn on an upright surface.
pub fn draw_napkin(pen: Pen, steps: Int) {
  for fold in 0..2 * steps {
    color = if fold % 2 == 0 { "#d9d3c6" } else { "#fffaf0" }
    box(pen, color, -1.2 + 0.2 * F64(fold % 2), 0.5 * F64(fold) - 0.2, 2.2, 0.6, radius: 0.25)
  }
}
