// What the player judges a leg by: the shadow under each foot, and the night's help.
import browser
import math { tau }
import ../chair { Chair }
import ../corners { Corner, Steps }
import ../figure { Figure, shadow_radius }
import ../night { Help }
import ../space { under }
import ./pen { Pen, disc, upright }

pub fn draw(pen: Pen, place: Int, ground: Steps, figure: Figure) {
  for corner in Corner.all {
    spot = under(place, corner, F64(ground.at(corner)))
    gap = max(figure.foot(corner).z - spot.z, 0.0)
    upright(pen, spot, () => {
      pen.scale(1, 0.33)
      disc(pen, "rgb(26 14 40 / {0.4 + 1.2 / (gap + 2.4)})", 0.0, 0.0, shadow_radius(gap))
    })
  }
}

pub fn draw_help(pen: Pen, place: Int, chair: Chair, help: Help) {
  if help == :motes {
    for corner in Corner.all { draw_motes(pen, place, chair, corner) }
  }

  corner = chair.current() else return

  // The first leg has no other to go by, so it gets a ring on every night.
  if help == :rings or corner == chair.first { draw_ring(pen, place, chair, corner) }
}

// The ring is the size that the shadow will be when the leg is right.
fn draw_ring(pen: Pen, place: Int, chair: Chair, corner: Corner) {
  radius = shadow_radius(F64(chair.hover - chair.target()))
  fits = chair.reach(corner) == chair.target()
  upright(pen, under(place, corner, F64(chair.ground.at(corner))), () => {
    pen.begin_path()
    pen.ellipse(0, 0, radius, radius * 0.33, 0, 0, tau)
    pen.stroke_style = "rgb(26 14 40 / 0.7)"
    pen.line_width = if fits { 0.42 } else { 0.24 }
    pen.stroke()
    pen.stroke_style = if fits { "#7dffb0" } else { "#ffffff" }
    pen.line_width = if fits { 0.28 } else { 0.13 }
    pen.stroke()
  })
}

fn draw_motes(pen: Pen, place: Int, chair: Chair, corner: Corner) {
  upright(pen, under(place, corner, F64(chair.ground.at(corner))), () => {
    for step in 0..chair.gap(corner) {
      disc(pen, "rgb(26 14 40 / 0.6)", 0.0, F64(step) + 0.45, 0.28)
      disc(pen, "#fff3cf", 0.0, F64(step) + 0.45, 0.18)
    }
  })
}
