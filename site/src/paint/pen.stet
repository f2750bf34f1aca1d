// The few shapes that everything else is drawn with.
import browser
import math { tau }
import ../camera { flatten }
import ../space { Point, point }

pub type Pen = CanvasRenderingContext2D

// A color that can be lit or shaded. Its saturation and lightness are percentages.
pub data Tint { hue: F64, saturation: F64, lightness: F64 }

pub fn Tint.new(hue: F64, saturation: F64, lightness: F64) -> Tint {
  Tint { hue, saturation, lightness }
}

pub fn Tint.lit(self, extra: F64) -> Text { "hsl({@hue} {@saturation}% {@lightness + extra}%)" }

pub const rightward = point(1.0, 0.0, 0.0)
pub const backward = point(0.0, 1.0, 0.0)
pub const upward = point(0.0, 0.0, 1.0)

// Has `draw` work on a flat surface in the room, whose axes are `across` and `along`.
pub fn on_plane(pen: Pen, origin: Point, across: Point, along: Point, draw: fn()) {
  (at, x, y) = (flatten(origin), flatten(across), flatten(along))
  pen.save()
  pen.transform(x.x, x.y, y.x, y.y, at.x, at.y)
  draw()
  pen.restore()
}

// Has `draw` work on a surface that faces the player, with `y` pointing up.
pub fn upright(pen: Pen, origin: Point, draw: fn()) {
  on_plane(pen, origin, rightward, upward, draw)
}

// Has `draw` work on a level surface, with `y` pointing toward the wall.
pub fn level(pen: Pen, origin: Point, draw: fn()) {
  on_plane(pen, origin, rightward, backward, draw)
}

pub fn faded(pen: Pen, opacity: F64, draw: fn()) {
  pen.save()
  pen.global_alpha = pen.global_alpha * opacity
  draw()
  pen.restore()
}

pub fn box(pen: Pen, color: Str, x: F64, y: F64, width: F64, height: F64, radius: F64 = 0.0) {
  pen.fill_style = color
  pen.begin_path()
  pen.round_rect(x, y, width, height, radius)
  pen.fill()
}

pub fn oval(pen: Pen, color: Str, x: F64, y: F64, radius_x: F64, radius_y: F64) {
  pen.fill_style = color
  pen.begin_path()
  pen.ellipse(x, y, radius_x, radius_y, 0, 0, tau)
  pen.fill()
}

pub fn disc(pen: Pen, color: Str, x: F64, y: F64, radius: F64) {
  oval(pen, color, x, y, radius, radius)
}

pub fn line(pen: Pen, color: Str, width: F64, x: F64, y: F64, to_x: F64, to_y: F64) {
  pen.stroke_style = color
  pen.line_width = width
  pen.begin_path()
  pen.move_to(x, y)
  pen.line_to(to_x, to_y)
  pen.stroke()
}

// These two take an outline in the notation of an SVG path.
pub fn shape(pen: Pen, color: Str, outline: Str) {
  pen.fill_style = color
  pen.fill(Path2D(outline), :nonzero)
}

pub fn curve(pen: Pen, color: Str, width: F64, outline: Str) {
  pen.stroke_style = color
  pen.line_width = width
  pen.stroke(Path2D(outline))
}

// A soft pool of light. `rgb` is the color's three numbers.
pub fn glow(pen: Pen, rgb: Str, strength: F64, x: F64, y: F64, radius: F64) {
  light = pen.create_radial_gradient(x, y, 0, x, y, radius)
  light.add_color_stop(0, "rgb({rgb} / {strength})")
  light.add_color_stop(0.45, "rgb({rgb} / {strength * 0.4})")
  light.add_color_stop(1, "rgb({rgb} / 0)")
  pen.fill_style = light
  pen.fill_rect(x - radius, y - radius, 2.0 * radius, 2.0 * radius)
}

// Writes centered words on an upright surface. Browsers round very small font sizes, so the words
// are set large and scaled down.
pub fn write(pen: Pen, color: Str, words: Str, x: F64, y: F64, size: F64) {
  pen.save()
  pen.translate(x, y)
  pen.scale(size / 40.0, -size / 40.0)
  pen.font = "italic bold 40px Georgia, 'Liberation Serif', serif"
  pen.text_align = :center
  pen.fill_style = color
  pen.fill_text(words, 0, 0)
  pen.restore()
}

// Draws the left, front and top of a block, from its nearest bottom corner. `decorate` draws on
// each of the two sides, and is given the side's width and how much it's shaded.
pub fn block(pen: Pen, tint: Tint, corner: Point, size: Point, decorate: fn(F64, F64)) {
  on_plane(pen, corner, backward, upward, () => {
    box(pen, tint.lit(-11.0), 0.0, 0.0, size.y, size.z)
    decorate(size.y, -11.0)
  })

  upright(pen, corner, () => {
    box(pen, tint.lit(0.0), 0.0, 0.0, size.x, size.z)
    decorate(size.x, 0.0)
  })

  level(pen, corner + upward * size.z, () => box(pen, tint.lit(20.0), 0.0, 0.0, size.x, size.y))
}

pub fn plain_block(pen: Pen, tint: Tint, corner: Point, size: Point) {
  block(pen, tint, corner, size, (_, _) => {})
}
