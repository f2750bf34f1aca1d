// A special's teapot, which is made of glass so that its level shows.
import browser
import ../camera { Frame }
import ./pen { Pen, box, curve, disc, glow, line, shape }

const glass = "#dfe8fa"
const belly = "M -2.4 0 C -3.7 1.2 -3.5 3.6 -1.7 4.6 H 1.7 C 3.5 3.6 3.7 1.2 2.4 0 Z"

// How deep the tea is in a full pot, in the units of that outline.
const full_depth = 4.2

// It hangs in the picture's top left corner, where it's in every shot and nothing has to be judged.
// `fullness` is from 0 to 1.
pub fn draw(pen: Pen, frame: Frame, fullness: F64) {
  unit = min(frame.width, frame.height) / 60.0
  pen.save()
  pen.translate(frame.left + 6.0 * unit, frame.top + 8.5 * unit)
  pen.scale(unit, -unit)
  glow(pen, "255 205 120", 0.3, 0.0, 2.3, 7.0)
  line(pen, "#a9843f", 0.15, 0.0, 5.6, 0.0, 8.5)
  curve(pen, glass, 0.5, "M -2.7 3.6 C -5.6 4.4 -5.2 0.9 -3 1")
  shape(pen, glass, "M 3 0.8 C 4.8 1 4.4 3.4 5.5 4.4 H 4.4 C 3.7 3.6 3.9 2.4 3.1 2.4 Z")
  curve(pen, glass, 0.45, belly)
  shape(pen, "#2b3352", belly)

  pen.save()
  pen.clip(Path2D(belly), :nonzero)
  box(pen, "#d9822f", -4.0, 0.0, 8.0, full_depth * fullness)
  pen.restore()

  // These marks are at 50, 100 and 150.
  for third in 1..=3 {
    depth = full_depth * F64(third) / 3.0
    line(pen, glass, 0.12, 1.0, depth, 1.9, depth)
  }

  shape(pen, "#3d6fb4", "M -2 4.6 Q 0 6.2 2 4.6 Z")
  disc(pen, glass, 0.0, 5.65, 0.42)
  pen.restore()
}
