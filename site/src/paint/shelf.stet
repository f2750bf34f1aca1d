// The high shelf, and the cat who's waiting on it.
import browser
import ../camera { flatten }
import ../night { Night }
import ../solid { Solid, shelf_corner, shelf_size }
import ../space { point, wall_y }
import ./pen { Pen, Tint, box, curve, disc, faded, glow, oval, plain_block, shape, upright, write }

const wood = Tint(24.0, 44.0, 40.0)
const fur = "#f0a04b"
const stripes = "#c9752a"
const ink = "#20182a"

pub fn draw(pen: Pen, night: Night, is_served: Bool, seconds: F64) {
  corner = shelf_corner(night)
  (left, top) = (corner.x, F64(night.shelf()))
  upright(pen, point(left, wall_y - 4.0, top), () => {
    glow(pen, "255 205 120", 0.3, 9.0, 3.0, 15.0)
    for x in [6.0, 19.0] {
      curve(pen, "#0f1526", 0.5, "M {x} -1 V -7 Q {x + 0.4} -4 {x + 3.0} -3.6")
    }
  })

  plain_block(pen, wood, corner, shelf_size)
  upright(pen, point(left + 17.5, 11.0, top), () => draw_plant(pen))
  upright(pen, point(left + 7.5, 8.0, top), () => {
    oval(pen, "rgb(26 14 40 / 0.3)", 0.2, 0.0, 5.0, 0.9)
    if is_served { draw_sitting_cat(pen, seconds) } else { draw_sleeping_cat(pen, seconds) }
  })
}

// The shelf is drawn before the chairs. This has `draw_part` leave the board showing, if the
// board is in front of that part.
pub fn around_board(pen: Pen, night: Night, part: Solid, draw_part: fn()) {
  if not solid.shelf(night).hides(part) { return draw_part() }
  pen.save()
  pen.begin_path()
  pen.rect(-1000, -1000, 2000, 2000)
  for index, share in board_outline {
    spot = flatten(shelf_corner(night) + shelf_size.times(share))
    if index == 0 { pen.move_to(spot.x, spot.y) } else { pen.line_to(spot.x, spot.y) }
  }

  pen.clip(:evenodd)
  draw_part()
  pen.restore()
}

// The six corners of the board that go round its edge in the picture.
const board_outline = [
  point(0.0, 0.0, 0.0), point(1.0, 0.0, 0.0), point(1.0, 0.0, 1.0),
  point(1.0, 1.0, 1.0), point(0.0, 1.0, 1.0), point(0.0, 1.0, 0.0),
]

fn draw_plant(pen: Pen) {
  for lean in [-2.6, -1.2, 0.3, 1.5, 2.8] {
    tip = 8.0 - lean.abs()
    shape(pen, "#4f8f62", "M 0 2.4 Q {lean - 1.4} 5 {lean} {tip} Q {lean + 1.4} 5 0 2.4")
  }

  shape(pen, "#b9613f", "M -1.2 0 H 1.2 L 1.6 2.4 H -1.6 Z")
  box(pen, "#cf7650", -1.9, 2.2, 3.8, 0.8, radius: 0.2)
}

fn draw_sleeping_cat(pen: Pen, seconds: F64) {
  breath = 0.15 * (seconds * 1.6).sin()
  shape(pen, fur, "M -3.4 0 C -3.8 {5.0 + breath} 4.8 {5.6 + breath} 4.4 0 Z")
  curve(pen, stripes, 0.35, "M 0.4 3.7 l -0.2 -1.2 M 1.7 3.6 l -0.3 -1.2 M 2.9 3 l -0.4 -1")
  curve(pen, stripes, 0.9, "M 4 0.4 C 5.6 0 5.2 -2 {4.6 + 0.7 * (seconds * 1.1).sin()} -4")
  draw_head(pen, -2.6, 1.7, "q 0.4 -0.45 0.8 0")
  for snore in 0..2 {
    age = (seconds * 0.3 + 0.5 * F64(snore)).floor_mod(1.0)
    faded(pen, 1.0 - age, () => write(pen, "#f7ecd4", "z", -3.0 - age, 4.6 + 3.0 * age, 1.0 + age))
  }
}

fn draw_sitting_cat(pen: Pen, seconds: F64) {
  curve(pen, stripes, 0.9, "M 1.6 0.6 C 5 0 4 3.4 {4.6 + (seconds * 3.0).sin()} 5.4")
  shape(pen, fur, "M -3.2 0 C -3.6 8 2.2 7 2.6 0 Z")
  oval(pen, "#fff0d6", -1.5, 2.4, 1.2, 1.9)
  curve(pen, stripes, 0.35, "M 1.4 3.6 l -1 -0.3 M 1.9 2.5 l -1.1 -0.3")
  for x in [-2.3, -0.7] { oval(pen, "#fff0d6", x, 0.2, 0.75, 0.45) }
  draw_head(pen, -1.4, 6.0, "q 0.4 0.6 0.8 0")
  for heart in 0..3 {
    age = (seconds * 0.4 + F64(heart) / 3.0).floor_mod(1.0)
    (x, y) = (-5.0 + 1.2 * (5.0 * age + F64(heart)).sin(), 6.5 + 5.0 * age)
    outline = "M {x} {y} c -2.2 1.5 -0.6 2.7 0 1.5 c 0.6 1.2 2.2 0 0 -1.5"
    faded(pen, 1.0 - age, () => shape(pen, "#ff8a9a", outline))
  }
}

// `eye` is the stroke of one eye.
fn draw_head(pen: Pen, x: F64, y: F64, eye: Str) {
  pen.save()
  pen.translate(x, y)
  shape(pen, fur, "M -2 0.6 L -1.8 2.9 L -0.3 1.4 H 0.3 L 1.8 2.9 L 2 0.6 Z")
  shape(pen, "#e9798a", "M -1.65 1.3 L -1.6 2.3 L -0.9 1.6 Z M 1.65 1.3 L 1.6 2.3 L 0.9 1.6 Z")
  oval(pen, "#f6b062", 0.0, 0.0, 2.25, 1.8)
  oval(pen, "#fff0d6", 0.0, -0.8, 1.0, 0.7)
  curve(pen, ink, 0.16, "M -1.4 0.2 {eye} M 0.6 0.2 {eye}")
  disc(pen, "#e9798a", 0.0, -0.45, 0.22)
  curve(
    pen,
    "#fff0d6",
    0.07,
    "M 1.2 -0.6 l 1.9 0.3 m -1.9 -0.6 l 1.8 -0.3 M -1.2 -0.6 l -1.9 0.3 m 1.9 -0.6 l -1.8 -0.3",
  )
  pen.restore()
}
