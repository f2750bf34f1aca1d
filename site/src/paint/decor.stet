// What hangs on the café's wall. None of it has any part in the rules.
import browser
import ../camera { Frame }
import ../night { Night }
import ../space { cell, point, scatter, wall_y }
import ./pen { Pen, box, curve, disc, glow, line, oval, shape, upright, write }

pub fn draw(pen: Pen, frame: Frame, night: Night, seconds: F64) {
  hang(pen, -23.0, 10.5, () => draw_window(pen, seconds))
  hang(pen, -39.0, 12.0, () => draw_menu(pen))
  for number, place in night.places {
    if number < 2 { continue }
    hang(pen, F64(number) * cell - 18.0, F64(place.mark) + 3.5, () => draw_picture(pen, number))
  }

  for row in 0..3 { draw_lights(pen, frame, 28.5 + 27.0 * F64(row), seconds) }
}

fn hang(pen: Pen, x: F64, z: F64, draw_thing: fn()) {
  upright(pen, point(x, wall_y, z), draw_thing)
}

const frame_wood = "#4b3a3c"

fn draw_window(pen: Pen, seconds: F64) {
  glow(pen, "150 185 255", 0.25, 7.0, 7.0, 16.0)
  shape(pen, frame_wood, "M -0.7 -0.7 H 14.7 V 9 C 14.7 17 -0.7 17 -0.7 9 Z")
  shape(pen, "#2f4f94", "M 0 0 H 14 V 9 C 14 16 0 16 0 9 Z")
  for star in 0..14 {
    twinkle = 0.6 + 0.4 * (seconds * 1.5 + F64(star)).sin()
    (x, y) = (1.0 + 12.0 * scatter(star + 1), 5.0 + 6.0 * scatter(star + 40))
    disc(pen, "rgb(255 255 255 / {twinkle})", x, y, 0.1)
  }

  glow(pen, "255 250 220", 0.6, 10.0, 10.4, 3.6)
  disc(pen, "#fffbe2", 10.0, 10.4, 1.5)
  shape(
    pen,
    "#1a2a58",
    "M 0 0 V 3.6 L 2 5.2 L 4 3.6 V 2.6 H 6 V 4.6 H 8.4 V 3 L 11 5.4 L 14 3 V 0 Z",
  )
  for x in [1.6, 6.8, 11.8] { box(pen, "#f6c560", x, 2.2, 0.7, 0.9) }
  curve(pen, frame_wood, 0.45, "M 7 0 V 14.2 M 0 7.6 H 14")
  box(pen, "#6a5150", -1.5, -1.1, 17.0, 0.8, radius: 0.2)

  curve(pen, "#d8cdb4", 0.1, "M 1.4 5.4 L 3.5 7.6 L 5.6 5.4")
  box(pen, "#e9dcbc", 0.7, 3.2, 5.6, 2.3, radius: 0.3)
  write(pen, "#a23b32", "Closed", 3.5, 3.9, 1.5)
}

fn draw_menu(pen: Pen) {
  box(pen, "#6a5150", 0.0, 0.0, 11.0, 11.0, radius: 0.4)
  box(pen, "#1c2a2a", 0.6, 0.6, 9.8, 9.8)
  write(pen, "#f0e6cf", "Tonight", 5.5, 8.0, 1.8)
  line(pen, "#f0e6cf", 0.08, 2.4, 7.2, 8.6, 7.2)
  for row, dish in ["Tea", "High tea", "Higher tea"] {
    write(pen, "#c9d6c8", dish, 5.5, 5.4 - 1.8 * F64(row), 1.25)
  }
}

fn draw_picture(pen: Pen, number: Int) {
  if number == 2 { return draw_clock(pen) }
  box(pen, "#a9843f", 0.0, 0.0, 7.4, 6.0, radius: 0.2)
  if number % 2 == 1 {
    box(pen, "#7fa3b5", 0.5, 0.5, 6.4, 5.0)
    disc(pen, "#f4e3b0", 5.2, 4.0, 0.8)
    shape(pen, "#47705f", "M 0.5 0.5 V 2 L 2.6 4.2 L 4.4 2 L 5.4 2.8 L 6.9 1.4 V 0.5 Z")
  } else {
    box(pen, "#6b3f4c", 0.5, 0.5, 6.4, 5.0)
    oval(pen, "#e9dcbc", 3.7, 2.6, 1.7, 1.4)
    disc(pen, "#e9dcbc", 3.7, 4.2, 0.3)
    curve(pen, "#e9dcbc", 0.35, "M 2.2 2.3 Q 1.4 2.4 1.2 3.6 M 5.2 3.2 C 6.8 3.6 6.6 1.8 5 1.9")
  }
}

fn draw_clock(pen: Pen) {
  disc(pen, "#a9843f", 3.5, 3.0, 3.0)
  disc(pen, "#e9dcbc", 3.5, 3.0, 2.55)
  for hour in 0..12 {
    angle = (30.0 * F64(hour)).to_radians()
    disc(pen, frame_wood, 3.5 + 2.1 * angle.cos(), 3.0 + 2.1 * angle.sin(), 0.11)
  }

  curve(pen, frame_wood, 0.22, "M 3.3 4.3 L 3.5 3 L 2 3.9")
}

// A string of bulbs that hangs in swags from one side of the screen to the other.
fn draw_lights(pen: Pen, frame: Frame, z: F64, seconds: F64) {
  swag = 18.0
  first = (frame.left / swag).floor().to_int_clamped()
  for number in first..=first + (frame.width / swag).to_int_clamped(0, 100) + 1 {
    hang(pen, F64(number) * swag, z, () => {
      curve(pen, "#0f1526", 0.12, "M 0 0 Q 9 -4.4 18 0")
      for bulb in 0..5 {
        along = (F64(bulb) + 0.5) / 5.0
        (x, y) = (swag * along, -8.8 * along * (1.0 - along) - 0.4)
        glow(pen, "255 205 120", 0.4 + 0.1 * (seconds + F64(bulb * number)).sin(), x, y, 1.7)
        oval(pen, "#ffe2a1", x, y, 0.27, 0.36)
      }
    })
  }
}
