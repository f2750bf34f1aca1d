// Puts the whole picture together, from the back to the front.
import browser
import ../camera { Camera }
import ../climb { Climb }
import ../figure
import ../space { middle_of, point }
import ./chairs { Look, paint_of }
import ./shadows
import ./tea
import ./pen { Pen, glow }
import ./room
import ./terrain

pub fn draw(pen: Pen, camera: Camera, climb: Climb, seconds: F64) {
  frame = camera.frame(F64(pen.canvas.width), F64(pen.canvas.height))
  scale = frame.pixels_per_step
  pen.set_transform(scale, 0, 0, scale, -frame.left * scale, -frame.top * scale)
  pen.line_cap = :round
  pen.line_join = :round

  room.draw(pen, frame)
  glow(pen, "255 190 110", 0.3, camera.x, camera.y, 0.8 * camera.height)
  terrain.draw(pen, climb.night)
  draw_sugar(pen, climb)
  draw_floating(pen, climb, seconds)
  room.draw_darkness(pen, frame, camera.x, camera.y)
}

// The lump hangs just past the seat's right edge, at the height that the seat should land at.
fn draw_sugar(pen: Pen, climb: Climb) {
  tea.draw_sugar(pen, middle_of(climb.place, F64(climb.chair.aim)) + point(7.0, -5.0, 0.0))
}

fn draw_floating(pen: Pen, climb: Climb, seconds: F64) {
  chair = climb.chair
  body = figure.floating(climb.place, chair)
  shadows.draw(pen, climb.place, chair.ground, body)
  shadows.draw_help(pen, climb.place, chair, climb.night.help)
  chairs.draw(pen, body, chair.legs, Look {
    model: climb.night.places[climb.place].model,
    tint: paint_of(climb.attempts.size),
    mood: :curious,
    growing: chair.current(),
  })

  tea.draw_cup(pen, body, 1.0, seconds)
}
