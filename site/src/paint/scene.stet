// Puts the whole picture together, from the back to the front.
import browser
import ../camera { Camera }
import ../climb { Climb, full_pot }
import ../motion
import ../space { progress }
import ./actors { Timing }
import ./pen { Pen, glow }
import ./decor
import ./room
import ./shelf
import ./teapot
import ./terrain

pub fn draw(pen: Pen, camera: Camera, climb: Climb, is_holding: Bool, timing: Timing) {
  frame = camera.frame(F64(pen.canvas.width), F64(pen.canvas.height))
  scale = frame.pixels_per_step
  pen.set_transform(scale, 0, 0, scale, -frame.left * scale, -frame.top * scale)
  pen.line_cap = :round
  pen.line_join = :round

  room.draw(pen, frame)
  glow(pen, "255 190 110", 0.3, camera.x, camera.y, 0.8 * camera.height)
  decor.draw(pen, frame, climb.night, timing.seconds)
  shelf.draw(pen, climb.night, climb.outcome == :served, timing.seconds)
  terrain.draw(pen, frame, climb.night)
  actors.draw_landed(pen, climb, timing)
  if climb.attempt() is some(attempt) {
    actors.draw_landing(pen, climb, attempt, timing)
  } else if climb.outcome == :climbing {
    actors.draw_floating(pen, climb, is_holding, timing)
  }

  room.draw_darkness(pen, frame, camera.x, camera.y)
  if climb.night.has_pot() {
    teapot.draw(pen, frame, tea_in_pot(climb, timing) / F64(full_pot))
  }
}

// The level falls between the spill and the end of the landing.
fn tea_in_pot(climb: Climb, timing: Timing) -> F64 {
  attempt = climb.attempt() else return F64(climb.pot)
  share = progress(timing.phase_ms, motion.fallen_at, motion.duration(attempt))
  F64(climb.pot) - share * F64(attempt.poured)
}
