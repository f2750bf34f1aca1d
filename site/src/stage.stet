// The canvas, which is painted afresh for every frame.
import browser
import ./camera { Camera }
import ./game
import ./paint/actors { Timing }
import ./paint/scene
import ./words/guidance

pub view Stage() {
  <canvas
    role="img"
    aria-label={guidance.picture(game.climb)}
    on.mount={await animate(element)}
  ></canvas>
}

fn animate(canvas: HTMLCanvasElement) {
  pen = canvas.get_context("2d") else return
  var shot = framing(), last_frame = 0.0
  loop {
    now = await Window.next_frame()
    shot = shot.toward(framing(), glide(now - last_frame))
    last_frame = now
    timing = Timing {
      seconds: now / 1000.0,
      phase_ms: F64((Clock.monotonic() - game.changed_at).ms()),
    }

    fit_to_screen(canvas)
    scene.draw(pen, shot, game.climb, game.holder is not none, timing)
  }
}

// The camera covers about two thirds of the way to where it's going in this time.
const glide_ms = 280.0

fn glide(elapsed_ms: F64) -> F64 {
  if Window.matches_media("(prefers-reduced-motion: reduce)") { return 1.0 }
  1.0 - (-elapsed_ms / glide_ms).exp()
}

fn framing() -> Camera {
  climb = game.climb
  if game.is_opening or game.is_over { return camera.overview(climb.night, climb.chair.hover) }
  camera.close_up(climb.place, climb.chair.ground.lowest(), climb.chair.hover)
}

// More than two pixels to the point would cost a phone a lot, and hardly show.
fn fit_to_screen(canvas: HTMLCanvasElement) {
  density = min(window.device_pixel_ratio, 2.0)
  width = (F64(canvas.client_width) * density).to_int_clamped(1, 8192)
  height = (F64(canvas.client_height) * density).to_int_clamped(1, 8192)
  if canvas.width != width { canvas.width = width }
  if canvas.height != height { canvas.height = height }
}
