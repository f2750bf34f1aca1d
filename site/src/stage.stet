// The canvas, which is painted afresh for every frame.
import browser
import ./camera
import ./game
import ./paint/scene

pub view Stage() {
  <canvas role="img" aria-label="The café" on.mount={await animate(element)}></canvas>
}

fn animate(canvas: HTMLCanvasElement) {
  pen = canvas.get_context("2d") else return
  loop {
    now = await Window.next_frame()
    fit_to_screen(canvas)
    climb = game.climb
    scene.draw(
      pen,
      camera.close_up(climb.place, climb.chair.ground.lowest(), climb.chair.hover),
      climb,
      now / 1000.0,
    )
  }
}

// More than two pixels to the point would cost a phone a lot, and hardly show.
fn fit_to_screen(canvas: HTMLCanvasElement) {
  density = min(window.device_pixel_ratio, 2.0)
  width = (F64(canvas.client_width) * density).to_int_clamped(1, 8192)
  height = (F64(canvas.client_height) * density).to_int_clamped(1, 8192)
  if canvas.width != width { canvas.width = width }
  if canvas.height != height { canvas.height = height }
}
