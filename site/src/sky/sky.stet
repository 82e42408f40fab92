// The canvas, and the loop that keeps it painted.
import browser
import ../game
import ./layout { Layout }
import ./motion { Frame, Motion }
import ./picture { draw_picture }

var motion = Motion {}

fn animate(canvas: HTMLCanvasElement) {
  pen = canvas.get_context("2d") else return
  var last_frame = await Window.next_frame()
  loop {
    now = await Window.next_frame()

    // A hidden tab gets no frames, so a long gap counts as a short one.
    elapsed = min(now - last_frame, 250.0) / 1000.0
    last_frame = now
    layout = fit(canvas, pen)
    is_still = Window.matches_media("(prefers-reduced-motion: reduce)")
    @motion.advance(layout, game.scene, Frame { elapsed, is_still })
    draw_picture(pen, layout, game.scene, @motion)
  }
}

// Gives the canvas a pixel for each of the screen's, and has the pen measure in CSS pixels.
fn fit(canvas: HTMLCanvasElement, pen: CanvasRenderingContext2D) -> Layout {
  layout = Layout {
    width: F64(max(canvas.client_width, 1)),
    height: F64(max(canvas.client_height, 1)),
  }

  ratio = min(window.device_pixel_ratio, 2.0)
  width = (layout.width * ratio).to_int_clamped(1, 16_000)
  height = (layout.height * ratio).to_int_clamped(1, 16_000)
  if canvas.width != width { canvas.width = width }
  if canvas.height != height { canvas.height = height }
  pen.set_transform(ratio, 0, 0, ratio, 0, 0)
  layout
}

pub view Sky() {
  <div class="sky">
    <canvas
      role="img"
      aria-label="The flock, seen from above"
      on.mount={await animate(element)}
    ></canvas>
  </div>
}
