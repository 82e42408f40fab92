// The canvas, the loop that keeps it painted, and the pointer on it.
import browser
import ../game
import ./layout { Layout, Point }
import ./motion { Frame, Motion }
import ./picture { draw_picture }
import ./pointer { Grip, goose_at }
import ./scene { Scene }

var motion = Motion {}
var grip: Grip? = none
var is_over_goose = false

fn animate(canvas: HTMLCanvasElement) {
  pen = canvas.get_context("2d") else return
  var last_frame = await Window.next_frame()
  var last_still: (Int, Layout, Scene, Grip?)? = none
  loop {
    now = await Window.next_frame()

    // A hidden tab gets no frames, so a long gap counts as a short one.
    elapsed = min(now - last_frame, 250.0) / 1000.0
    last_frame = now
    layout = fit(canvas, pen)
    is_still = Window.matches_media("(prefers-reduced-motion: reduce)")

    // A still picture needs painting only when what it shows has changed.
    still = if is_still {
      some((Int(canvas.width), layout, copy game.scene, copy @grip))
    } else {
      none
    }

    if is_still and still == last_still { continue }
    last_still = still
    @motion.advance(layout, game.scene, @grip, Frame { elapsed, is_still })
    draw_picture(pen, layout, game.scene, @motion)
  }
}

// Gives the canvas a pixel for each of the screen's, and has the pen measure in CSS pixels.
fn fit(canvas: HTMLCanvasElement, pen: CanvasRenderingContext2D) -> Layout {
  layout = Layout {
    width: F64(max(canvas.client_width, 1)),
    height: F64(max(canvas.client_height, 1)),
  }

  ratio = min(window.device_pixel_ratio, 2.0)
  width = (layout.width * ratio).to_int_clamped(1, 16_000)
  height = (layout.height * ratio).to_int_clamped(1, 16_000)
  if canvas.width != width { canvas.width = width }
  if canvas.height != height { canvas.height = height }
  pen.set_transform(ratio, 0, 0, ratio, 0, 0)
  layout
}

fn point_of(event: PointerEvent) -> Point { Point { x: event.x, y: event.y } }
fn layout_of(event: PointerEvent) -> Layout { Layout { width: event.width, height: event.height } }

// Only one pointer counts at a time.
fn press(event: PointerEvent) {
  if event.button != 0 or game.scene.is_home() { return }
  if @grip is some(grip) and grip.pointer != event.id { return }
  @grip = Grip(event.id, point_of(event), layout_of(event), game.scene)
}

fn follow(event: PointerEvent) {
  goose = goose_at(point_of(event), layout_of(event), game.scene)
  @is_over_goose = goose is not none and not game.scene.is_home()
  if edit @grip is some(grip) and grip.pointer == event.id { grip.move_to(point_of(event)) }
}

fn release(event: PointerEvent) {
  if @grip?.pointer != event.id { return }
  gesture = @grip.take()?.released(layout_of(event)) else return
  match gesture {
    :pick(goose) => game.pick(goose)
    :move(goose, place) => game.move(goose, place)
    :choose_side(side) => game.choose_side(side)
  }
}

pub view Sky() {
  <div class="sky" class.over-goose={@is_over_goose}>
    <canvas
      role="img"
      aria-label="The flock, seen from above"
      on.mount={await animate(element)}
      on.pointerdown={press(event)}
      on.pointermove={follow(event)}
      on.pointerup={release(event)}
      on.pointercancel={if @grip?.pointer == event.id { @grip = none }}
    ></canvas>
  </div>
}
