// The canvas that she looks out through, and the loop that keeps the night moving.
import browser
import extra/gestures
import ./camera { Camera }
import ./paint/painter { Painter }
import ./paint/scene
import ./paint/stamps { Stamps }
import ./session

// A longer gap between frames means that the tab was hidden, and doesn't count in full.
const longest_frame_ms = 500.0

// The canvas has no more pixels than this, so that a large screen stays smooth.
const most_pixels = 3_000_000.0

// Gives the canvas the window's size, and returns that in CSS pixels.
fn fit_to_window(canvas: HTMLCanvasElement, pen: CanvasRenderingContext2D) -> (F64, F64) {
  size = Window.size()
  (width, height) = (F64(max(1, size.0)), F64(max(1, size.1)))
  sharpness = min(window.device_pixel_ratio, (most_pixels / (width * height)).sqrt())
  (across, down) = ((width * sharpness).to_int_clamped(1), (height * sharpness).to_int_clamped(1))
  if (canvas.width, canvas.height) != (across, down) {
    canvas.width = across
    canvas.height = down
  }

  pen.set_transform(F64(across) / width, 0, 0, F64(down) / height, 0, 0)
  (width, height)
}

fn animate(canvas: HTMLCanvasElement) {
  pen = canvas.get_context("2d", alpha: false) else return
  stamps = Stamps()
  var scenery = scene.Scenery(session.night)
  var last_frame = await Window.next_frame()
  loop {
    (width, height) = fit_to_window(canvas, pen)
    her = session.her_place()
    camera = Camera.following(session.night.air.land, her, session.gaze, width, height)
    session.look_through(camera)
    painter = Painter { pen, stamps: copy stamps, camera, time: session.time }
    scene.paint(painter, session.night, edit scenery, fliers())

    now = await Window.next_frame()
    session.advance(min(now - last_frame, longest_frame_ms) / 1000.0)
    last_frame = now
  }
}

fn fliers() -> List<scene.Flier> {
  (air, share) = (session.night.air, session.share_of_second())
  var all: List<scene.Flier> = [
    scene.Flier { place: session.her_place(), climb: session.flight.balloon.climb, index: none },
  ]
  for index, companion in session.fleet.companions {
    balloon = companion.balloon
    all.push(scene.Flier { place: balloon.place_after(air, share), climb: balloon.climb, index })
  }

  all
}

pub view Lookout() {
  var pointers = gestures.Pointers.new()

  fn drag(event: PointerEvent) {
    motion = @pointers.move(event) else return
    session.turn(-3.5 * motion.dx / event.width, 0.8 * motion.dy / event.height)
  }

  <canvas
    class="scene"
    role="img"
    aria-label="The view from the balloon"
    key={session.night.number}
    on.mount={await animate(element)}
    on.pointerdown={@pointers.press(event)}
    on.pointermove={drag(event)}
    on.pointerup={@pointers.lift(event)}
    on.pointercancel={@pointers.cancel(event)}
  ></canvas>
}
