// The canvas that she looks out through, and the loop that keeps the night moving.
import browser
import extra/gestures
import ./camera { Camera, Cover }
import ./paint/guides
import ./paint/painter { Painter }
import ./paint/scene
import ./paint/stamps { Stamps }
import ./session
import ./signs

// A longer gap between frames means that the tab was hidden, and doesn't count in full.
const longest_frame_ms = 500.0

// The canvas has no more pixels than this, so that a large screen stays smooth.
const most_pixels = 3_000_000.0

// Gives the canvas the window's size, and returns that in CSS pixels.
fn fit_to_window(canvas: HTMLCanvasElement, pen: CanvasRenderingContext2D) -> (F64, F64) {
  size = Window.size()
  (width, height) = (F64(max(1, size.0)), F64(max(1, size.1)))
  sharpness = min(window.device_pixel_ratio, (most_pixels / (width * height)).sqrt())
  (across, down) = ((width * sharpness).to_int_clamped(1), (height * sharpness).to_int_clamped(1))
  if (canvas.width, canvas.height) != (across, down) {
    canvas.width = across
    canvas.height = down
  }

  pen.set_transform(F64(across) / width, 0, 0, F64(down) / height, 0, 0)
  (width, height)
}

// The boxes of all that's laid over the view. They're measured, since they change with the window,
// the size of the text and what they say. A tooltip's backdrop fills the window, but is clear.
fn covers() -> List<Cover> {
  document.query_selector_all("main > :not(.scene, .floating-backdrop), .toast").map(element => {
    box = element.get_bounding_client_rect()
    Cover { left: box.left, top: box.top, right: box.right, bottom: box.bottom }
  })
}

fn animate(canvas: HTMLCanvasElement) {
  pen = canvas.get_context("2d", alpha: false) else return
  stamps = Stamps()
  var scenery = scene.Scenery(session.night)
  var last_frame = await Window.next_frame()
  loop {
    (width, height) = fit_to_window(canvas, pen)
    her = session.her_place()
    following = Camera.following(session.night.air.land, her, session.gaze, width, height)
    camera = Camera { ..following, covers: covers() }
    session.look_through(camera)
    painter = Painter { pen, stamps: copy stamps, camera, time: session.time }
    scene.paint(painter, session.night, edit scenery, session.markers(), session.fliers())
    if session.phase == :flying { paint_guides(painter) }

    now = await Window.next_frame()
    session.advance(min(now - last_frame, longest_frame_ms) / 1000.0)
    last_frame = now
  }
}

fn paint_guides(painter: Painter) {
  (air, flight) = (session.night.air, session.flight)
  guides.paint_course(painter, air, flight.seconds(), session.her_place())
  rings = signs.rings(session.voyage.outing, session.ringed, session.chart, session.time)
  guides.paint_signs(painter, air, signs.signposts(session.night, flight), rings)
}

pub view Lookout() {
  var pointers = gestures.Pointers.new()

  fn drag(event: PointerEvent) {
    motion = @pointers.move(event) else return
    session.turn(-3.5 * motion.dx / event.width, 0.8 * motion.dy / event.height)
  }

  <canvas
    class="scene"
    role="img"
    aria-label="The view from the balloon"
    key={session.night.number}
    on.mount={await animate(element)}
    on.pointerdown={@pointers.press(event)}
    on.pointermove={drag(event)}
    on.pointerup={@pointers.lift(event)}
    on.pointercancel={@pointers.cancel(event)}
  ></canvas>
}
