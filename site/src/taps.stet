// A browser sends no click for a tap that shares the screen with another finger. In flight, this
// clicks the button for it.
import browser
import ./session
import ./vector { Vector }

// A finger that's lifted more pixels than this from where it went down has slid, and not tapped.
const most_slip = 15.0

data Press { button: HTMLElement, at: Vector }

// The fingers that are on a button, by their pointers' ids.
var presses = Map<Int, Press>()

// Whether two fingers have been down together since the screen was last clear.
var is_crowded = false

fn spot_of(event: browser.PointerEvent) -> Vector {
  Vector { x: event.client_x, y: event.client_y }
}

// A cord pulls as it's pressed, and needs no click.
fn button_of(event: Event) -> HTMLElement? {
  (try (try event.target).as<Element>()).closest("button:not(.cord)")?.as<HTMLElement>()
}

fn press(event: browser.PointerEvent) {
  if event.pointer_type != "touch" { return }
  @is_crowded = not event.is_primary
  if button_of(event) is some(button) {
    @presses[event.pointer_id] = Press { button, at: spot_of(event) }
  }
}

action lift(event: browser.PointerEvent) {
  overlap if running

  Press { button, at } = @presses.swap_remove(event.pointer_id) else return
  if @is_crowded and at.distance_to(spot_of(event)) <= most_slip { await button.click() }
}

task hear_taps {
  run while session.phase == :flying

  // These capture, since the help keeps its events from bubbling.
  window.on_pointerdown(event => press(event), capture: true)
  window.on_pointerup(event => lift(event), capture: true)
  window.on_pointercancel(event => _ = @presses.swap_remove(event.pointer_id), capture: true)

  // If some browser does click for such a tap, it mustn't count twice.
  window.on_touchend(
    event => if @is_crowded and event.cancelable and button_of(event) is not none {
      event.prevent_default()
    },
    capture: true,
    passive: false,
  )
}
