// The keys and buttons that fly the balloon.
import icons { Icon }
import ./held { Control }
import ./helm { Pull }
import ./session

table control_for(key: Str) -> Control? {
  "ArrowUp" or "KeyW"    => :pull(:burn)
  "ArrowDown" or "KeyS"  => :pull(:vent)
  "ArrowLeft" or "KeyA"  => :look_left
  "ArrowRight" or "KeyD" => :look_right
  "PageUp"               => :look_up
  "PageDown"             => :look_down
  else                   => none
}

// A cord pulls at once, and then at each second until it's let go.
fn hold(control: Control) {
  held.press(control)
  if control is :pull(cord) { session.pull(cord) }
}

pub fn toggle_landing() {
  if session.order == :land { session.pull(:burn) } else { session.give(:land) }
}

pub fn press_key(event: KeyEvent) {
  if event.ctrl or event.meta or event.alt or session.phase == :landed { return }
  control = control_for(event.code) else return
  event.prevent_default()
  if not event.repeat { hold(control) }
}

pub fn lift_key(event: KeyEvent) {
  if control_for(event.code) is some(control) { held.release(control) }
}

// A key that's let go in another window is never reported.
task release_keys {
  loop {
    await Window.wait_for(["blur"])
    held.release_all()
  }
}

pub view Controls() {
  live is_landing = session.order == :land

  <div class="controls">
    <Cord pull={:burn}><Icon name={icons.flame}/>"Rise"</Cord>
    <Cord pull={:vent}><Icon name={icons.chevrons_down}/>"Sink"</Cord>
    <button disabled={session.flight.is_out_of_gas()} on.click={toggle_landing()}>
      <Icon name={icons.anchor}/>
      if @is_landing { "Stay up" } else { "Land" }
    </button>
  </div>
}

// The empty move handler makes the button follow a pointer that slides off it, until it's lifted.
// A pointer has pulled already by the time of its click, so only a key's click pulls.
view Cord(pull: Pull, children: view()) {
  <button
    class="cord {pull.name}"
    disabled={session.flight.is_out_of_gas()}
    on.pointerdown={if event.button == 0 { hold(:pull(pull)) }}
    on.pointermove={}
    on.pointerup={held.release(:pull(pull))}
    on.pointercancel={held.release(:pull(pull))}
    on.click={if event.click_count == 0 { session.pull(pull) }}
  >
    children()
  </button>
}
