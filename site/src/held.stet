// The keys and buttons that she's holding down.
import ./helm { Pull }

// Something that acts for as long as its key or button is held.
pub type Control = pull(Pull) | look_left | look_right | look_up | look_down

// In radians for each real second.
const turning_speed = 1.5

// How much a gaze's tilt changes in each real second.
const tilting_speed = 0.4

// How far each of these turns her to the right, and tilts her down, in a real second.
const looks: List<(Control, F64, F64)> = [
  (:look_left, -turning_speed, 0.0),
  (:look_right, turning_speed, 0.0),
  (:look_up, 0.0, -tilting_speed),
  (:look_down, 0.0, tilting_speed),
]

// From the first that she pressed to the last.
var controls = List<Control>()

pub fn press(control: Control) {
  release(control)
  @controls.push(control)
}

pub fn release(control: Control) { @controls.retain(other => other != control) }
pub fn release_cords() { @controls.retain(control => control is not :pull(_)) }
pub fn release_all() { @controls.clear() }

// If she holds both cords, it's the one that she pressed later.
pub fn cord() -> Pull? {
  if @controls.last_where(control => control is :pull(_)) is some(:pull(pull)) {
    pull
  } else {
    none
  }
}

// How far each key that she's holding turns and tilts her in this many real seconds.
pub fn turns(seconds: F64) -> List<(F64, F64)> {
  looks
    .filter(((control, _, _)) => @controls.has(control))
    .map(((_, by, down)) => (by * seconds, down * seconds))
}
