// Where the pins go on a map, so that none hides another. Each is an offset from the map's center.
import math { tau }
import ./vector { Vector }

// A pin is 15 units wide.
const gap = 16.0

// A pin that would be off the dial is kept this far from its center.
const rim = 90.0

fn is_clear(at: Vector, taken: [Vector]) -> Bool {
  taken.all(other => other.distance_to(at) >= gap)
}

// A pin that would cover an earlier one goes to the nearest clear place.
pub fn spread(offsets: [Vector]) -> List<Vector> {
  var placed = List<Vector>()
  for offset in offsets { placed.push(moved_clear(offset, placed)) }

  placed
}

fn moved_clear(offset: Vector, taken: [Vector]) -> Vector {
  var distance = 0.0
  loop {
    for step in 0..24 {
      at = offset + Vector.along(tau * F64(step) / 24.0) * distance
      if is_clear(at, taken) { return at }
    }

    distance += 1.0
  }
}

// A pin slides round the dial, a degree at a time, so that it still shows how far off it is.
// There's room on the rim for far more than a night has.
fn slid_clear(offset: Vector, taken: [Vector]) -> Vector {
  (bearing, radius) = (offset.bearing(), min(offset.length(), rim))
  for degrees in 0..=180 {
    for side in [1.0, -1.0] {
      at = Vector.along(bearing + side * F64(degrees).to_radians()) * radius
      if is_clear(at, taken) { return at }
    }
  }

  offset.with_length(radius)
}

pub data Label { key text: Text, at: Vector, is_done: Bool }

// The pins to draw on the dial, clear of the N and of each other. The nearest have first choice. A
// sight that she has `seen` is left out unless there's room just where it is.
pub fn on_dial(north: Vector, needed: [Label], seen: [Label]) -> List<Label> {
  var taken: List<Vector> = [north], labels = List<Label>()
  for label in needed.sorted_by(label => label.at.length()) {
    at = slid_clear(label.at, taken)
    taken.push(at)
    labels.push(Label { ..label, at })
  }

  labels + seen.filter(label => label.at.length() <= rim and is_clear(label.at, taken))
}
