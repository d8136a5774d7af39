// Finds room in the view for the caption of a sighting's ring.
import ./camera { Camera, Cover, Point }

// A caption that has to move stops this many pixels short of what it's avoiding.
const margin = 2.0

pub fn box_around(x: F64, y: F64, across: F64, down: F64) -> Cover {
  Cover { left: x - across, top: y - down, right: x + across, bottom: y + down }
}

fn is_clear(box: Cover, obstacles: [Cover]) -> Bool {
  obstacles.all(other => {
    box.right <= other.left
      or other.right <= box.left
      or box.bottom <= other.top
      or other.bottom <= box.top
  })
}

// The nearest place for a box that's clear of the obstacles. Each way, it either stays where it is
// or ends up against one of them, so only those moves are tried.
pub fn nearest_room(wanted: Cover, obstacles: [Cover]) -> Cover? {
  claim if result is some(box) {
    every other in obstacles {
      not (box.left < other.right
        and other.left < box.right
        and box.top < other.bottom
        and other.top < box.bottom)
    }
  }

  if is_clear(wanted, obstacles) { return wanted }
  var sideways: List<F64> = [0.0], downward: List<F64> = [0.0]
  for other in obstacles {
    sideways.extend([other.left - wanted.right - margin, other.right - wanted.left + margin])
    downward.extend([other.top - wanted.bottom - margin, other.bottom - wanted.top + margin])
  }

  var best: Cover? = none, shortest = F64.infinity()
  for x in sideways {
    for y in downward {
      if x * x + y * y >= shortest { continue }
      moved = Cover {
        left: wanted.left + x,
        top: wanted.top + y,
        right: wanted.right + x,
        bottom: wanted.bottom + y,
      }

      if is_clear(moved, obstacles) {
        best = moved
        shortest = x * x + y * y
      }
    }
  }

  best
}

// What keeps a marker's caption in plain view: the instruments, and all that's outside the window.
// If the marker isn't in plain view itself, there's nothing, and its caption goes with it.
pub fn bounds_for(camera: Camera, marker: Point) -> List<Cover> {
  everything = box_around(0.0, 0.0, 1e6, 1e6)
  outside = [
    Cover { ..everything, right: 0.0 },
    Cover { ..everything, bottom: 0.0 },
    Cover { ..everything, left: camera.width },
    Cover { ..everything, top: camera.height },
  ]

  // The pilot's words have a box with no height while the pilot says nothing.
  bounds = camera.covers.filter(cover => cover.top < cover.bottom) + outside
  if is_clear(box_around(marker.x, marker.y, 0.0, 0.0), bounds) { bounds } else { [] }
}
