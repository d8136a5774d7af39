import ../balloon { Height }
import ../camera { Camera, Gaze }
import ../land { Land }
import ../markers { Mark, Marker }

// A mark that's this many meters further off than her, and in line with a point of her balloon as
// `outline` measures it.
fn mark_by(camera: Camera, her: Place, marker: Marker, across: F64, up: F64, beyond: F64) -> Mark {
  foot = camera.project(her)
  meters = camera.her_size(her) / foot.scale
  on_her = Place {
    spot: her.spot + camera.right() * (across * meters),
    height: her.height + up * meters,
  }

  Mark { marker, place: camera.eye.toward(on_her, 1.0 + beyond / foot.depth) }
}

// She's above the hills here, and the camera is still near enough to read a flag beside her.
type ClearOfTheHills = Height where 260 <= it <= 280

test "her painted envelope hides what's behind it, and nothing that's beside or before it" (
  height: ClearOfTheHills,
  marker: Marker,
  turn: i8,
  down: u8,
  wide: u8,
  tall: u8,
) {
  land = Land(1)
  her = Place { spot: land.home(), height: F64(height) }
  gaze = Gaze { bearing: F64(turn), tilt: F64(down) / 700.0 }
  camera = Camera.following(land, her, gaze, 320.0 + 8.0 * F64(wide), 320.0 + 4.0 * F64(tall))
  for (radius, up) in outline {
    for side in [-1.0, 1.0] {
      for share in [0.0, 0.5, 1.0] {
        expect not camera.sees(land, mark_by(camera, her, marker, side * share * radius, up, 20.0))
      }

      expect camera.sees(land, mark_by(camera, her, marker, side * (radius + 0.13), up, 20.0))
    }

    // A trail of smoke is painted all at once, and so may be behind her even where it's nearer.
    expect camera.sees(land, mark_by(camera, her, marker, 0.0, up, -20.0)) == (marker != :smoke)
  }
}
