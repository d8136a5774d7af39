import ./balloon { Height }
import ./dice { NightNumber }

// It looks north from 400 meters above the origin, at a screen of 1000 by 600.
const facing_north = Camera {
  eye: Place { spot: Vector {}, height: 400.0 },
  forward: Vector { y: 1.0 },
  width: 1000.0,
  height: 600.0,
  focal: 500.0,
  horizon: 200.0,
}

fn mark_at(marker: Marker, x: F64, y: F64, height: F64) -> Mark {
  Mark { marker, place: Place { spot: Vector { x, y }, height } }
}

test "east is to the right of north, and lower things are lower on the screen" {
  point = facing_north.project(Place { spot: Vector { x: 200.0, y: 1000.0 }, height: 300.0 })
  expect point == Point { x: 600.0, y: 250.0, scale: 0.5, depth: 1000.0 }
}

test "she sees what's ahead, and not what's behind, aside, overhead or too far to read" {
  land = Land(1)
  expect facing_north.sees(land, mark_at(:balloon(0), 0.0, 1000.0, 450.0))
  expect not facing_north.sees(land, mark_at(:balloon(0), 0.0, -1000.0, 400.0))
  expect not facing_north.sees(land, mark_at(:balloon(0), 700.0, 1000.0, 450.0))
  expect not facing_north.sees(land, mark_at(:balloon(0), -700.0, 1000.0, 450.0))
  expect not facing_north.sees(land, mark_at(:balloon(0), 0.0, 300.0, 700.0))
  expect not facing_north.sees(land, mark_at(:balloon(0), 0.0, 2500.0, 450.0))
  expect not facing_north.sees(land, mark_at(:flag, 0.0, 1000.0, 450.0))
  expect facing_north.sees(land, mark_at(:flag, 0.0, 800.0, 450.0))
}

test "a hill hides the smoke in the valley behind it, until she climbs" {
  land = Land(1)
  valley = land.valley_middle(-1500.0)
  smoke = mark_at(:smoke, valley.x, valley.y, 40.0)
  eye = Place { spot: valley - Vector { x: 1450.0 }, height: 236.0 }
  low = Camera { ..facing_north, eye, forward: Vector { x: 1.0 } }
  expect not low.sees(land, smoke)
  expect Camera { ..low, eye: Place { ..eye, height: 800.0 } }.sees(land, smoke)
}

test "the camera stays above the ground, with her balloon in the middle of the picture" (
  night: NightNumber,
  height: Height,
  turn: i8,
  down: i8,
) {
  land = Land(night)
  her = Place { spot: land.home(), height: F64(height) }
  camera = Camera.following(land, her, Gaze {}.turned(F64(turn), F64(down) / 50.0), 1000.0, 600.0)
  expect camera.eye.height > land.height_at(camera.eye.spot) + 20.0
  expect camera.project(her).x.is_near(500.0, 0.01) and camera.project(her).y.is_near(276.0, 0.01)
}
