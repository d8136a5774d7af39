import ./balloon { Height }
import ./dice { NightNumber }

// It looks north from 400 meters above the origin, at a screen of 1000 by 600.
const facing_north = Camera {
  eye: Place { spot: Vector {}, height: 400.0 },
  forward: Vector { y: 1.0 },
  width: 1000.0,
  height: 600.0,
  focal: 500.0,
  horizon: 200.0,
}

fn mark_at(marker: Marker, x: F64, y: F64, height: F64) -> Mark {
  Mark { marker, place: Place { spot: Vector { x, y }, height } }
}

test "east is to the right of north, and lower things are lower on the screen" {
  point = facing_north.project(Place { spot: Vector { x: 200.0, y: 1000.0 }, height: 300.0 })
  expect point == Point { x: 600.0, y: 250.0, scale: 0.5, depth: 1000.0 }
}

test "she sees what's ahead, and not what's behind, aside, overhead or too far to read" {
  land = Land(1)
  expect facing_north.sees(land, mark_at(:balloon(0), 0.0, 1000.0, 450.0))
  expect not facing_north.sees(land, mark_at(:balloon(0), 0.0, -1000.0, 400.0))
  expect not facing_north.sees(land, mark_at(:balloon(0), 700.0, 1000.0, 450.0))
  expect not facing_north.sees(land, mark_at(:balloon(0), -700.0, 1000.0, 450.0))
  expect not facing_north.sees(land, mark_at(:balloon(0), 0.0, 300.0, 700.0))
  expect not facing_north.sees(land, mark_at(:balloon(0), 0.0, 2500.0, 450.0))
  expect not facing_north.sees(land, mark_at(:flag, 0.0, 1000.0, 450.0))
  expect facing_north.sees(land, mark_at(:flag, 0.0, 800.0, 450.0))
}

test "a hill hides the smoke in the valley behind it, until she climbs" {
  land = Land(1)
  valley = land.valley_middle(-1500.0)
  smoke = mark_at(:smoke, valley.x, valley.y, 40.0)
  eye = Place { spot: valley - Vector { x: 1300.0 }, height: 236.0 }
  low = Camera { ..facing_north, eye, forward: Vector { x: 1.0 } }
  expect not low.sees(land, smoke)
  expect Camera { ..low, eye: Place { ..eye, height: 750.0 } }.sees(land, smoke)
}

test "the camera stays above the ground, with her balloon in the middle of the picture" (
  night: NightNumber,
  height: Height,
  turn: i8,
  down: i8,
) {
  land = Land(night)
  her = Place { spot: land.home(), height: F64(height) }
  camera = Camera.following(land, her, Gaze {}.turned(F64(turn), F64(down) / 50.0), 1000.0, 600.0)
  expect camera.eye.height > land.height_at(camera.eye.spot) + 20.0
  expect camera.project(her).x.is_near(500.0, 0.01) and camera.project(her).y.is_near(276.0, 0.01)
}

// A mark that's this many meters from the camera, along a line that goes so far to the right and so
// far up for each meter ahead.
fn mark_along(marker: Marker, meters: F64, right: F64, up: F64) -> Mark {
  ahead = meters / (1.0 + right * right + up * up).sqrt()
  mark_at(marker, right * ahead, ahead, 400.0 + up * ahead)
}

test "a marker is read out to its range and no further, wherever it is in the picture" {
  (marker, range) = each((Marker.flag, 900.0), (Marker.smoke, 1500.0), (Marker.balloon(0), 1900.0))
  (right, up) = (each(-0.55, 0.0, 0.55), each(-0.05, 0.0, 0.25))
  expect facing_north.sees(Land(1), mark_along(marker, range - 1.0, right, up))
  expect not facing_north.sees(Land(1), mark_along(marker, range + 1.0, right, up))
}

test "a marker isn't read when it's too near to be painted" {
  (marker, least) = each((Marker.flag, 90.0), (Marker.smoke, 120.0), (Marker.balloon(0), 156.0))
  expect facing_north.sees(Land(1), mark_at(marker, 40.0, least + 1.0, 400.0))
  expect not facing_north.sees(Land(1), mark_at(marker, 40.0, least - 1.0, 400.0))
}

// At 250 meters, a meter is two pixels.
fn flag_at_pixel(x: F64, y: F64) -> Mark {
  mark_at(:flag, (x - 500.0) / 2.0, 250.0, 400.0 - (y - 200.0) / 2.0)
}

test "a marker is read in the middle three fifths, from 8% to 88% of the way down" {
  (x, y, is_seen) = each(
    (201.0, 300.0, true),
    (199.0, 300.0, false),
    (799.0, 300.0, true),
    (801.0, 300.0, false),
    (500.0, 49.0, true),
    (500.0, 47.0, false),
    (500.0, 527.0, true),
    (500.0, 529.0, false),
  )

  expect facing_north.sees(Land(1), flag_at_pixel(x, y)) == is_seen
}

test "a marker isn't read beneath an instrument, and is read just beside it" {
  covers: List<Cover> = [
    Cover { left: 0.0, top: 0.0, right: 300.0, bottom: 100.0 },
    Cover { left: 600.0, top: 150.0, right: 700.0, bottom: 400.0 },
  ]
  (x, y, is_seen) = each(
    (299.0, 99.0, false),
    (601.0, 151.0, false),
    (699.0, 399.0, false),
    (599.0, 300.0, true),
    (701.0, 300.0, true),
    (650.0, 149.0, true),
    (650.0, 401.0, true),
  )

  expect Camera { ..facing_north, covers }.sees(Land(1), flag_at_pixel(x, y)) == is_seen
}

type Degrees = Int where -180 <= it <= 180

test "a place is painted at the angle that it's off her line of sight, whichever way she faces" (
  facing: Degrees,
  aside: Degrees,
  height: Height,
) {
  (bearing, off) = (F64(facing).to_radians(), F64(aside).to_radians() / 3.0)
  eye = Place { spot: Vector { x: 70.0, y: -900.0 }, height: 400.0 }
  camera = Camera { ..facing_north, eye, forward: Vector.along(bearing) }
  spot = eye.spot + Vector { x: 800.0 * (bearing + off).sin(), y: 800.0 * (bearing + off).cos() }
  point = camera.project(Place { spot, height: F64(height) })
  expect point.depth.is_near(800.0 * off.cos(), 1e-6)
  expect point.x.is_near(500.0 + 500.0 * off.tan(), 1e-6)
  expect point.y.is_near(200.0 + 500.0 * (400.0 - F64(height)) / (800.0 * off.cos()), 1e-6)
}

// The least room that there is between the ground and a line of sight, checked every few meters.
fn least_room(land: Land, eye: Place, place: Place) -> F64 {
  rooms = List.filled_by(301, step => {
    share = F64(step) / 300.0
    ground = land.height_at(eye.spot * (1.0 - share) + place.spot * share)
    eye.height * (1.0 - share) + place.height * share - ground
  })

  rooms.min() else panic("there are 301")
}

// A balloon is seen if the line of sight clears the hills, and isn't if it goes 4 m into one. Where
// two valleys meet, the crest is sharp, so both the camera and this test can step over its very
// top.
fn check_the_skyline(night: NightNumber) {
  land = Land(night)
  eye = Place { spot: land.home(), height: 75.0 }
  var hidden = 0, clear = 0
  for degrees in 0..360 by 15 {
    forward = Vector.along(F64(degrees).to_radians())
    camera = Camera { ..facing_north, eye, forward }
    for height in 240..500 by 25 {
      place = Place { spot: eye.spot + forward * 1840.0, height: F64(height) }
      room = least_room(land, eye, place)
      if camera.sees(land, Mark { marker: :balloon(0), place }) {
        expect room > -4.0
        clear += 1
      } else {
        expect room < 1.0
        hidden += 1
      }
    }
  }

  expect hidden > 0 and clear > 0
}

test "the hills all round the launch field hide what's behind them" (night: NightNumber) {
  check_the_skyline(night)
}

test "a narrow ridge hides what's behind it" { check_the_skyline(each(6872, 9998)) }
