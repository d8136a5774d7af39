import ../camera { Gaze, Point }
import ../changes { Winds }
import ../county { County }
import ../dice { NightNumber }
import ../fleet { Fleet }
import ../markers { Mark }
import ../vector { Place }
import ../wind { Air }
import ../words

// Whether the painter is given something to paint at this mark, and paints it thickly enough to
// see.
fn is_painted(camera: Camera, markers: Markers, fliers: [Flier], time: F64, mark: Mark) -> Bool {
  var pile = Pile { camera }
  pile.add_markers(markers)
  pile.add_fliers(fliers)
  pile.pieces.any(((_, piece)) => match (mark.marker, piece) {
    (:flag, :flag(flag)) => flag.top == mark.place
    (:balloon(index), :balloon(flier)) => flier.index == index and flier.place == mark.place
    (:smoke, :smoke(index)) => markers.smoke[index].places.has(mark.place)
      and weather.smoke_in_view(camera, markers.smoke[index], time).any(puff => {
        puff.place.distance_to(mark.place) < puff.radius + 5.0 and puff.thickness > 0.04
      })
    else => false
  })
}

// A camera that has a place this far ahead, and this share of the picture's width right of middle.
fn camera_on(
  place: Place,
  bearing: F64,
  depth: F64,
  aside: F64,
  width: F64,
  height: F64,
) -> Camera {
  focal = min(0.88 * height, 1.25 * width)
  spot = place.spot
    - Vector.along(bearing) * depth
    - Vector.along(bearing + 90.0.to_radians()) * (aside * width * depth / focal)
  eye = Place { spot, height: place.height + 0.2 * depth }
  Camera { eye, forward: Vector.along(bearing), width, height, focal, horizon: 0.3 * height }
}

// Looks at some of each kind of mark from all round, at the limits of where it can be read.
fn check_that_the_seen_are_painted(night: NightNumber, time: F64, winds: Winds = :steady) {
  air = Air(night, winds: winds)
  fleet = Fleet(night, air)
  markers = Markers(air, County(night, air.land)).at(air, time.to_int_clamped(0, 9999))
  balloons = fleet.marks(air, 0, 0.5)
  fliers = fleet.fliers(air, 0, 0.5)

  // Smoke is culled by the trail, so the marks to try are those furthest from their chimneys.
  far_smoke = markers.smoke.map(trail => Mark { marker: :smoke, place: trail.places[150] })
  var seen = Set<Text>()
  for mark in markers.marks()[..2] + markers.marks()[14..17] + far_smoke + balloons[..2] {
    for degrees in 0..360 by 45 {
      for depth in [35.0, 60.0, 91.0, 100.0, 121.0, 157.0, 750.0, 1250.0, 1600.0] {
        for (aside, width, height) in [(-0.29, 1280.0, 720.0), (0.29, 390.0, 844.0)] {
          camera = camera_on(mark.place, F64(degrees).to_radians(), depth, aside, width, height)
          if camera.sees(air.land, mark) {
            expect is_painted(camera, markers, fliers, time, mark)
            seen.add(words.marker(mark.marker))
          }
        }
      }
    }
  }

  expect seen.size == 3
}

test "whatever counts as seen is painted" (night: NightNumber, tenths: u16) {
  check_that_the_seen_are_painted(night, F64(tenths) / 10.0)
}

test "smoke that a change has bent is painted wherever it counts as seen" (
  night: NightNumber,
  change: u8,
  gone: u8,
) {
  set_time_limit(120s)
  check_that_the_seen_are_painted(night, F64(600 * (1 + Int(change) % 15) + gone), winds: :turning)
}

test "smoke that's in view is painted when its chimney is behind the camera" {
  check_that_the_seen_are_painted(255, 0.0)
}

fn encloses(outline: [Point], x: F64, y: F64) -> Bool {
  var is_inside = false
  for i, from in outline {
    to = outline[(i + 1) % outline.size]
    if (from.y > y) != (to.y > y)
        and x < from.x + (to.x - from.x) * (y - from.y) / (to.y - from.y) {
      is_inside = not is_inside
    }
  }

  is_inside
}

// The place that's on the line of sight through a pixel, this many meters ahead.
fn along_sight(camera: Camera, x: F64, y: F64, depth: F64) -> Place {
  (aside, down) = ((x - camera.width / 2.0) / camera.focal, (y - camera.horizon) / camera.focal)
  Place {
    spot: camera.eye.spot + (camera.forward + camera.right() * aside) * depth,
    height: camera.eye.height - down * depth,
  }
}

// Whether the line of sight through a pixel meets the box that just holds a field.
fn sight_meets(camera: Camera, x: F64, y: F64, field: Field) -> Bool {
  places = [camera.eye, along_sight(camera, x, y, 1.0)][..] + field.corners
  var enters = 0.0, leaves = 2.0 * view_distance
  for axis in 0..3 {
    values = places.map(place => [place.spot.x, place.spot.y, place.height][axis])
    depths = values[2..].map(value => (value - values[0]) / (values[1] - values[0]))
    enters = max(enters, depths.min() else panic("a field has corners"))
    leaves = min(leaves, depths.max() else panic("a field has corners"))
  }

  enters <= leaves
}

type Across = Int where -700 <= it <= 700
type Along = Int where -1000 <= it <= 5000

// The camera when she's low over the main valley or its sides, which brings it close to the hills.
fn camera_in_valley(
  land: Land,
  across: Across,
  along: Along,
  up: u8,
  gaze: Gaze,
  is_phone: Bool,
) -> Camera {
  spot = land.valley_middle(F64(along)) + Vector { x: F64(across) }
  (width, height) = if is_phone { (390.0, 844.0) } else { (1920.0, 900.0) }
  Camera.following(
    land,
    Place { spot, height: land.height_at(spot) + F64(up) },
    gaze,
    width,
    height,
  )
}

fn check_the_ground(
  number: NightNumber,
  across: Across,
  along: Along,
  up: u8,
  down: i8,
  is_phone: Bool,
) {
  night = Night(number)
  var patchwork = Patchwork()
  for turn in 1..=6 {
    gaze = Gaze {}.turned(F64(turn), F64(down) / 250.0)
    camera = camera_in_valley(night.air.land, across, along, up, gaze, is_phone)
    var pile = Pile { camera }
    pile.add_fields(night, edit patchwork)
    var near = List<(Frozen<Field>, List<Point>)>()
    for (_, piece) in pile.pieces {
      if piece is :field(field) and camera.depth_of(field.middle.spot) < 900.0 {
        near.push((field, camera.outline(field.corners)))
      }
    }

    for pixel in 0..81 {
      (x, y) = (camera.width * F64(pixel % 9) / 8.0, camera.height * F64(pixel / 9) / 8.0)
      var is_ground = false
      for (field, outline) in near {
        if not encloses(outline, x, y) { continue }
        expect sight_meets(camera, x, y, field)
        is_ground = true
      }

      // A line of sight that gets below the sea has met the ground on its way.
      expect is_ground or along_sight(camera, x, y, 700.0).height > 0.0
    }
  }
}

test "the ground is painted where a line of sight meets it, and nowhere else" (
  number: NightNumber,
  across: Across,
  along: Along,
  up: u8,
  down: i8,
  is_phone: Bool,
) {
  set_time_limit(120s)
  check_the_ground(number, across, along, up, down, is_phone)
}

test "a slope that's close beside the camera has no hole in it" {
  check_the_ground(9997, -144, 4901, 46, 0, false)
}
