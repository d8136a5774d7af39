import ../camera { Gaze }
import ../county { County }
import ../dice { NightNumber }
import ../fleet { Fleet }
import ../markers { Mark }
import ../vector { Place }
import ../wind { Air }
import ../words

// Whether the painter is given something to paint at this mark, and paints it thickly enough to
// see.
fn is_painted(camera: Camera, markers: Markers, fliers: [Flier], time: F64, mark: Mark) -> Bool {
  var pile = Pile { camera }
  pile.add_markers(Markers { ..markers, mist: [] }, time)
  pile.add_fliers(fliers)
  pile.pieces.any(((_, piece)) => match (mark.marker, piece) {
    (:flag, :flag(flag)) => flag.top == mark.place
    (:balloon(index), :balloon(flier)) => flier.index == index and flier.place == mark.place
    (:smoke, :smoke(index)) => markers.smoke[index].places.has(mark.place)
      and weather.smoke_in_view(camera, markers.smoke[index], time).any(puff => {
        puff.place.distance_to(mark.place) < puff.radius + 5.0 and puff.thickness > 0.04
      })
    else => false
  })
}

// A camera that has a place this far ahead, and this share of the picture's width right of middle.
fn camera_on(
  place: Place,
  bearing: F64,
  depth: F64,
  aside: F64,
  width: F64,
  height: F64,
) -> Camera {
  focal = min(0.88 * height, 1.25 * width)
  spot = place.spot
    - Vector.along(bearing) * depth
    - Vector.along(bearing + 90.0.to_radians()) * (aside * width * depth / focal)
  eye = Place { spot, height: place.height + 0.2 * depth }
  Camera { eye, forward: Vector.along(bearing), width, height, focal, horizon: 0.3 * height }
}

// Looks at some of each kind of mark from all round, at the limits of where it can be read.
fn check_that_the_seen_are_painted(night: NightNumber, time: F64) {
  air = Air(night)
  fleet = Fleet(night, air)
  (markers, balloons) = (Markers(air, County(night, air.land)), fleet.marks(air, 0.5))
  fliers = fleet.fliers(air, 0.5)

  // Smoke is culled by the trail, so the marks to try are those furthest from their chimneys.
  far_smoke = markers.smoke.map(trail => Mark { marker: :smoke, place: trail.places[150] })
  var seen = Set<Text>()
  for mark in markers.marks()[..2] + markers.marks()[14..17] + far_smoke + balloons[..2] {
    for degrees in 0..360 by 45 {
      for depth in [35.0, 60.0, 91.0, 100.0, 121.0, 157.0, 750.0, 1250.0, 1600.0] {
        for (aside, width, height) in [(-0.29, 1280.0, 720.0), (0.29, 390.0, 844.0)] {
          camera = camera_on(mark.place, F64(degrees).to_radians(), depth, aside, width, height)
          if camera.sees(air.land, mark) {
            expect is_painted(camera, markers, fliers, time, mark)
            seen.add(words.marker(mark.marker))
          }
        }
      }
    }
  }

  expect seen.size == 3
}

test "whatever counts as seen is painted" (night: NightNumber, tenths: u16) {
  check_that_the_seen_are_painted(night, F64(tenths) / 10.0)
}

test "smoke that's in view is painted when its chimney is behind the camera" {
  check_that_the_seen_are_painted(255, 0.0)
}
