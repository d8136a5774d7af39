// Paints the smoke, the mist and the flags, just where the wind has put them.
import browser
import ../camera { Camera, least_depth }
import ../markers { Flag, Trail, flagpole_length, mist_seconds, smoke_seconds }
import ../vector { Place, Vector, ease, mix }
import ./color { rgb }
import ./painter { Painter, haziness_from }
import ./scatter { scatter }

// Puffs are let go this many seconds apart.
const smoke_gap = 2.5
const mist_gap = 80.0

// A soft ball of smoke or mist. `thickness` is from 0 to 1.
pub data Puff { place: Place, radius: F64, thickness: F64 }

// The smoke that's on a trail now. Each puff is a second older each second, so it's seen to move at
// the wind's own speed. It keeps to one side of the trail all its life, which makes the smoke
// billow.
fn smoke_puffs(trail: Trail, time: F64) -> List<Puff> {
  lifetime = F64(smoke_seconds)
  newest = (time / smoke_gap).floor().to_int_clamped()
  List.filled_by((lifetime / smoke_gap).to_int_clamped(0, 99), n => {
    age = time.floor_mod(smoke_gap) + F64(n) * smoke_gap
    (middle, share) = (trail.at(age), age / lifetime)
    aside = Vector.along(F64(newest - n) * 0.9) * (7.0 * scatter(newest - n, 0, 1))
    Puff {
      place: Place { spot: middle.spot + aside, height: middle.height + aside.x * share },
      radius: mix(8.0, 34.0, share) * mix(0.6, 1.4, scatter(newest - n, 0, 2)),
      thickness: mix(0.5, 0.16, share.sqrt()) * mix(0.3, 1.4, scatter(newest - n, 0, 3))
        * (1.0 - ease(0.86, 1.0, share)),
    }
  })
}

// The puffs that show, each as thick as it looks from the camera. Smoke fades into the haze, and as
// it comes close. It's at half strength where it gets too close to read.
pub fn smoke_in_view(camera: Camera, trail: Trail, time: F64) -> List<Puff> {
  clearness = 1.0 - haziness_from(camera, trail.places[0].spot)
  if clearness < 0.2 { return [] }
  var puffs = smoke_puffs(trail, time)
  for edit puff in puffs {
    beyond = camera.depth_of(puff.place.spot) - least_depth(:smoke)
    puff.thickness *= ease(0.2, 0.9, clearness) * ease(-80.0, 80.0, beyond)
  }

  puffs.retain(puff => puff.thickness > 0.01)
  puffs
}

pub fn paint_smoke(painter: Painter, trail: Trail) {
  for puff in smoke_in_view(painter.camera, trail, painter.time) {
    point = painter.camera.project(puff.place)
    painter.puff(point.x, point.y, puff.radius * point.scale, :smoke, puff.thickness)
  }
}

// The wisps of mist that are on a trail now. Each forms at its start and melts away at its end.
pub fn wisps(trail: Trail, time: F64) -> List<Puff> {
  lifetime = F64(mist_seconds)
  List.filled_by((lifetime / mist_gap).to_int_clamped(0, 9), n => {
    age = (time + trail.places[0].spot.y + F64(n) * mist_gap).floor_mod(lifetime)
    Puff {
      place: trail.at(age),
      radius: 190.0,
      thickness: 0.26 * ease(0.0, 60.0, min(age, lifetime - age)),
    }
  })
}

pub fn paint_wisp(painter: Painter, wisp: Puff) {
  point = painter.camera.project(wisp.place)
  clearness = 1.0 - painter.haziness(wisp.place.spot)
  opacity = wisp.thickness * clearness * ease(150.0, 600.0, point.depth)
  if opacity > 0.01 {
    painter.puff(point.x, point.y, wisp.radius * point.scale, :smoke, opacity, squash: 0.17)
  }
}

// The outline of a pennant, which streams out downwind and ripples more toward its tip.
fn pennant(flag: Flag, time: F64) -> List<Place> {
  edges = [1.0, -1.0].map(edge => List.filled_by(9, step => {
    out = F64(step) / 8.0
    ripple = 1.8 * out * (7.0 * out - time * 0.6).sin()
    height = flag.top.height - 5.0 + ripple + edge * 5.0 * (1.0 - out)
    Place { spot: flag.top.spot + flag.wind.with_length(34.0 * out), height }
  }))

  edges[0] + edges[1].reversed()
}

pub fn paint_flag(painter: Painter, flag: Flag) {
  (camera, spot) = (painter.camera, flag.top.spot)
  top = camera.project(flag.top)
  foot = camera.project(Place { spot, height: flag.top.height - flagpole_length })
  painter.line([foot, top], painter.hazed(rgb(170.0, 176.0, 200.0), spot), 0.9 * top.scale)
  cloth = pennant(flag, painter.time).map(place => camera.project(place))
  painter.polygon(cloth, painter.hazed(rgb(255.0, 112.0, 96.0), spot))
}
