// What she can see. The camera hangs behind the balloon, and both the painter and the wind chart
// go by it. It looks down by shifting the horizon and not by tipping, so uprights stay upright.
import json { Json }
import math { tau }
import ./land { Land }
import ./markers { Mark, Marker }
import ./vector { Place, Vector }

// The way she's looking: a bearing, and how steeply down, in meters for each meter ahead.
pub data Gaze is Json { bearing: F64 = 0.0, tilt: F64 = 0.17 }

pub fn Gaze.turned(self, by: F64, down: F64) -> Gaze {
  Gaze { bearing: (@bearing + by).floor_mod(tau), tilt: (@tilt + down).clamp(-0.2, 0.6) }
}

// A turn that goes on by itself. The higher `briskness` is, the sooner it's over.
pub data Turning is Json { bearing: F64, briskness: F64 }

// A point on the screen, in pixels from its top left corner. `scale` is in pixels for each meter,
// and `depth` is how many meters ahead of the camera it is.
pub data Point { x: F64, y: F64, scale: F64, depth: F64 }

// A part of the screen that's beneath an instrument or a notice, in pixels.
pub data Cover is Json { left: F64, top: F64, right: F64, bottom: F64 }

fn Cover.hides(self, point: Point) -> Bool {
  @left <= point.x <= @right and @top <= point.y <= @bottom
}

// `focal` is how many pixels wide a thing looks, if it's as wide as it is far away.
pub data Camera is Json {
  eye: Place,
  forward: Vector,
  width: F64,
  height: F64,
  focal: F64,
  horizon: F64,
  covers: List<Cover> = [],
  // Her balloon's place, if the camera is following it.
  her: Place? = none,
}

// Nothing is drawn closer to the camera than this. A steep slope in the corner of a wide window can
// be under 30 meters ahead.
pub const nearest = 10.0

// The balloon is drawn this share of the way down the screen.
const balloon_row = 0.46

// It backs away as she climbs, to keep the ground beneath her in the picture.
pub fn Camera.following(land: Land, her: Place, gaze: Gaze, width: F64, height: F64) -> Camera {
  distance = 330.0 + 1.6 * her.height
  (eye, tilt) = eye_behind(land, her, gaze, distance)
  focal = min(0.88 * height, 1.25 * width)
  horizon = balloon_row * height - tilt * focal
  Camera { eye, forward: Vector.along(gaze.bearing), width, height, focal, horizon, her }
}

// A camera for a sketch of something on the ground.
pub fn Camera.close_up(land: Land, spot: Vector, bearing: F64, width: F64, height: F64) -> Camera {
  (eye, tilt) = eye_behind(land, land.place_at(spot), Gaze { bearing, tilt: 0.28 }, 430.0)
  focal = 1.15 * width
  horizon = 0.7 * height - tilt * focal
  Camera { eye, forward: Vector.along(bearing), width, height, focal, horizon }
}

// Where to look at a place from, and how steeply. The eye rises if a hill would be in its way.
fn eye_behind(land: Land, place: Place, gaze: Gaze, distance: F64) -> (Place, F64) {
  forward = Vector.along(gaze.bearing)
  var tilt = gaze.tilt
  for step in 3..=10 {
    back = distance * F64(step) / 10.0
    ground = land.height_at(place.spot - forward * back)
    tilt = max(tilt, (ground - place.height) / back + 45.0 / distance)
  }

  (Place { spot: place.spot - forward * distance, height: place.height + tilt * distance }, tilt)
}

pub fn Camera.right(self) -> Vector { Vector { x: @forward.y, y: -@forward.x } }

pub fn Camera.depth_of(self, spot: Vector) -> F64 {
  (spot.x - @eye.spot.x) * @forward.x + (spot.y - @eye.spot.y) * @forward.y
}

// A place that's behind `nearest` is put where it would be if it were that far ahead. So a shape
// that may reach behind the camera needs `outline`.
pub fn Camera.project(self, place: Place) -> Point {
  depth = @depth_of(place.spot)
  across = (place.spot.x - @eye.spot.x) * @forward.y - (place.spot.y - @eye.spot.y) * @forward.x
  scale = @focal / max(depth, nearest)
  Point {
    x: @width / 2.0 + across * scale,
    y: @horizon + (@eye.height - place.height) * scale,
    scale,
    depth,
  }
}

// Where a shape or a line with these corners is on the screen, once it's cut off at `nearest`.
pub fn Camera.outline(self, corners: [Place]) -> List<Point> {
  // Nothing that's behind the camera is painted in front of it, and no corner that's ahead is lost.
  claim every point in result { point.depth >= nearest }
  claim every corner in corners {
    if @depth_of(corner.spot) >= nearest {
      any point in result { identical(point, @project(corner)) }
    }
  }

  var points = List<Point>()
  for i, corner in corners {
    (point, next) = (@project(corner), corners[(i + 1) % corners.size])
    next_depth = @depth_of(next.spot)
    if point.depth >= nearest { points.push(point) }
    if (point.depth >= nearest) != (next_depth >= nearest) {
      cut = corner.toward(next, (nearest - point.depth) / (next_depth - point.depth))
      points.push(Point { ..@project(cut), depth: nearest })
    }
  }

  points
}

// How tall her balloon is painted, in pixels. The camera backs away as she climbs, and she would
// dwindle to a dot if she were to scale.
pub fn Camera.her_size(self, her: Place) -> F64 { 46.8 * @project(her).scale + 0.13 * @focal }

// Whether a marker is behind an oval that just holds her envelope. A trail of smoke is painted all
// at once, at its chimney's depth, so even a part that's nearer than her may be covered.
fn Camera.is_behind_her(self, marker: Marker, point: Point) -> Bool {
  her = @her else return false
  (foot, size) = (@project(her), @her_size(her))
  across = (point.x - foot.x) / size / 0.37
  up = ((foot.y - point.y) / size - 0.6) / 0.42
  across * across + up * up <= 1.0 and (point.depth >= foot.depth or marker == :smoke)
}

// How far from the camera a marker can be read, in meters along a straight line.
table reading_range(marker: Marker) -> F64 {
  :flag       => 900.0
  :smoke      => 1500.0
  :balloon(_) => 1900.0
}

// A marker that's less than this many meters ahead of the camera would fill the picture, so it's
// left out or fades away.
pub table least_depth(marker: Marker) -> F64 {
  :flag       => 90.0
  :smoke      => 120.0
  :balloon(_) => 156.0
}

// Both the painter and the wind chart ask this, so that she can't read what isn't painted.
pub fn Camera.is_far_enough(self, marker: Marker, place: Place) -> Bool {
  @depth_of(place.spot) >= least_depth(marker)
}

// She sees a mark if it's painted and near enough to read, is toward the middle of the picture,
// and isn't beneath an instrument, or behind her own balloon or a hill.
pub fn Camera.sees(self, land: Land, mark: Mark) -> Bool {
  claim result == is_seen(self, land, mark)

  point = @project(mark.place)
  @is_far_enough(mark.marker, mark.place)
    and @eye.distance_to(mark.place) <= reading_range(mark.marker)
    and 0.2 * @width < point.x < 0.8 * @width
    and 0.08 * @height < point.y < 0.88 * @height
    and not @covers.any(cover => cover.hides(point))
    and not @is_behind_her(mark.marker, point)
    and @has_clear_view(land, mark.place)
}

// What README.md means by "seen". It spells out its own limits, so that a slip in the code's can't
// change it too.
pub spec fn is_seen(camera: Camera, land: Land, mark: Mark) -> Bool {
  opaque

  (eye, place, point) = (camera.eye, mark.place, camera.project(mark.place))
  (east, north) = (place.spot.x - eye.spot.x, place.spot.y - eye.spot.y)
  up = place.height - eye.height
  meters = (east * east + north * north + up * up).sqrt()
  is_in_range = match mark.marker {
    :flag => point.depth >= 90.0 and meters <= 900.0
    :smoke => point.depth >= 120.0 and meters <= 1500.0
    :balloon(_) => point.depth >= 156.0 and meters <= 1900.0
  }

  is_behind_hers = if camera.her is some(her) {
    (foot, size) = (camera.project(her), camera.her_size(her))
    (x, y) = ((point.x - foot.x) / size / 0.37, ((foot.y - point.y) / size - 0.6) / 0.42)
    x * x + y * y <= 1.0 and (point.depth >= foot.depth or mark.marker == :smoke)
  } else {
    false
  }

  is_in_range
    and not is_behind_hers
    and 0.2 * camera.width < point.x < 0.8 * camera.width
    and 0.08 * camera.height < point.y < 0.88 * camera.height
    and (not any cover in camera.covers {
      cover.left <= point.x <= cover.right and cover.top <= point.y <= cover.bottom
    })
    and every step in 1..96 {
      between = eye.toward(place, F64(step) / 96.0)
      not (between.height < land.height_at(between.spot))
    }
}

// The ground is tried at least every 20 meters, so only the very top of a ridge can be missed.
fn Camera.has_clear_view(self, land: Land, place: Place) -> Bool {
  for step in 1..96 {
    between = @eye.toward(place, F64(step) / 96.0)
    if between.height < land.height_at(between.spot) { return false }
  }

  true
}
