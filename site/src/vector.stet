import json { Json }
import math { tau }

// A spot on the map, or a velocity across it. x points east and y north, in meters.
pub data Vector is Json { x: F64 = 0.0, y: F64 = 0.0 }
pub Vector is vector

// A place in the air, at a height in meters above the sea.
pub data Place is Json { spot: Vector, height: F64 }

// One meter along a bearing, which is in radians clockwise from north.
pub fn Vector.along(bearing: F64) -> Vector { Vector { x: bearing.sin(), y: bearing.cos() } }

pub fn Vector.bearing(self) -> F64 { @x.atan2(@y).floor_mod(tau) }
pub fn Vector.dot(self, other: Vector) -> F64 { @x * other.x + @y * other.y }
pub fn Vector.length(self) -> F64 { @dot(self).sqrt() }

pub fn Vector.distance_to(self, other: Vector) -> F64 {
  // The claims about reaching a sight and getting home measure by this, as their code does.
  claim identical(
    result,
    ((other.x - @x) * (other.x - @x) + (other.y - @y) * (other.y - @y)).sqrt(),
  )

  (other - self).length()
}

// The angle between two directions, from 0 to 180.
pub fn Vector.degrees_from(self, other: Vector) -> F64 {
  (@x * other.y - @y * other.x).abs().atan2(@dot(other)).to_degrees()
}

// The same direction at another length. A vector of zero has no direction, and stays zero.
pub fn Vector.with_length(self, length: F64) -> Vector {
  if @length() == 0.0 { self } else { self * (length / @length()) }
}

// The length of a straight line through the air.
pub fn Place.distance_to(self, other: Place) -> F64 {
  (across, up) = (other.spot - @spot, other.height - @height)
  (across.dot(across) + up * up).sqrt()
}

// The place that's this share of the way to another.
pub fn Place.toward(self, other: Place, share: F64) -> Place {
  Place { spot: @spot + (other.spot - @spot) * share, height: mix(@height, other.height, share) }
}

// Goes from `from` to `to` as `share` goes from 0 to 1.
pub fn mix(from: F64, to: F64, share: F64) -> F64 { from + (to - from) * share }

// Eases from 0 to 1 as `value` goes from `low` to `high`.
pub fn ease(low: F64, high: F64, value: F64) -> F64 {
  share = ((value - low) / (high - low)).clamp(0.0, 1.0)
  share * share * (3.0 - 2.0 * share)
}

expect Vector { x: 3.0, y: 4.0 }.with_length(10.0) == Vector { x: 6.0, y: 8.0 }
expect Vector { x: -1.0 }.bearing().to_degrees().is_near(270.0, 1e-9)
expect [ease(2.0, 4.0, 1.0), ease(2.0, 4.0, 3.0), ease(2.0, 4.0, 9.0)] == [0.0, 0.5, 1.0]
