// How figures are put into words.
import math { tau }
import ./markers { Marker }
import ./vector { Vector }
import ./wind { Layer }

const compass_points: List<Text> = [
  "north", "northeast", "east", "southeast", "south", "southwest", "west", "northwest",
]

pub fn direction(way: Vector) -> Str {
  compass_points[(way.bearing() / tau * 8.0).round().to_int_clamped(0, 8) % 8]
}

// Where a layer's wind is going to. A forecast says where it comes from, but she wants a lift.
pub fn heading(layer: Layer, wind: Vector) -> Str {
  if layer == :valley { "down the valley" } else { direction(wind) }
}

pub fn speed(wind: Vector) -> Text { "{(wind.length() * 3.6).to_fixed(0)} km/h" }

// How far a wind blows to one side of her goal.
pub fn off(degrees: F64) -> Text { "{degrees.to_fixed(0)}° off" }

pub fn height(meters: F64) -> Text { "{meters.to_fixed(0)} m" }

pub fn distance(meters: F64) -> Text {
  tens = (meters / 10.0).round()
  if tens < 100.0 { "{(tens * 10.0).to_fixed(0)} m" } else { "{(meters / 1000.0).to_fixed(1)} km" }
}

// The time of night, this many seconds after the launch at nine.
pub fn clock(seconds: Int) -> Text {
  minutes = 21 * 60 + seconds / 60
  "{(minutes / 60 % 24).zero_pad(2)}:{(minutes % 60).zero_pad(2)}"
}

pub fn duration(seconds: Int) -> Text {
  minutes = seconds / 60
  if minutes == 0 { return "under a minute" }
  if minutes < 60 { "{minutes} min" } else { "{minutes / 60} h {minutes % 60} min" }
}

// How long ago a reading was.
pub fn age(seconds: Int) -> Text {
  if seconds < 60 { "now" } else { "{seconds / 60} min ago" }
}

pub table marker(kind: Marker) -> Str {
  :smoke      => "Smoke"
  :flag       => "A flag"
  :balloon(_) => "Another balloon"
}
