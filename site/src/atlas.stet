// The lines of the map, and how it's fitted to a frame.
import ./land { Land }
import ./vector { Place, Vector }
import ./wind { Layer, layer_at }

// A map that's `width` by `height` units, with `middle` at its center and `bearing` at its top.
// `scale` is in units for each meter.
pub data Frame { middle: Vector, bearing: F64, scale: F64, width: F64, height: F64 }

// A frame with north at the top, which has all of these spots well inside it.
pub fn Frame.around(spots: [Vector], width: F64, height: F64) -> Frame {
  (xs, ys) = (spots.map(spot => spot.x), spots.map(spot => spot.y))
  low = Vector { x: xs.min() else 0.0, y: ys.min() else 0.0 }
  high = Vector { x: xs.max() else 0.0, y: ys.max() else 0.0 }
  size = (high - low) * 1.1 + Vector { x: 900.0, y: 700.0 }
  Frame {
    middle: (low + high) / 2.0,
    bearing: 0.0,
    scale: min(width / size.x, height / size.y),
    width,
    height,
  }
}

// How far right of the frame's center, and how far below it, a spot is drawn.
pub fn Frame.offset_of(self, spot: Vector) -> Vector {
  (way, up) = ((spot - @middle) * @scale, Vector.along(@bearing))
  Vector { x: way.x * up.y - way.y * up.x, y: -way.dot(up) }
}

// An SVG transform that puts a drawing in meters where `offset_of` would put its spots.
pub fn Frame.transform(self) -> Text {
  turn = (-@bearing.to_degrees()).to_fixed(1)
  "rotate({turn}) scale({@scale} {-@scale}) translate({(-@middle.x).to_fixed(0)} {(-@middle.y).to_fixed(0)})"
}

// The `points` of an SVG polyline.
pub fn points(spots: [Vector], places: u8 = 0) -> Text {
  spots.map(spot => "{spot.x.to_fixed(places)},{spot.y.to_fixed(places)}").join(" ")
}

pub data Waterways { valley: Text, river: Text, side_valleys: List<Text> }

// The valleys and the river, for `reach` meters north and south of `middle_y`.
pub fn Waterways.new(land: Land, middle_y: F64, reach: F64) -> Waterways {
  ys = List.filled_by(161, i => middle_y + reach * F64(i - 80) / 80.0)
  Waterways {
    valley: points(ys.map(y => land.valley_middle(y))),
    river: points(ys.map(y => land.river_middle(y))),
    side_valleys: land.side_valleys.map(
      valley => points(List.filled_by(29, i => valley.middle(100.0 * F64(i))))
    ),
  }
}

// A part of the track that's all in one layer.
pub data Leg { layer: Layer, spots: List<Vector> }

// Splits a track by layer, and thins it. Each leg starts where the one before it ended.
pub fn legs(track: [Place]) -> List<Leg> {
  var all = List<Leg>(), start = 0
  for end in 1..track.size {
    layer = layer_at(track[start].height)
    if layer_at(track[end].height) == layer and end < track.size - 1 { continue }
    var spots = List<Vector>()
    for second in start..end by 25 { spots.push(track[second].spot) }

    spots.push(track[end].spot)
    all.push(Leg { layer, spots })
    start = end
  }

  all
}
