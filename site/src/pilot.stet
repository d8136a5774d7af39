// A pilot who knows the winds of the moment, and uses them to get somewhere. The trial flights
// and the other balloons are flown by this one. Nothing depends on it being right, since all it
// gives is orders.
import ./balloon { Height, Order, fastest_climb }
import ./vector { Place, Vector }
import ./wind { Air, Layer, cruising_height, layer_at }

// A pilot thinks again this often, in seconds, and holds the same order in between.
pub const thinking_time = 20

pub fn order_for(layer: Layer) -> Order { :hold(Height(cruising_height(layer))) }

// The layer that best takes a balloon toward a goal. No wind aloft goes south, so the way to a goal
// that's well to the south is down a valley.
pub fn best_layer(air: Air, second: Size, place: Place, goal: Vector) -> Layer {
  way = (goal - place.spot).with_length(1.0)
  if way.y < -0.45 {
    layer_for_valley(air, second, place)
  } else {
    layer_toward(air, second, place, goal)
  }
}

// Getting to another layer takes time, so the nearer ones are preferred.
fn layer_toward(air: Air, second: Size, place: Place, goal: Vector) -> Layer {
  way = (goal - place.spot).with_length(1.0)
  current = Int(layer_at(place.height))
  best = Layer.all[1..].max_by(layer => {
    aim = air.wind_in(layer, place.spot, second).with_length(1.0).dot(way)
    aim - 0.07 * F64((Int(layer) - current).abs())
  })

  best else panic("there are layers aloft")
}

// Sinks if that would end in a valley, and otherwise makes for the river.
fn layer_for_valley(air: Air, second: Size, place: Place) -> Layer {
  below = spot_after_sinking(air, second, place)
  if air.land.height_at(below) < 70.0 { return :valley }
  layer_toward(air, second, place, place.spot + air.land.valley_middle(below.y) - below)
}

// Each layer on the way down has its turn at pushing the balloon.
fn spot_after_sinking(air: Air, second: Size, place: Place) -> Vector {
  var spot = place.spot
  for layer in Layer.all[1..] {
    depth = place.height.clamp(layer.bottom, layer.top) - layer.bottom
    spot = spot + air.wind_in(layer, spot, second) * (depth / fastest_climb)
  }

  spot
}

// Rides the valley air down to the launch field, and lands there.
pub fn order_for_home(air: Air, second: Size, place: Place) -> Order {
  if place.spot.y < air.land.home().y + 130.0 {
    :land
  } else {
    order_for(layer_for_valley(air, second, place))
  }
}
