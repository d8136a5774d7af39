import ./dice { NightNumber }
import ./wind { Layer, cruising_height, layer_at }

fn Balloon.after_seconds(self, air: Air, order: Order, seconds: Int) -> Balloon {
  var balloon = self
  for _ in 0..seconds { balloon = balloon.after(air, 0, order) }

  balloon
}

test "it settles at the height that's asked for, and then keeps pace with that layer" (
  night: NightNumber,
  layer: Layer,
) {
  air = Air(night)
  height = Height(cruising_height(layer))
  settled = Balloon.at_launch(air).after_seconds(air, :hold(height), 320)

  // The hilltop breeze may have to be left for a hill that's in the way.
  expect layer_at(settled.place.height) == layer
  expect layer == :hilltop or settled.place.height.is_near(F64(height), 1.0)

  moved = settled.after(air, 0, :hold(height)).place.spot - settled.place.spot
  expect moved.distance_to(air.wind_in(layer, settled.place.spot, 0)) < 1e-6
}

test "however it's flown, it stays well clear of the ground until it's told to land" (
  night: NightNumber,
  heights: List<Height>,
) {
  air = Air(night)
  var balloon = Balloon.at_launch(air).after_seconds(air, :hold(lowest_height), 40)
  for height in heights[..min(heights.size, 8)] {
    for _ in 0..150 {
      balloon = balloon.after(air, 0, :hold(height))
      expect balloon.place.height > air.land.height_at(balloon.place.spot) + 10.0
    }
  }
}

type NearRiver = Int where -3000 <= it <= 6000

test "a landing that begins over the river ends on dry land within ten minutes" (
  night: NightNumber,
  y: NearRiver,
  height: Height,
) {
  air = Air(night)
  start = Balloon {
    place: Place { spot: air.land.river_middle(F64(y)), height: F64(height) + 20.0 },
  }

  end = start.after_seconds(air, :land, 600)
  expect end.has_landed and not air.land.is_water(end.place.spot)
  expect end.place.height == air.land.height_at(end.place.spot)
}

test "a landing in a side valley doesn't end in its brook" {
  air = Air(1)
  valley = air.land.side_valleys[0]
  spot = valley.middle(each(900.0, 1200.0, 1500.0, 1800.0))
  start = Balloon { place: Place { spot, height: air.land.height_at(spot) + clearance } }
  end = start.after_seconds(air, :land, 600)
  brook = valley.middle((end.place.spot.x - valley.mouth.x).abs())
  expect end.has_landed and end.place.spot.distance_to(brook) > 2.0
}

type UpSideValley = Int where 0 <= it <= 3500

test "a landing that begins over a brook ends on dry land within ten minutes" (
  night: NightNumber,
  out: UpSideValley,
  up: u8,
) {
  air = Air(night)
  for valley in air.land.side_valleys {
    spot = valley.middle(F64(out))
    start = Balloon { place: Place { spot, height: air.land.height_at(spot) + F64(up) } }
    end = start.after_seconds(air, :land, 600)
    expect end.has_landed and not air.land.is_water(end.place.spot)
  }
}

test "between steps, it's drawn on the way to its next place" {
  air = Air(7)
  balloon = Balloon.at_launch(air).after_seconds(air, :hold(500), 60)
  expect balloon.place_after(air, 0, 0.0) == balloon.place
  expect balloon.place_after(air, 0, 1.0).spot == balloon.after(air, 0, :hold(500)).place.spot
}
