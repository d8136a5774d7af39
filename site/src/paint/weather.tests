import ../markers { Markers }
import ../outing { share_of_second }
import ../wind { Air }

fn low_in_the_low_drift() -> Place { Place { spot: Vector { x: 50.0, y: 900.0 }, height: 280.0 } }

test "a painted puff of smoke moves with the wind, even as a newer one is let go" {
  air = Air(4)
  trail = Trail(air, low_in_the_low_drift(), 0.5, smoke_seconds)
  before = smoke_puffs(trail, 101.0)[6]
  after = smoke_puffs(trail, 103.0)[7]
  expect (after.place.spot - before.place.spot).distance_to(air.wind_in(:low, Vector {}, 0) * 2.0)
    < 1e-6
}

test "a painted wisp of mist moves with the wind" {
  air = Air(4)
  trail = Trail(air, low_in_the_low_drift(), 0.0, mist_seconds)
  moved = wisps(trail, 11.0)[0].place.spot - wisps(trail, 10.0)[0].place.spot
  expect moved.distance_to(air.wind_in(:low, Vector {}, 0)) < 1e-6
}

test "a painted pennant's tip is downwind of its pole" {
  air = Air(4)
  flag = Flag(air, 0, low_in_the_low_drift())
  tip = pennant(flag, 3.0)[8].spot - flag.top.spot
  expect tip.distance_to(air.wind_in(:low, Vector {}, 0).with_length(34.0)) < 1e-6
}

test "through a change, a painted puff goes with the wind of each moment, and never jumps" {
  air = Air(42, winds: :turning)
  start = Markers {
    smoke: [Trail(air, Place { spot: Vector {}, height: 495.0 }, 0.5, smoke_seconds)],
  }

  // This follows the puff that's let go at 21:09:50, a quarter of a second at a time.
  places = List.filled_by(600, step => {
    (second, time) = (590 + step / 4, 590.0 + F64(step) / 4.0)
    markers = start.during(start.at(air, second).smoke, air, second, share_of_second(time))
    smoke_puffs(markers.smoke[0], time)[step / 10].place
  })

  // It billows out a little in height only, so its spot has just the wind.
  for step in 1..places.size {
    moved = places[step].spot - places[step - 1].spot
    expect moved.distance_to(air.wind_in(:high, Vector {}, 590 + (step - 1) / 4) * 0.25) < 0.02
  }
}
