import ../wind { Air }

fn low_in_the_low_drift() -> Place { Place { spot: Vector { x: 50.0, y: 900.0 }, height: 280.0 } }

test "a painted puff of smoke moves with the wind, even as a newer one is let go" {
  air = Air(4)
  trail = Trail(air, low_in_the_low_drift(), 0.5, smoke_seconds)
  before = smoke_puffs(trail, 101.0)[6]
  after = smoke_puffs(trail, 103.0)[7]
  expect (after.place.spot - before.place.spot).distance_to(air.wind_in(:low, Vector {}, 0) * 2.0)
    < 1e-6
}

test "a painted wisp of mist moves with the wind" {
  air = Air(4)
  trail = Trail(air, low_in_the_low_drift(), 0.0, mist_seconds)
  moved = wisps(trail, 11.0)[0].place.spot - wisps(trail, 10.0)[0].place.spot
  expect moved.distance_to(air.wind_in(:low, Vector {}, 0)) < 1e-6
}

test "a painted pennant's tip is downwind of its pole" {
  air = Air(4)
  flag = Flag(air, low_in_the_low_drift())
  tip = pennant(flag, 3.0)[8].spot - flag.top.spot
  expect tip.distance_to(air.wind_in(:low, Vector {}, 0).with_length(34.0)) < 1e-6
}
