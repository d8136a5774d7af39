// Meters from the launch field, as far as any flight can get.
type Far = Int where -50_000 <= it <= 50_000

test "the ground is never below the sea or above the highest hill" (
  night: NightNumber,
  x: Far,
  y: Far,
) {
  land = Land(night)
  expect 0.0 < land.height_at(Vector { x: F64(x), y: F64(y) }) <= highest_hill
}

test "the launch field is dry, and on the valley's floor" (night: NightNumber) {
  land = Land(night)
  expect not land.is_water(land.home())
  expect land.height_at(land.home()) == 30.0
}

test "the river is water, and runs downhill to the south" (night: NightNumber, y: Far) {
  land = Land(night)
  here = land.river_middle(F64(y))
  expect land.is_water(here)
  expect land.height_at(land.river_middle(F64(y) - 1000.0)) < land.height_at(here)
}

test "the way downstream leads from each side valley to the launch field" (night: NightNumber) {
  land = Land(night)
  for valley in land.side_valleys {
    var spot = valley.middle(3000.0)
    for _ in 0..1500 {
      if spot.y <= 0.0 { break }
      next = spot + land.downstream(spot) * 10.0

      // It may brush the foot of a slope on a bend, but it never climbs out.
      expect land.height_at(next) < land.height_at(spot) + 0.5
      spot = next
    }

    expect spot.distance_to(land.home()) < 60.0
  }
}
