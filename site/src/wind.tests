import ./land

test "the layers are stacked with no gaps, and only the valleys reach into the lowest" {
  for i in 1..Layer.all.size { expect Layer.all[i].bottom == Layer.all[i - 1].top }

  expect Layer.valley.top < land.upland_height
  expect Layer.hilltop.top > land.highest_hill
}

test "each layer aloft blows its own way, and none toward the south" (night: NightNumber) {
  air = Air(night)
  headings = Layer.all[1..].map(layer => air.wind_in(layer, Vector {}).with_length(1.0))
  for i, heading in headings {
    expect heading.y > -0.4
    for other in headings[..i] { expect heading.dot(other) < 25.0.to_radians().cos() }
  }
}

test "the valley air blows south over the launch field" (night: NightNumber) {
  air = Air(night)
  expect air.wind_at(Place { spot: air.land.home(), height: 60.0 }).y < -2.5
}
