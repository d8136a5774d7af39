test "a county has two sights of each kind, and no name twice" (night: NightNumber) {
  county = County(night, Land(night))
  for kind in Kind.all { expect county.sights.count(sight => sight.kind == kind) == 2 }

  names = county.sights.map(sight => sight.name) + county.villages.map(village => village.name)
  expect Set.of(names).size == 16 + village_count
}

test "only the ferries are on the water" (night: NightNumber) {
  land = Land(night)
  county = County(night, land)
  for sight in county.sights { expect land.is_water(sight.spot) == (sight.kind == :ferry) }
  for village in county.villages { expect not land.is_water(village.spot) }
}

test "no sight stands in a brook on night 32" {
  land = Land(32)
  expect County(32, land).sights.all(sight => sight.kind == :ferry or not land.is_water(sight.spot))
}

test "no two sights are within reach at once, and none from the launch field" (night: NightNumber) {
  land = Land(night)
  sights = County(night, land).sights
  for i, sight in sights {
    expect not sight.is_under(land.home())
    for other in sights[..i] { expect sight.spot.distance_to(other.spot) > 2.0 * reach }
  }
}

test "a sight is within reach up to 240 meters away" {
  sight = Sight { kind: :fair, name: "Elmby Fair", note: "", spot: Vector { x: 100.0, y: 50.0 } }
  expect sight.is_under(Vector { x: 100.0, y: 290.0 })
  expect not sight.is_under(Vector { x: 341.0, y: 50.0 })
}

test "each sight has a sentence of its own" (night: NightNumber) {
  sights = County(night, Land(night)).sights
  expect Set.of(sights.map(sight => sight.note)).size == sights.size
}
