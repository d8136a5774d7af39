import ./changes { Winds }
import ./county { County }
import ./wind { layer_at }

test "the other balloons start in each of the four highest layers" (night: NightNumber) {
  air = Air(night)
  layers = Fleet(night, air).marks(air, 0, 0.0).map(mark => layer_at(mark.place.height))
  expect Layer.all.filter(layer => layers.has(layer)) == [:low, :middle, :high, :moon]
}

test "they start well above the ground" (night: NightNumber) {
  air = Air(night)
  for companion in Fleet(night, air).companions {
    place = companion.balloon.place
    expect place.height > air.land.height_at(place.spot) + 50.0
  }
}

test "they stay in the air, and near the county, all night" {
  night = NightNumber(each(1, 2, 77))
  air = Air(night, winds: each(Winds.all))
  sights = County(night, air.land).sights
  var fleet = Fleet(night, air)
  for second in 0..3 * 60 * 60 { fleet.advance(air, second, sights) }

  for companion in fleet.companions {
    expect not companion.balloon.has_landed
    expect companion.balloon.place.spot.distance_to(Vector { y: 2600.0 }) < 5000.0
  }
}
