import ./balloon { Balloon }
import ./dice { NightNumber }
import ./wind { Layer, layer_at }

fn markers_of(night: NightNumber, air: Air) -> Markers { Markers(air, County(night, air.land)) }

// How far her balloon would go in a second, if it were here.
fn her_drift(air: Air, place: Place) -> Vector {
  Balloon { place }.after(air, 0, :hold(400)).place.spot - place.spot
}

test "smoke, mist and flags all go the way that her balloon would" {
  night = NightNumber(each(1, 2, 77, 9999))
  air = Air(night)
  markers = markers_of(night, air)
  for flag in markers.flags {
    expect flag.wind.distance_to(her_drift(air, flag.top)) < 1e-6
  }

  for trail in markers.smoke + markers.mist {
    for age in 0..trail.places.size - 1 {
      moved = trail.at(F64(age) + 0.5).spot - trail.at(F64(age)).spot
      expect (moved * 2.0).distance_to(her_drift(air, trail.places[age])) < 1e-6
    }
  }
}

test "the smoke by the launch field bends where it leaves the valley air" {
  air = Air(1)
  trail = markers_of(1, air).smoke[0].places
  expect layer_at(trail[0].height) == :valley and layer_at(trail[100].height) == :hilltop

  // The village is on the east slope, so its smoke first slides southwest, toward the river.
  slide = trail[10].spot - trail[0].spot
  expect slide.x < -10.0 and slide.y < -10.0 and slide.length().is_near(30.0, 0.1)
  expect (trail[100].spot - trail[90].spot).distance_to(air.wind_in(:hilltop, Vector {}, 0) * 10.0)
    < 1e-6
}

test "mist stays in the valley air" (night: NightNumber) {
  for trail in valley_mist(Air(night)) {
    expect trail.places.all(place => layer_at(place.height) == Layer.valley)
  }
}
