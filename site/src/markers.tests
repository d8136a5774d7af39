import ./balloon { Balloon }
import ./dice { NightNumber }
import ./night { Night }
import ./outing { Outing }
import ./wind { Layer, layer_at }

fn markers_of(night: NightNumber, air: Air) -> Markers { Markers(air, County(night, air.land)) }

// How far her balloon would go in a second, if it were here.
fn her_drift(air: Air, place: Place, second: Size = 0) -> Vector {
  Balloon { place }.after(air, second, :hold(400)).place.spot - place.spot
}

test "smoke, mist and flags all go the way that her balloon would" {
  night = NightNumber(each(1, 2, 77, 9999))
  air = Air(night)
  markers = markers_of(night, air)
  for flag in markers.flags {
    expect flag.wind.distance_to(her_drift(air, flag.top)) < 1e-6
  }

  for trail in markers.smoke + valley_mist(air) {
    for age in 0..trail.places.size - 1 {
      moved = trail.at(F64(age) + 0.5).spot - trail.at(F64(age)).spot
      expect (moved * 2.0).distance_to(her_drift(air, trail.places[age])) < 1e-6
    }
  }
}

test "the smoke by the launch field bends where it leaves the valley air" {
  air = Air(1)
  trail = markers_of(1, air).smoke[0].places
  expect layer_at(trail[0].height) == :valley and layer_at(trail[100].height) == :hilltop

  // The village is on the east slope, so its smoke first slides southwest, toward the river.
  slide = trail[10].spot - trail[0].spot
  expect slide.x < -10.0 and slide.y < -10.0 and slide.length().is_near(30.0, 0.1)
  expect (trail[100].spot - trail[90].spot).distance_to(air.wind_in(:hilltop, Vector {}, 0) * 10.0)
    < 1e-6
}

test "mist stays in the valley air" (night: NightNumber) {
  for trail in valley_mist(Air(night)) {
    expect trail.places.all(place => layer_at(place.height) == Layer.valley)
  }
}

// She has waited a real minute, and has ridden night 42's trial flight to this second.
fn riding_until(second: Size) -> Outing {
  var outing = Outing(Night(42, winds: :turning))
  for _ in 0..600 { outing.advance(:land) }

  outing.launch(600.0)
  while outing.flight.seconds() < second { ride_on(edit outing) }

  outing
}

fn ride_on(edit outing: Outing) {
  outing.advance(outing.night.tour?.orders[outing.flight.seconds()] else panic("there's no tour"))
}

test "in each second from 21:10 to 21:15, every puff, flag and other balloon has her wind" {
  set_time_limit(120s)
  var outing = riding_until(600)
  air = outing.night.air
  for second in 600..900 {
    (before, fleet) = (outing.markers(0.0), outing.fleet)
    for flag in before.flags {
      expect flag.wind.distance_to(her_drift(air, flag.top, second: second)) < 1e-6
    }

    ride_on(edit outing)
    var moves = List<(Place, Place)>()
    for i, other in fleet.companions {
      moves.push((other.balloon.place, outing.fleet.companions[i].balloon.place))
    }

    for i, trail in outing.markers(0.0).smoke + outing.night.mist {
      earlier = before.smoke.get(i) else trail
      for age in 1..trail.places.size { moves.push((earlier.places[age - 1], trail.places[age])) }
    }

    for (from, to) in moves {
      expect (to.spot - from.spot).distance_to(her_drift(air, from, second: second)) < 1e-6
    }
  }

  expect outing.smoke != outing.night.markers.smoke
}

test "a flag swings round as its layer turns" {
  air = Air(42, winds: :turning)
  markers = Markers { flags: [Flag(air, 0, Place { spot: Vector {}, height: 500.0 })] }
  degrees = [600, 630, 660, 720].map(
    second => markers.at(air, second).flags[0].wind.bearing().to_degrees().round()
  )
  expect degrees == [320.0, 306.0, 293.0, 265.0]
}

test "the markers of a moment gone by are the very ones that were out at that moment" {
  second = each(0, 100, 660, 800, 1290, 1850, 2500)
  outing = riding_until(second)
  expect outing.night.markers.at(outing.night.air, second) == outing.markers(0.0)
}

test "on a steady night, the smoke and flags stay just as they were" (
  night: NightNumber,
  second: u16,
  part: u8,
) {
  air = Air(night)
  markers = markers_of(night, air)
  expect markers.during(markers.smoke, air, second, Share(F64(part) / 256.0)) == markers
}

test "a ring finds its own part of its own trail again, however that has bent" (
  night: NightNumber,
) {
  air = Air(night, winds: :turning)
  markers = markers_of(night, air)
  later = markers.at(air, 700)
  for i, trail in markers.smoke {
    expect later.smoke_once_at(trail.places[150]) == later.smoke[i].places[150]
  }
}
