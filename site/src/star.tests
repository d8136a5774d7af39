import ./changes { Winds }
import ./dice { NightNumber }
import ./flight { Flight }
import ./glimpses { Glimpses }
import ./wind { Air }

const north = Vector { y: 900.0 }
const on_the_valley_air = Star { layer: :valley, degrees_off: none }

fn toward(degrees: F64) -> Vector { Vector.along(degrees.to_radians()) }

fn line(layer: Layer, wind: Vector) -> Reading {
  Reading { layer, wind, seconds_flown: 1, marker: none }
}

fn Star.is_on(self, layer: Layer, degrees: F64) -> Bool {
  @layer == layer and @degrees_off is some(off) and off.is_near(degrees, 1e-6)
}

test "the star is on the nearest wind, on either side of north, however fast the others blow" {
  chart = [line(:hilltop, toward(30.0) * 9.0), line(:low, toward(350.0)), line(:moon, toward(80.0))]
  expect Star(chart, toward(5.0)).is_on(:low, 15.0)
  expect Star(chart, toward(11.0)).is_on(:hilltop, 19.0)
  expect Star(chart, toward(120.0) * 5000.0).is_on(:moon, 40.0)
  expect Star(chart, toward(170.0)) == on_the_valley_air
}

test "of two winds that are equally near, it's on the lower" {
  side = each(-1.0, 1.0)
  chart = [line(:low, Vector { x: side, y: 2.0 }), line(:high, Vector { x: -2.0 * side, y: 4.0 })]
  expect Star(chart, north).layer == :low and Star(chart.reversed(), north).layer == :low
}

test "a wind that's 45 degrees off is starred, and one that only rounds to 45 isn't" {
  expect Star([line(:low, Vector { x: 2.0, y: 2.0 })], north).is_on(:low, 45.0)
  expect Star([line(:low, toward(45.01))], north) == on_the_valley_air
}

test "the valley air doesn't compete, and has the star when nothing aloft will do" {
  valley = line(:valley, north)
  expect Star([valley, line(:low, toward(40.0))], north).is_on(:low, 40.0)
  expect Star([valley], north) == on_the_valley_air
  expect Star([valley, line(:low, north)], Vector {}) == on_the_valley_air
}

// The ticket's rule, which goes by compass bearings and knows all five winds as they blow now.
fn wind_to_take(air: Air, second: Size, bearing: F64) -> (Layer, F64) {
  offs = Layer.all[1..].map(layer => {
    apart = (air.wind_in(layer, Vector {}, second).bearing().to_degrees() - bearing).abs()
    (layer, min(apart, 360.0 - apart))
  })

  offs.sorted_by(((_, off)) => off)[0]
}

test "with all five winds freshly charted, it's on the best of them as they blow now" (
  number: NightNumber,
  winds: Winds,
) {
  air = Air(number, winds: winds)
  var flight = Flight(air)

  // She climbs through every layer, and sinks through them again after the first change.
  for second in 0..900 {
    flight.advance(air, [], :hold(if second < 720 { 655 } else { 240 }))
  }

  chart = flight.chart(air, Glimpses())
  expect chart.size == 6 and not chart.any(reading => reading.is_in_doubt)
  for bearing in 0..360 {
    (layer, off) = wind_to_take(air, 900, F64(bearing))
    star = Star(chart, toward(F64(bearing)) * 700.0)
    expect if off > 45.0 { star == on_the_valley_air } else { star.is_on(layer, off) }
  }
}

test "a flight on any night starts with the valley air's line, for the star to go to" {
  for number in 1..=9999 {
    air = Air(NightNumber(number))
    expect Flight(air).chart(air, Glimpses()).map(reading => reading.layer) == [:valley]
  }
}
