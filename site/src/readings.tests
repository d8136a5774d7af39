import ./balloon { Height }
import ./camera { Gaze }
import ./chart { Line, chart_of }
import ./night { Night }
import ./testing/voyages { camera_behind, fly_until, set_off }
import ./vector { Place }

// On night 42, the change at 21:10 turns the High drift from 320 degrees to 265, and the Middle
// drift the other way. She's in the Hilltop breeze, and sees only the balloons that she's shown.
type Watch { air: Air, flight: Flight, notes: WindNotes = WindNotes() }

fn Watch.new() -> Watch {
  air = Air(42, winds: :turning)
  Watch { flight: Flight(air), air }
}

fn Watch.fly_until(edit self, second: Size) {
  while @flight.seconds() < second { @flight.advance(@air, [], :hold(260)) }
}

fn Watch.see(edit self, height: F64, second: Size) {
  @fly_until(second)
  her = @flight.balloon.place
  camera = camera_behind(@air, her, Gaze {})
  place = Place { spot: her.spot + Vector { x: 400.0, y: 900.0 }, height }
  marks = [Mark { marker: :balloon(0), place }]
  expect camera.sees(@air.land, marks[0])
  @flight.look(@air, camera, marks)
  @notes.look(@air, @flight, camera, marks)
}

// A line's degrees, the second of its reading, and whether it's in doubt.
fn Watch.line(self, layer: Layer) -> (F64, Size?, Bool) {
  line = chart_of(@flight, @air, @notes).first_where(line => line.layer == layer)
    else panic("it isn't charted")
  (line.wind.bearing().to_degrees().round(), line.second, line.is_in_doubt)
}

test "a line keeps the wind of its latest reading, and is in doubt until she reads it after the change" {
  var watch = Watch()
  watch.see(545.0, 210)
  watch.fly_until(599)
  expect watch.line(:high) == (320.0, some(210), false)
  watch.fly_until(600)
  expect watch.line(:high) == (320.0, some(210), true)
  watch.see(545.0, 660)
  expect watch.line(:high) == (293.0, some(660), false)
  expect watch.line(:hilltop) == (100.0, some(660), false)
  watch.fly_until(900)
  expect watch.line(:high) == (293.0, some(660), true)
  watch.see(545.0, 900)
  expect watch.line(:high) == (265.0, some(900), false)
  expect watch.line(:valley).1 is none and not watch.line(:valley).2
}

test "a marker is ringed if it moves a line by 20 degrees, and not if it only clears a doubt" {
  var watch = Watch()
  for height in [325.0, 545.0] { watch.see(height, 500) }

  // The High drift turns 0.452 degrees a second, so 44 seconds is too few and 45 is enough.
  for second in [644, 689, 689, 690, 900] { watch.see(545.0, second) }

  expect watch.line(:low) == (353.0, some(500), true)
  watch.see(325.0, 900)
  expect watch.line(:low) == (353.0, some(900), false)
  expect watch.notes.corrections.map(ring => (ring.layer(), ring.second)) == [(:high, 689)]
}

test "a layer that she first sees after it has turned is new, and moves no line" {
  var watch = Watch()
  watch.see(545.0, 900)
  expect watch.notes.corrections.is_empty() and watch.flight.discoveries.size == 1
}

data Leg { height: Height, seconds: u8, turn: u8 }

test "the chart agrees with a plain record of every reading" (legs: [Leg; 12]) {
  set_time_limit(120s)
  var voyage = set_off(Night(42, winds: :turning)), readings = List<(Layer, Size)>()
  air = voyage.outing.night.air
  for leg in [Leg { height: 400, seconds: 250, turn: 0 }; 2][..] + legs {
    for _ in 0..leg.seconds {
      voyage.advance(:hold(leg.height))
      readings.push(
        (layer_at(voyage.outing.flight.balloon.place.height), voyage.outing.flight.seconds())
      )
    }

    now = voyage.outing.flight.seconds()
    her = voyage.outing.her_place(0.5)
    camera = camera_behind(air, her, Gaze { bearing: F64(leg.turn) })
    voyage.look(camera, 0.5)
    for mark in voyage.outing.markers(0.5).marks() + voyage.outing.fleet.marks(air, now, 0.5) {
      if camera.sees(air.land, mark) { readings.push((layer_at(mark.place.height), now)) }
    }

    var lines = List<(Layer, Vector, Size?, Bool)>()
    for layer in Layer.all[1..] {
      (_, read) = readings.last_where(((other, _)) => other == layer) else continue
      is_in_doubt = read < now and any second in read..=now { second >= 600 and second % 600 < 120 }
      lines.push((layer, air.wind_in(layer, her.spot, read), read, is_in_doubt))
    }

    expect voyage.chart()[1..].map(line => (line.layer, line.wind, line.second, line.is_in_doubt))
      == lines
  }
}
