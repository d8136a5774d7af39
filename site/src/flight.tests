import ./balloon { Height }
import ./camera { Gaze }
import ./changes { Winds }
import ./chart { Line, chart_of }
import ./county { County }
import ./fleet { Fleet }
import ./glimpses { Glimpses }
import ./markers { Markers }
import ./night { Night }
import ./testing/voyages { camera_behind }
import ./vector { Vector }

fn Flight.fly(edit self, air: Air, order: Order, seconds: Int) {
  for _ in 0..seconds {
    if not @balloon.has_landed { @advance(air, [], order) }
  }
}

fn Flight.charted(self, air: Air) -> List<Layer> {
  chart_of(self, air, Glimpses()).map(line => line.layer)
}

test "the chart starts with the valley air, and gains each layer that she climbs into" {
  air = Air(1)
  var flight = Flight(air)
  expect flight.charted(air) == [:valley]
  flight.fly(air, :hold(300), 200)
  expect flight.charted(air) == [:valley, :hilltop, :low]
  expect chart_of(flight, air, Glimpses()).sum(line => line.seconds_flown) == 201

  // Nothing is forgotten on the way down.
  flight.fly(air, :land, 600)
  expect flight.charted(air) == [:valley, :hilltop, :low]
}

test "a balloon charts its layer once she turns to it, and only its layer" {
  air = Air(1)
  var flight = Flight(air)
  place = Place { spot: air.land.home() + Vector { y: 1200.0 }, height: 500.0 }
  marks = [Mark { marker: :balloon(3), place }]
  flight.look(air, camera_behind(air, flight.balloon.place, Gaze { bearing: 3.0 }), marks)
  expect flight.charted(air) == [:valley]

  for _ in 0..2 {
    flight.look(air, camera_behind(air, flight.balloon.place, Gaze {}), marks)
  }

  expect flight.sightings.size == 1
  expect chart_of(flight, air, Glimpses())[1..]
    == [Line { layer: :high, wind: air.wind_at(place, 0), seconds_flown: 0, marker: :balloon(3) }]
}

test "a balloon that's wholly behind her own isn't charted until she turns" {
  air = Air(1)
  var flight = Flight(air)
  flight.fly(air, :hold(240), 200)
  place = Place { spot: flight.balloon.place.spot + Vector { y: 1100.0 }, height: 290.0 }
  marks = [Mark { marker: :balloon(3), place }]
  flight.look(air, camera_behind(air, flight.balloon.place, Gaze {}), marks)
  expect flight.charted(air) == [:valley, :hilltop]
  flight.look(air, camera_behind(air, flight.balloon.place, Gaze { bearing: 0.2 }), marks)
  expect flight.charted(air) == [:valley, :hilltop, :low]
}

test "the trial flight's orders take her past every suggested sight, at the same seconds" {
  night = Night(each(1, 2, 42, 365), winds: each(Winds.all))
  tour = night.tour else panic("there's no tour")
  var flight = Flight(night.air)
  for order in tour.orders { flight.advance(night.air, night.county.sights, order) }

  expect flight.visits == night.suggestions() and flight.balloon.has_landed
}

test "at midnight she lands, whatever she asks for" {
  air = Air(1)
  var flight = Flight(air)
  flight.fly(air, :hold(700), seconds_of_gas)
  expect flight.is_out_of_gas() and flight.balloon.place.height > 690.0
  flight.fly(air, :hold(700), 600)
  expect flight.balloon.has_landed
}

type Move = fly(Height) | turn(i8)

test "the chart agrees with a plain record of every height flown and every mark seen" (
  moves: List<Move>,
) {
  air = Air(12)
  var flight = Flight(air), gaze = Gaze {}, heights: List<F64> = [30.0]
  marks = Markers(air, County(12, air.land)).marks() + Fleet(12, air).marks(air, 0, 0.0)
  for move in moves[..min(moves.size, 10)] {
    match move {
      :fly(height) => flight.fly(air, :hold(height), 50)
      :turn(by) => gaze = gaze.turned(F64(by), 0.0)
    }

    camera = camera_behind(air, flight.balloon.place, gaze)
    flight.look(air, camera, marks)
    heights.extend(marks.filter(mark => camera.sees(air.land, mark)).map(mark => mark.place.height))
  }

  heights.extend(flight.track.map(place => place.height))
  known = Layer.all.filter(layer => heights.any(height => layer.bottom <= height < layer.top))
  expect flight.charted(air) == known
}
