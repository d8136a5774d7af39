import ./balloon { Height }
import ./camera { Gaze }
import ./county { County }
import ./fleet { Fleet }
import ./markers { Mark, Markers }
import ./testing/voyages { camera_behind, fly }
import ./vector { Place }

fn charted(flight: Flight, air: Air) -> List<Layer> {
  chart_of(flight, air, WindNotes()).map(line => line.layer)
}

test "the chart starts with the valley air, and gains each layer that she climbs into" {
  air = Air(1)
  var flight = Flight(air)
  expect charted(flight, air) == [:valley]
  fly(edit flight, air, :hold(300), 200)
  expect charted(flight, air) == [:valley, :hilltop, :low]
  expect chart_of(flight, air, WindNotes()).sum(line => line.seconds_flown) == 201

  // Nothing is forgotten on the way down.
  fly(edit flight, air, :land, 600)
  expect charted(flight, air) == [:valley, :hilltop, :low]
}

test "a balloon charts its layer once she turns to it, and only its layer" {
  air = Air(1)
  var flight = Flight(air)
  place = Place { spot: air.land.home() + Vector { y: 1200.0 }, height: 500.0 }
  marks = [Mark { marker: :balloon(3), place }]
  flight.look(air, camera_behind(air, flight.balloon.place, Gaze { bearing: 3.0 }), marks)
  expect charted(flight, air) == [:valley]

  for _ in 0..2 {
    flight.look(air, camera_behind(air, flight.balloon.place, Gaze {}), marks)
  }

  expect flight.discoveries.size == 1
  expect chart_of(flight, air, WindNotes())[1..]
    == [Line { layer: :high, wind: air.wind_at(place, 0), seconds_flown: 0, marker: :balloon(3) }]
}

test "a balloon that's wholly behind her own isn't charted until she turns" {
  air = Air(1)
  var flight = Flight(air)
  fly(edit flight, air, :hold(240), 200)
  place = Place { spot: flight.balloon.place.spot + Vector { y: 1100.0 }, height: 290.0 }
  marks = [Mark { marker: :balloon(3), place }]
  flight.look(air, camera_behind(air, flight.balloon.place, Gaze {}), marks)
  expect charted(flight, air) == [:valley, :hilltop]
  flight.look(air, camera_behind(air, flight.balloon.place, Gaze { bearing: 0.2 }), marks)
  expect charted(flight, air) == [:valley, :hilltop, :low]
}

type Move = fly(Height) | turn(i8)

test "the chart agrees with a plain record of every height flown and every mark seen" (
  moves: List<Move>,
) {
  air = Air(12)
  var flight = Flight(air), gaze = Gaze {}, heights: List<F64> = [30.0]
  marks = Markers(air, County(12, air.land)).marks() + Fleet(12, air).marks(air, 0, 0.0)
  for move in moves[..min(moves.size, 10)] {
    match move {
      :fly(height) => fly(edit flight, air, :hold(height), 50)
      :turn(by) => gaze = gaze.turned(F64(by), 0.0)
    }

    camera = camera_behind(air, flight.balloon.place, gaze)
    flight.look(air, camera, marks)
    heights.extend(marks.filter(mark => camera.sees(air.land, mark)).map(mark => mark.place.height))
  }

  heights.extend(flight.track.map(place => place.height))
  known = Layer.all.filter(layer => heights.any(height => layer.bottom <= height < layer.top))
  expect charted(flight, air) == known
}
