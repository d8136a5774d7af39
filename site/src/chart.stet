// Her wind chart, which has a line for each layer that she has read.
import ./changes { has_changed_since, is_change_under_way }
import ./flight { Flight, time_in }
import ./markers { Marker }
import ./readings { WindNotes, last_read, last_read_at }
import ./vector { Vector }
import ./wind { Air, Layer, layer_at }

// A line of the wind chart. `marker` is what first showed her the layer, if anything did. `second`
// is when she last read it, and is none for a wind that never changes.
pub data Line {
  key layer: Layer,
  wind: Vector,
  seconds_flown: Int,
  marker: Marker?,
  second: Size? = none,
  is_in_doubt: Bool = false,
}

// The wind chart, from the lowest layer up. The valley air's wind is that of the valley nearest
// her.
pub fn chart_of(flight: Flight, air: Air, notes: WindNotes) -> List<Line> {
  // It holds exactly the layers that she has visited or seen marked.
  claim every layer: Layer {
    (any line in result { line.layer == layer })
      == (flight.has_visited(layer) or flight.has_seen_marked(layer))
  }

  // No layer has two lines.
  claim every i, line in result {
    every j, other in result { i == j or line.layer != other.layer }
  }

  // A line that isn't in doubt never sends her the wrong way.
  claim every line in result {
    line.is_in_doubt
      or identical(line.wind, air.wind_in(line.layer, flight.balloon.place.spot, flight.seconds()))
  }

  // A wind that can turn is given as it blew at her latest reading, and is in doubt just if a
  // change has been under way since. No other is ever in doubt.
  claim every line in result {
    if air.winds == :turning and line.layer != :valley {
      line.second is some(read)
        and last_read_at(flight, notes, line.layer, read)
        and identical(line.wind, air.wind_in(line.layer, flight.balloon.place.spot, read))
        and if read <= flight.seconds() {
          line.is_in_doubt
            == (read < flight.seconds()
              and any second in read..=flight.seconds() { is_change_under_way(second) })
        }
    } else {
      line.second is none and not line.is_in_doubt
    }
  }

  // It never gets her time in a layer wrong.
  claim every line in result { line.seconds_flown == time_in(flight.track, line.layer) }

  // It credits a marker just when she saw one in that layer, and then one of those.
  claim every line in result {
    if line.marker is some(marker) {
      any sighting in flight.discoveries {
        sighting.mark.marker == marker and layer_at(sighting.mark.place.height) == line.layer
      }
    } else {
      not flight.has_seen_marked(line.layer)
    }
  }

  Layer.all.filter(layer => flight.knows(layer)).map(layer => line_of(flight, air, notes, layer))
}

fn line_of(flight: Flight, air: Air, notes: WindNotes, layer: Layer) -> Line {
  can_turn = air.winds == :turning and layer != :valley
  second = if can_turn {
    last_read(flight, notes, layer) else panic("she has read each layer that she knows")
  } else {
    flight.seconds()
  }

  Line {
    layer,
    wind: air.wind_in(layer, flight.balloon.place.spot, second),
    seconds_flown: flight.seconds_in.get(layer) else 0,
    marker: flight.discoveries.first_where(sighting => sighting.layer() == layer)?.mark.marker,
    second: if can_turn { second } else { none },
    is_in_doubt: has_changed_since(second, flight.seconds()),
  }
}
