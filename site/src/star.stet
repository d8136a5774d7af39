// The star on her chart, which marks the wind to take toward her goal. It goes by the chart's own
// lines, so it can't tell her of a wind that she hasn't read.
import ./chart { Line, chart_of }
import ./flight { Flight }
import ./readings { WindNotes }
import ./vector { Vector }
import ./wind { Air, Layer, layer_at }

// The starred line, and how far off its wind blows. The valley air has no degrees.
pub data Star { layer: Layer, degrees_off: F64? }

const most_degrees_off = 45.0

// A trade can leave two lines pointing the same way at different speeds, and their angles then
// differ only by rounding. So angles that are this close count as equal.
const tie_degrees = 1e-9

// These two spell out their own figures, so that a slip in the code's can't change them too.
spec fn will_do(line: Line, way: Vector) -> Bool {
  way != Vector {} and line.layer != :valley and line.wind.degrees_from(way) <= 45.0
}

spec fn is_nearest(line: Line, chart: [Line], way: Vector) -> Bool {
  will_do(line, way) and every other in chart {
    not will_do(other, way) or line.wind.degrees_from(way) <= other.wind.degrees_from(way) + 1e-9
  }
}

// `way` leads from her to her goal. No wind blows toward a goal that she's exactly over.
pub fn Star.toward(chart: [Line], way: Vector) -> Star? {
  spec is_any_aloft = any line in chart { will_do(line, way) }
  claim (result is not none) == (is_any_aloft or way.y < 0.0 or way == Vector {})
  claim if result is some(star) {
    (star.layer == :valley) == not is_any_aloft and (star.degrees_off is none) == not is_any_aloft
  }

  // The valley air slides south, so it would carry her away from a goal to the north.
  claim if way.y > 0.0 and result is some(star) { star.layer != :valley }

  // It's on the nearest line, with that line's degrees. In a tie a sure line wins, and then the
  // lower.
  claim if result is some(star) and star.degrees_off is some(degrees) {
    any line in chart {
      line.layer == star.layer
        and degrees == line.wind.degrees_from(way)
        and is_nearest(line, chart, way)
        and every rival in chart {
          not is_nearest(rival, chart, way)
            or (rival.is_in_doubt and not line.is_in_doubt)
            or (rival.is_in_doubt == line.is_in_doubt and Int(line.layer) <= Int(rival.layer))
        }
    }
  }

  on_valley_air = Star { layer: :valley, degrees_off: none }
  if way == Vector {} { return on_valley_air }
  near =
    chart.filter(line => line.layer != :valley and line.wind.degrees_from(way) <= most_degrees_off)
  least = near.map(line => line.wind.degrees_from(way)).min() else {
    return if way.y < 0.0 { on_valley_air } else { none }
  }

  // If a sure line ties with one that's in doubt, the second has traded that direction away.
  tied = near.filter(line => line.wind.degrees_from(way) <= least + tie_degrees)
  best = tied.min_by(line => (line.is_in_doubt, Int(line.layer))) else panic("one is the nearest")
  prove every other in chart {
    not will_do(other, way) or least <= other.wind.degrees_from(way)
  }

  prove every other in chart {
    not will_do(other, way) or least + 1e-9 <= other.wind.degrees_from(way) + 1e-9
  }

  prove is_nearest(best, chart, way)
  prove every rival in chart {
    not is_nearest(rival, chart, way) or rival.wind.degrees_from(way) <= least + 1e-9
  }

  Star { layer: best.layer, degrees_off: best.wind.degrees_from(way) }
}

// So long as she set off in the valley air, a star is on one line of her chart, and only one.
pub proof fn a_star_is_on_just_one_line(flight: Flight, air: Air, notes: WindNotes, way: Vector) {
  claim if layer_at(flight.track[0].height) == :valley
      and chart_of(flight, air, notes) returns chart
      and Star.toward(chart, way) returns found
      and found is some(star) {
    any i, line in chart {
      line.layer == star.layer and every j, other in chart { j == i or other.layer != star.layer }
    }
  }
}

// It never gives away a layer that she hasn't found. Unless its line warns her with a "?", the wind
// that she would find there now really is as far off as it says, and no more than 45 degrees.
pub proof fn the_star_never_misleads_her(flight: Flight, air: Air, notes: WindNotes, way: Vector) {
  claim if chart_of(flight, air, notes) returns chart
      and Star.toward(chart, way) returns found
      and found is some(star)
      and star.degrees_off is some(degrees) {
    wind = air.wind_in(star.layer, flight.balloon.place.spot, flight.seconds())
    (flight.has_visited(star.layer) or flight.has_seen_marked(star.layer))
      and ((any line in chart { line.layer == star.layer and line.is_in_doubt })
        or (degrees == wind.degrees_from(way) and degrees <= 45.0))
  }
}
