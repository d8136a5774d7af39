// The star on her chart, which marks the wind to take toward her goal. It goes by the chart's own
// lines, so it can't tell her of a wind that she hasn't read.
import ./flight { Reading }
import ./vector { Vector }
import ./wind { Layer }

// The starred line, and how far off its wind blows. The valley air has no degrees.
pub data Star { layer: Layer, degrees_off: F64? }

const most_degrees_off = 45.0

// A trade can leave two lines pointing the same way at different speeds, and their angles then
// differ only by rounding. So angles that are this close count as equal.
const tie_degrees = 1e-9

// `way` leads from her to her goal. No wind blows toward a goal that she's exactly over.
pub fn Star.new(chart: [Reading], way: Vector) -> Star {
  on_valley_air = Star { layer: :valley, degrees_off: none }
  if way == Vector {} { return on_valley_air }
  near =
    chart.filter(line => line.layer != :valley and line.wind.degrees_from(way) <= most_degrees_off)
  least = near.map(line => line.wind.degrees_from(way)).min() else return on_valley_air

  // If a sure line ties with one that's in doubt, the second has traded that direction away.
  tied = near.filter(line => line.wind.degrees_from(way) <= least + tie_degrees)
  best = tied.min_by(line => (line.is_in_doubt, Int(line.layer))) else panic("one is the nearest")
  Star { layer: best.layer, degrees_off: best.wind.degrees_from(way) }
}
