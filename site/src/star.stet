// The star on her chart, which marks the wind to take toward her goal. It goes by the chart's own
// lines, so it can't tell her of a wind that she hasn't read.
import ./flight { Reading }
import ./vector { Vector }
import ./wind { Layer }

// The starred line, and how far off its wind blows. The valley air has no degrees.
pub data Star { layer: Layer, degrees_off: F64? }

const most_degrees_off = 45.0

// `way` leads from her to her goal. No wind blows toward a goal that she's exactly over.
pub fn Star.new(chart: [Reading], way: Vector) -> Star {
  var star = Star { layer: :valley, degrees_off: none }
  if way == Vector {} { return star }
  for line in chart {
    degrees = line.wind.degrees_from(way)
    is_better = if star.degrees_off is some(least) {
      degrees < least or (degrees == least and Int(line.layer) < Int(star.layer))
    } else {
      degrees <= most_degrees_off
    }

    if line.layer != :valley and is_better {
      star = Star { layer: line.layer, degrees_off: degrees }
    }
  }

  star
}
