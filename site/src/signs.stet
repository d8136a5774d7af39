// Which signposts and rings she's shown. paint/guides.stet paints them.
import ./chart { Line }
import ./flight { Flight }
import ./markers { Mark }
import ./night { Night }
import ./outing { Outing }
import ./paint/balloons { balloon_height }
import ./sightings { Sighting }
import ./vector { Place, Vector }
import ./wind { Layer }

// `number` is its sight's in the list. Once she's near, it has that sight's name and reach too.
pub data Signpost { spot: Vector, number: Int, name: Text, is_near: Bool }

// In meters.
const naming_distance = 1000.0

// Each suggested sight has one, until she has seen it.
pub fn signposts(night: Night, flight: Flight) -> List<Signpost> {
  var posts = List<Signpost>()
  for i, stop in night.suggestions() {
    if flight.has_passed(stop.sight) { continue }
    sight = night.county.sights[stop.sight]
    is_near = flight.balloon.place.spot.distance_to(sight.spot) < naming_distance
    posts.push(Signpost { spot: sight.spot, number: i + 1, name: sight.name, is_near })
  }

  posts
}

// A sighting is ringed for this many of the flight's seconds.
pub const ring_seconds = 60.0

// `wind` is that of the layer's line on her chart, and `age` is in the flight's seconds.
pub data Ring { place: Place, layer: Layer, wind: Vector, age: F64 }

// The rings at this time. A layer has one at a time, for the latest of its `ringed` sightings.
pub fn rings(outing: Outing, ringed: [Sighting], chart: [Line], time: F64) -> List<Ring> {
  var shown = List<Ring>()
  for i, sighting in ringed {
    (layer, age) = (sighting.layer(), outing.time_aloft(time) - F64(sighting.second))
    if age >= ring_seconds or ringed[i + 1..].any(later => later.layer() == layer) { continue }
    line =
      chart.first_where(line => line.layer == layer) else panic("a layer that's ringed is charted")
    shown.push(Ring { place: place_now(outing, sighting.mark, time), layer, wind: line.wind, age })
  }

  shown
}

// A flag stays put, but a ring has to follow a balloon's envelope, or smoke that a change is
// bending.
fn place_now(outing: Outing, mark: Mark, time: F64) -> Place {
  match mark.marker {
    :flag => mark.place
    :smoke => outing.markers(time).smoke_once_at(mark.place)
    :balloon(index) => {
      basket = outing.fliers(time)[index].place
      Place { ..basket, height: basket.height + balloon_height / 2.0 }
    }
  }
}
