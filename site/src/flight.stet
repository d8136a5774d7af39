// Her flight: where she has been, what she has seen, and the wind chart that comes of those.
import json { Json }
import ./balloon { Balloon, Order }
import ./camera { Camera, is_seen }
import ./changes { has_changed_since, is_change_under_way }
import ./county { Sight }
import ./glimpses { Glimpses }
import ./land { Land }
import ./markers { Mark, Marker }
import ./trial { Stop, seconds_of_gas }
import ./vector { Place, Vector }
import ./wind { Air, Layer, layer_at }

// A mark that told her about a layer, and when.
pub data Sighting is Json { mark: Mark, second: Size }

pub fn Sighting.layer(self) -> Layer { layer_at(@mark.place.height) }

pub type Flight {
  pub readonly balloon: Balloon,
  // Her place at each second, from the launch to now.
  pub readonly track: List<Place>,
  pub readonly sightings: List<Sighting> = [],
  pub readonly visits: List<Stop> = [],
  // How much of the track is in each layer, so that it needn't be counted at every frame.
  seconds_in: Map<Layer, Int>,
  // And the last second of the track that's in each.
  last_in: Map<Layer, Size>,
}
  claim @track.size > 0 and identical(@track[@track.size - 1], @balloon.place)
  claim every layer: Layer { (@seconds_in.get(layer) else 0) == time_in(@track, layer) }
  claim every layer: Layer {
    @last_in.get(layer) == @track.find_last_where(place => layer_at(place.height) == layer)
  }

spec fn time_in(track: [Place], layer: Layer) -> Int {
  track.count(place => layer_at(place.height) == layer)
}

pub spec fn Flight.has_visited(self, layer: Layer) -> Bool { time_in(@track, layer) > 0 }

pub spec fn Flight.has_seen_marked(self, layer: Layer) -> Bool {
  any sighting in @sightings { layer_at(sighting.mark.place.height) == layer }
}

pub fn Flight.new(air: Air) -> Flight {
  claim identical(result.balloon, Balloon.at_launch(air))
  claim result.track.size == 1 and identical(result.track[0], result.balloon.place)
  claim result.sightings.is_empty() and result.visits.is_empty()

  balloon = Balloon.at_launch(air)
  var seconds_in = Map<Layer, Int>()
  seconds_in[layer_at(balloon.place.height)] = 1
  var last_in = Map<Layer, Size>()
  last_in[layer_at(balloon.place.height)] = 0
  Flight { balloon, track: [balloon.place], seconds_in, last_in }
}

pub fn Flight.seconds(self) -> Size { @track.size - 1 }
pub fn Flight.is_out_of_gas(self) -> Bool { @seconds() >= seconds_of_gas }
pub fn Flight.has_passed(self, sight: Size) -> Bool { @visits.any(visit => visit.sight == sight) }

// Somewhere that's on her list. A sight is known by its position in the county's.
pub type Goal = sight(Size) | home
pub Goal is Json

// The first of these stops that she hasn't seen, or home once she has seen them all.
pub fn Flight.next_goal(self, stops: [Stop]) -> Goal {
  next = stops.first_where(stop => not @has_passed(stop.sight)) else return :home
  :sight(next.sight)
}

// Flies on for a second.
pub fn Flight.advance(edit self, air: Air, sights: [Sight], order: Order) {
  require not @balloon.has_landed

  // Until midnight she flies just as a trial flight would, given the same order.
  spec obeyed = if old @seconds() < seconds_of_gas { order } else { Order.land }
  claim identical(@balloon, (old @balloon).after(air, old @seconds(), obeyed))
  claim identical(@track, old @track + [@balloon.place])
  claim identical(
    @balloon.place.spot,
    old @balloon.place.spot + air.wind_at(old @balloon.place, old @seconds()),
  )
  claim identical(@sightings, old @sightings)
  claim every i, sight in sights {
    @has_passed(i)
      == ((old self).has_passed(i) or sight.spot.distance_to(@balloon.place.spot) <= 240.0)
  }

  // The log keeps its entries, and a new one is of a new sight, at the second that she reached it.
  claim @visits.size >= old @visits.size
  claim every i, visit in @visits {
    if i < old @visits.size {
      visit == (old @visits)[i]
    } else {
      visit.second == @seconds() and not (old self).has_passed(visit.sight)
    }
  }

  @balloon = @balloon.after(air, @seconds(), if @is_out_of_gas() { :land } else { order })
  @track.push(@balloon.place)
  @seconds_in.get_or_insert(layer_at(@balloon.place.height), 0) += 1
  @last_in[layer_at(@balloon.place.height)] = @track.size - 1
  for i, sight in sights {
    if sight.is_under(@balloon.place.spot) and not @has_passed(i) {
      @visits.push(Stop { sight: i, second: @seconds() })
    }
  }
}

pub spec fn sees_layer_marked(camera: Camera, land: Land, marks: [Mark], layer: Layer) -> Bool {
  opaque

  any mark in marks {
    layer_at(mark.place.height) == layer and is_seen(camera, land, mark)
  }
}

// Notes each mark in view that shows a layer which she doesn't know yet.
pub fn Flight.look(edit self, air: Air, camera: Camera, marks: [Mark]) {
  claim every layer: Layer {
    @knows(layer) == ((old self).knows(layer) or sees_layer_marked(camera, air.land, marks, layer))
  }

  // No sighting is lost or made up, so the ring and the log name a marker that she really saw.
  claim @sightings.size >= old @sightings.size
  claim every i, earlier in old @sightings { identical(@sightings[i], earlier) }
  claim every i in old @sightings.size..@sightings.size {
    @sightings[i].second == @seconds()
      and is_seen(camera, air.land, @sightings[i].mark)
      and any mark in marks { identical(mark, @sightings[i].mark) }
  }

  claim identical(self, Flight { ..old self, sightings: @sightings })

  for mark in marks {
    if not @knows(layer_at(mark.place.height)) and camera.sees(air.land, mark) {
      @sightings.push(Sighting { mark, second: @seconds() })
    }
  }
}

pub fn Flight.knows(self, layer: Layer) -> Bool {
  claim result == (@has_visited(layer) or @has_seen_marked(layer))

  (@seconds_in.get(layer) else 0) > 0 or @sightings.any(sighting => sighting.layer() == layer)
}

// Whether she was in a layer at that second, or is known to have seen it marked then.
pub spec fn Flight.read_at(self, glimpses: Glimpses, layer: Layer, second: Int) -> Bool {
  (0 <= second < @track.size and layer_at(@track[second].height) == layer)
    or (any sighting in @sightings {
      sighting.second == second and layer_at(sighting.mark.place.height) == layer
    })
    or (glimpses.latest.get(layer) is some(latest) and latest == second)
}

pub spec fn Flight.last_read_at(self, glimpses: Glimpses, layer: Layer, second: Int) -> Bool {
  @read_at(glimpses, layer, second)
    and every other: Int { other <= second or not @read_at(glimpses, layer, other) }
}

// The second of her latest reading of a layer.
pub fn Flight.last_read(self, glimpses: Glimpses, layer: Layer) -> Size? {
  claim if result is some(second) { @last_read_at(glimpses, layer, second) }

  var seconds =
    @sightings.filter(sighting => sighting.layer() == layer).map(sighting => sighting.second)
  if @last_in.get(layer) is some(second) { seconds.push(second) }
  if glimpses.latest.get(layer) is some(second) { seconds.push(second) }
  seconds.max()
}

// A line of the wind chart. `marker` is what first showed her the layer, if anything did. `second`
// is when she last read it, and is none for a wind that never changes.
pub data Reading {
  key layer: Layer,
  wind: Vector,
  seconds_flown: Int,
  marker: Marker?,
  second: Size? = none,
  is_in_doubt: Bool = false,
}

// The wind chart, from the lowest layer up. The valley air's wind is that of the valley nearest
// her.
pub fn Flight.chart(self, air: Air, glimpses: Glimpses) -> List<Reading> {
  // It holds exactly the layers that she has visited or seen marked.
  claim every layer: Layer {
    (any reading in result { reading.layer == layer })
      == (@has_visited(layer) or @has_seen_marked(layer))
  }

  // No layer has two lines.
  claim every i, reading in result {
    every j, other in result { i == j or reading.layer != other.layer }
  }

  // A line that isn't in doubt never sends her the wrong way.
  claim every reading in result {
    reading.is_in_doubt
      or identical(reading.wind, air.wind_in(reading.layer, @balloon.place.spot, @seconds()))
  }

  // A wind that can turn is given as it blew at her latest reading, and is in doubt just if a
  // change has been under way since. No other is ever in doubt.
  claim every reading in result {
    if air.winds == :turning and reading.layer != :valley {
      reading.second is some(read)
        and @last_read_at(glimpses, reading.layer, read)
        and identical(reading.wind, air.wind_in(reading.layer, @balloon.place.spot, read))
        and if read <= @seconds() {
          reading.is_in_doubt
            == (read < @seconds()
              and any second in read..=@seconds() { is_change_under_way(second) })
        }
    } else {
      reading.second is none and not reading.is_in_doubt
    }
  }

  // It never gets her time in a layer wrong.
  claim every reading in result { reading.seconds_flown == time_in(@track, reading.layer) }

  // It credits a marker just when she saw one in that layer, and then one of those.
  claim every reading in result {
    if reading.marker is some(marker) {
      any sighting in @sightings {
        sighting.mark.marker == marker and layer_at(sighting.mark.place.height) == reading.layer
      }
    } else {
      not @has_seen_marked(reading.layer)
    }
  }

  Layer.all.filter(layer => @knows(layer)).map(layer => @reading(air, glimpses, layer))
}

fn Flight.reading(self, air: Air, glimpses: Glimpses, layer: Layer) -> Reading {
  can_turn = air.winds == :turning and layer != :valley
  second = if can_turn {
    @last_read(glimpses, layer) else panic("she has read each layer that she knows")
  } else {
    @seconds()
  }

  Reading {
    layer,
    wind: air.wind_in(layer, @balloon.place.spot, second),
    seconds_flown: @seconds_in.get(layer) else 0,
    marker: @sightings.first_where(sighting => sighting.layer() == layer)?.mark.marker,
    second: if can_turn { second } else { none },
    is_in_doubt: has_changed_since(second, @seconds()),
  }
}
