// Her flight: where she has been, and what she has seen.
import ./balloon { Balloon, Order }
import ./camera { Camera, is_seen }
import ./county { Sight }
import ./goal { Goal }
import ./markers { Mark }
import ./sightings { Sighting, sees_layer_marked, sightings_of }
import ./trial { Stop, seconds_of_gas }
import ./vector { Place }
import ./wind { Air, Layer, layer_at }

pub type Flight {
  pub readonly balloon: Balloon,
  // Her place at each second, from the launch to now.
  pub readonly track: List<Place>,
  pub readonly discoveries: List<Sighting> = [],
  pub readonly visits: List<Stop> = [],
  // How much of the track is in each layer, so that it needn't be counted at every frame.
  pub readonly seconds_in: Map<Layer, Int>,
  // And the last second of the track that's in each.
  pub readonly last_in: Map<Layer, Size>,
}
  claim @track.size > 0 and identical(@track[@track.size - 1], @balloon.place)
  claim every layer: Layer { (@seconds_in.get(layer) else 0) == time_in(@track, layer) }
  claim every layer: Layer {
    @last_in.get(layer) == @track.find_last_where(place => layer_at(place.height) == layer)
  }

pub spec fn time_in(track: [Place], layer: Layer) -> Int {
  track.count(place => layer_at(place.height) == layer)
}

pub spec fn Flight.has_visited(self, layer: Layer) -> Bool { time_in(@track, layer) > 0 }

pub spec fn Flight.has_seen_marked(self, layer: Layer) -> Bool {
  any sighting in @discoveries { layer_at(sighting.mark.place.height) == layer }
}

pub fn Flight.new(air: Air) -> Flight {
  claim identical(result.balloon, Balloon.at_launch(air))
  claim result.track.size == 1 and identical(result.track[0], result.balloon.place)
  claim result.discoveries.is_empty() and result.visits.is_empty()

  balloon = Balloon.at_launch(air)
  var seconds_in = Map<Layer, Int>()
  seconds_in[layer_at(balloon.place.height)] = 1
  var last_in = Map<Layer, Size>()
  last_in[layer_at(balloon.place.height)] = 0
  Flight { balloon, track: [balloon.place], seconds_in, last_in }
}

pub fn Flight.seconds(self) -> Size { @track.size - 1 }
pub fn Flight.is_out_of_gas(self) -> Bool { @seconds() >= seconds_of_gas }
pub fn Flight.has_passed(self, sight: Size) -> Bool { @visits.any(visit => visit.sight == sight) }

// The first of these stops that she hasn't seen, or home once she has seen them all.
pub fn Flight.next_goal(self, stops: [Stop]) -> Goal {
  next = stops.first_where(stop => not @has_passed(stop.sight)) else return :home
  :sight(next.sight)
}

// Flies on for a second.
pub fn Flight.advance(edit self, air: Air, sights: [Sight], order: Order) {
  require not @balloon.has_landed

  // Until midnight she flies just as a trial flight would, given the same order.
  spec obeyed = if old @seconds() < seconds_of_gas { order } else { Order.land }
  claim identical(@balloon, (old @balloon).after(air, old @seconds(), obeyed))
  claim identical(@track, old @track + [@balloon.place])
  claim identical(
    @balloon.place.spot,
    old @balloon.place.spot + air.wind_at(old @balloon.place, old @seconds()),
  )
  claim identical(@discoveries, old @discoveries)
  claim every i, sight in sights {
    @has_passed(i)
      == ((old self).has_passed(i) or sight.spot.distance_to(@balloon.place.spot) <= 240.0)
  }

  // The log keeps its entries, and a new one is of a new sight, at the second that she reached it.
  claim @visits.size >= old @visits.size
  claim every i, visit in @visits {
    if i < old @visits.size {
      visit == (old @visits)[i]
    } else {
      visit.second == @seconds() and not (old self).has_passed(visit.sight)
    }
  }

  @balloon = @balloon.after(air, @seconds(), if @is_out_of_gas() { :land } else { order })
  @track.push(@balloon.place)
  @seconds_in.get_or_insert(layer_at(@balloon.place.height), 0) += 1
  @last_in[layer_at(@balloon.place.height)] = @track.size - 1
  for i, sight in sights {
    if sight.is_under(@balloon.place.spot) and not @has_passed(i) {
      @visits.push(Stop { sight: i, second: @seconds() })
    }
  }
}

// Discovers each layer that she doesn't know yet, and that has a mark in view.
pub fn Flight.look(edit self, air: Air, camera: Camera, marks: [Mark]) {
  claim every layer: Layer {
    @knows(layer) == ((old self).knows(layer) or sees_layer_marked(camera, air.land, marks, layer))
  }

  // No discovery is lost or made up, so the ring and the log name a marker that she really saw.
  claim @discoveries.size >= old @discoveries.size
  claim every i, earlier in old @discoveries { identical(@discoveries[i], earlier) }
  claim every i in old @discoveries.size..@discoveries.size {
    @discoveries[i].second == @seconds()
      and is_seen(camera, air.land, @discoveries[i].mark)
      and any mark in marks { identical(mark, @discoveries[i].mark) }
  }

  claim identical(self, Flight { ..old self, discoveries: @discoveries })

  unknown = Layer.all.filter(layer => not @knows(layer))
  @discoveries.append(sightings_of(unknown, camera, air.land, marks, @seconds()))
}

pub fn Flight.knows(self, layer: Layer) -> Bool {
  claim result == (@has_visited(layer) or @has_seen_marked(layer))

  (@seconds_in.get(layer) else 0) > 0 or @discoveries.any(sighting => sighting.layer() == layer)
}
