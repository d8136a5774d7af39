// When she last read each layer, which matters once the winds can turn.
import json { Json }
import ./camera { Camera, is_seen }
import ./changes { Spell, spell_at }
import ./flight { Flight }
import ./markers { Mark }
import ./sightings { Sighting, sees_layer_marked, sightings_of }
import ./vector { Vector }
import ./wind { Air, Layer, layer_at }

// What she notes of her sightings aloft, in turning winds. She may have one at every second, so
// this holds only what her chart and her log need.
pub type WindNotes {
  // The latest second at which she saw each layer marked.
  pub readonly latest: Map<Layer, Size> = Map(),
  // Each layer, with each calm spell in which she did.
  pub readonly spells: Set<(Layer, Spell)> = Set(),
  // The sightings that moved a line of her chart far enough to be ringed.
  pub readonly corrections: List<Sighting> = [],
}

pub WindNotes is Json

pub fn WindNotes.new() -> WindNotes { WindNotes {} }

const least_ringed_degrees = 20.0

fn has_turned_far(air: Air, layer: Layer, then: Size, now: Size) -> Bool {
  (before, after) = (air.wind_in(layer, Vector {}, then), air.wind_in(layer, Vector {}, now))
  before.with_length(1.0).dot(after.with_length(1.0)) <= least_ringed_degrees.to_radians().cos()
}

// In turning winds, reads each layer aloft that has a mark in view.
pub fn WindNotes.look(edit self, air: Air, flight: Flight, camera: Camera, marks: [Mark]) {
  claim every layer: Layer {
    is_read = air.winds == :turning
      and layer != :valley
      and sees_layer_marked(camera, air.land, marks, layer)
    @latest.get(layer) == if is_read { some(flight.seconds()) } else { (old @latest).get(layer) }
  }

  // No ring is made up.
  claim @corrections.size >= old @corrections.size
  claim every i in old @corrections.size..@corrections.size {
    @corrections[i].second == flight.seconds() and is_seen(camera, air.land, @corrections[i].mark)
  }

  if air.winds == :steady { return }
  now = flight.seconds()
  unread = Layer.all.filter(layer => layer != :valley and @latest.get(layer) != now)
  seen = sightings_of(unread, camera, air.land, marks, now)
  for at, sighting in seen {
    invariant every other: Layer {
      is_done = any i in 0..at { layer_at(seen[i].mark.place.height) == other }
      @latest.get(other) == if is_done { some(now) } else { (old @latest).get(other) }
    }

    layer = sighting.layer()
    if last_read(flight, self, layer) is some(then) and has_turned_far(air, layer, then, now) {
      @corrections.push(sighting)
    }

    @latest[layer] = now
    if spell_at(now) is some(spell) { @spells.add((layer, spell)) }
  }
}

// Whether she was in a layer at that second, or is known to have seen it marked then.
pub spec fn read_at(flight: Flight, notes: WindNotes, layer: Layer, second: Int) -> Bool {
  (0 <= second < flight.track.size and layer_at(flight.track[second].height) == layer)
    or (any sighting in flight.discoveries {
      sighting.second == second and layer_at(sighting.mark.place.height) == layer
    })
    or (notes.latest.get(layer) is some(latest) and latest == second)
}

pub spec fn last_read_at(flight: Flight, notes: WindNotes, layer: Layer, second: Int) -> Bool {
  read_at(flight, notes, layer, second)
    and every other: Int { other <= second or not read_at(flight, notes, layer, other) }
}

// The second of her latest reading of a layer.
pub fn last_read(flight: Flight, notes: WindNotes, layer: Layer) -> Size? {
  claim if result is some(second) { last_read_at(flight, notes, layer, second) }

  var seconds = flight.discoveries
    .filter(sighting => sighting.layer() == layer)
    .map(sighting => sighting.second)
  if flight.last_in.get(layer) is some(second) { seconds.push(second) }
  if notes.latest.get(layer) is some(second) { seconds.push(second) }
  seconds.max()
}
