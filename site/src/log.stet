// What her log says about a flight that has ended.
import ./changes { Spell, last_change, spell_at, spell_end, spell_start }
import ./chart { Line }
import ./flight { Flight }
import ./night { Night }
import ./readings { WindNotes }
import ./trial { Stop, is_home }
import ./vector { Place, Vector }
import ./wind { Air, Layer, layer_at }
import ./words

// An entry is illustrated with `subject`, seen along `bearing`. `label` is its pin on the map.
pub data Entry {
  key label: Text,
  title: Text,
  note: Text,
  second: Size,
  her: Place,
  subject: Vector,
  bearing: F64,
  shows_balloon: Bool,
}

pub data Log {
  entries: List<Entry>,
  meters_drifted: F64,
  highest: F64,
  suggestions_seen: Int,
  // The names of the suggested sights that she didn't get to.
  missed: List<Text>,
}

pub fn Log.new(night: Night, flight: Flight) -> Log {
  track = flight.track
  sights = List.filled_by(flight.visits.size, i => sight_entry(night, track, flight.visits[i], i))
  missed = night.suggestions().filter(stop => not flight.has_passed(stop.sight))
  var meters_drifted = 0.0
  for i in 1..track.size {
    meters_drifted += track[i - 1].spot.distance_to(track[i].spot)
  }

  Log {
    entries: [launch_entry(track[0])] + sights + [landing_entry(night, flight)],
    meters_drifted,
    highest: track.map(place => place.height).max() else panic("a track has its launch"),
    suggestions_seen: night.suggestions().size - missed.size,
    missed: missed.map(stop => night.county.sights[stop.sight].name),
  }
}

// The first and last entries are marked H for home and X for the landing, as on the map.
fn launch_entry(place: Place) -> Entry {
  Entry {
    label: "H",
    title: "Cast off",
    note: "The ropes fell away, and the ring of lanterns sank without a sound.",
    second: 0,
    her: place,
    subject: place.spot,
    bearing: 0.2,
    shows_balloon: true,
  }
}

// A sight is sketched from the side that she came from. They're lettered, since the numbers were
// the order of the suggestions and she may have gone another way.
fn sight_entry(night: Night, track: [Place], visit: Stop, index: Size) -> Entry {
  sight = night.county.sights[visit.sight]
  her = track[visit.second]
  Entry {
    label: "{Char(u8('a') + u8(index))}",
    title: sight.name,
    note: sight.note,
    second: visit.second,
    her,
    subject: sight.spot,
    bearing: (sight.spot - her.spot).bearing(),
    shows_balloon: false,
  }
}

fn landing_entry(night: Night, flight: Flight) -> Entry {
  (place, home) = (flight.balloon.place, night.air.land.home())
  village = night.county.villages.min_by(village => village.spot.distance_to(place.spot))
  title = if is_home(flight.balloon, night.air) {
    "Home again"
  } else if village is some(near) and near.spot.distance_to(place.spot) < 1200.0 {
    "Down near {near.name}"
  } else {
    "Down in the dark country"
  }

  note = if is_home(flight.balloon, night.air) {
    "The basket brushed the grass and settled. Somebody had kept the lanterns lit."
  } else {
    "A bump and a wet field. The cart has {words.distance(home.distance_to(place.spot))} to come for us."
  }

  Entry {
    label: "X",
    title,
    note,
    second: flight.seconds(),
    her: place,
    subject: place.spot,
    bearing: 0.2,
    shows_balloon: true,
  }
}

// Such as "21:14, at 325 m in the Low drift".
pub fn Entry.dateline(self) -> Text {
  if @shows_balloon { return words.clock(@second) }
  "{words.clock(@second)}, at {words.height(@her.height)} in the {layer_at(@her.height).title}"
}

// How a layer came to be on her chart.
pub fn source_of(line: Line) -> Text {
  flown = "Flown for {words.duration(line.seconds_flown)}"
  marker = line.marker else return flown
  shown = "Shown by {words.marker(marker).lower_ascii()}"
  if line.seconds_flown == 0 { shown } else { "{shown}, then {flown.lower_ascii()}" }
}

// The calm spells that she flew in.
pub fn spells_flown(flight: Flight) -> List<Spell> {
  spells = List.filled_by(last_change + 1, i => Spell(i))
  spells.filter(spell => spell_start(spell) <= flight.seconds())
}

// Such as "21:12 to 21:20". If she was still coming down at midnight, the last runs until she
// landed.
pub fn spell_title(spell: Spell, flight: Flight) -> Text {
  end = if spell == last_change {
    max(spell_end(spell), flight.seconds())
  } else {
    spell_end(spell)
  }

  "{words.clock(spell_start(spell))} to {words.clock(end)}"
}

// A row of the grid: for each spell that she flew in, the layer's wind if she read it then.
pub fn winds_by_spell(air: Air, flight: Flight, notes: WindNotes, layer: Layer) -> List<Vector?> {
  var flown = Set<Spell>()
  for second, place in flight.track {
    if layer_at(place.height) == layer and spell_at(second) is some(spell) { flown.add(spell) }
  }

  spells_flown(flight).map(spell => {
    is_read = flown.has(spell) or notes.spells.has((layer, spell))
    if is_read { some(air.wind_in(layer, Vector {}, spell_start(spell))) } else { none }
  })
}
