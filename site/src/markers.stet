// The things that show the wind from a fixed spot: smoke, mist and flags.
import ./county { County }
import ./vector { Place, Vector }
import ./wind { Air }

// What can mark a layer. A balloon is known by its position in the fleet.
pub type Marker = smoke | flag | balloon(Size)

// A marker, and a place where it shows the wind.
pub data Mark { marker: Marker, place: Place }

// Where a puff is at each second after it's let go. The wind is steady, so every puff from one
// chimney follows the same trail.
pub type Trail { pub readonly places: List<Place> }

// Whether each step along the trail is just what this air's wind gives.
pub spec fn Trail.rides(self, air: Air) -> Bool {
  every i in 1..@places.size {
    identical(@places[i].spot, @places[i - 1].spot + air.wind_at(@places[i - 1], 0))
  }
}

// `rise` is in meters a second.
pub fn Trail.new(air: Air, start: Place, rise: F64, seconds: Size) -> Trail {
  claim result.places.size == seconds + 1 and identical(result.places[0], start)
  claim result.rides(air)

  var places: List<Place> = [start]
  for i in 0..seconds {
    places.push(Place { spot: air.carry(places[i], 0), height: places[i].height + rise })
  }

  Trail { places }
}

// Where a puff of this age is, which may be between two seconds.
pub fn Trail.at(self, age: F64) -> Place {
  second = age.floor().to_int_clamped(0, @places.size - 2)
  @places[second].toward(@places[second + 1], age - F64(second))
}

pub type Flag { pub readonly top: Place, pub readonly wind: Vector }

pub spec fn Flag.shows(self, air: Air) -> Bool {
  opaque

  identical(@wind, air.wind_at(@top, 0))
}

pub fn Flag.new(air: Air, top: Place) -> Flag {
  claim identical(result.top, top) and result.shows(air)

  Flag { top, wind: air.wind_at(top, 0) }
}

pub const smoke_seconds = 170
pub const mist_seconds = 240

// How high things stand above the ground, in meters. Everything is drawn larger than life.
const church_flag_height = 74.0
const castle_flag_height = 110.0
const field_flag_height = 30.0
pub const flagpole_length = 30.0

// Where a village's smoking chimney and the launch field's flag are, from the middle of each.
pub const chimney_offset = Vector { x: 46.0, y: -30.0 }
const field_flag_offset = Vector { x: -78.0, y: 10.0 }

pub data Markers { smoke: List<Trail> = [], mist: List<Trail> = [], flags: List<Flag> = [] }

// Whether all the smoke, mist and flags show this air's wind.
pub spec fn Markers.obey(self, air: Air) -> Bool {
  (every trail in @smoke { trail.rides(air) })
    and (every trail in @mist { trail.rides(air) })
    and every flag in @flags { flag.shows(air) }
}

fn above(air: Air, spot: Vector, height: F64) -> Place {
  Place { spot, height: air.land.height_at(spot) + height }
}

fn smoke_from(air: Air, source: Place) -> Trail {
  claim result.rides(air)

  Trail(air, source, 1.25, smoke_seconds)
}

pub fn Markers.new(air: Air, county: County) -> Markers {
  claim result.obey(air)

  var markers = Markers { mist: valley_mist(air) }
  markers.flags.push(Flag(air, above(air, air.land.home() + field_flag_offset, field_flag_height)))
  for village in county.villages {
    markers.smoke.push(smoke_from(air, above(air, village.spot + chimney_offset, 24.0)))
    markers.flags.push(Flag(air, above(air, village.spot, church_flag_height)))
  }

  for sight in county.sights {
    match sight.kind {
      :stones => markers.smoke.push(smoke_from(air, above(air, sight.spot, 18.0)))
      :castle => markers.flags.push(Flag(air, above(air, sight.spot, castle_flag_height)))
      else => continue
    }
  }

  markers
}

// Mist lies in the valley air, which she starts in, so it never marks a layer that's new to her.
fn valley_mist(air: Air) -> List<Trail> {
  claim every trail in result { trail.rides(air) }

  var starts = List<Vector>()
  for i in -4..14 {
    side = if i % 2 == 0 { 130.0 } else { -130.0 }
    starts.push(air.land.valley_middle(480.0 * F64(i)) + Vector { x: side })
  }

  for valley in air.land.side_valleys {
    for out in [700.0, 1300.0, 1900.0, 2500.0] { starts.push(valley.middle(out)) }
  }

  starts.map(spot => Trail(air, above(air, spot, 22.0), 0.0, mist_seconds))
}

// Smoke is too thin to read in the last stretch of its trail.
pub fn Markers.marks(self) -> List<Mark> {
  // There's a mark on each flag, and one for each ten seconds of smoke up to 150, and no others.
  claim result.size == @flags.size + 15 * @smoke.size
  claim every i, flag in @flags {
    identical(result[i], Mark { marker: :flag, place: flag.top })
  }

  claim every i, trail in @smoke {
    every n in 0..15 {
      mark = result[@flags.size + 15 * i + n]
      mark.marker == :smoke
        and trail.places.get(10 * n + 10) is some(place)
        and identical(mark.place, place)
    }
  }

  var marks = @flags.map(flag => Mark { marker: :flag, place: flag.top })
  for trail in @smoke {
    for age in 10..=smoke_seconds - 20 by 10 {
      marks.push(Mark { marker: :smoke, place: trail.places[age] })
    }
  }

  marks
}
