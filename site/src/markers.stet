// The things that show the wind from a fixed spot: smoke, mist and flags.
import json { Json }
import ./balloon { Share }
import ./county { County }
import ./vector { Place, Vector }
import ./wind { Air, layer_at }

// What can mark a layer. A balloon is known by its position in the fleet.
pub type Marker = smoke | flag | balloon(Size)
pub Marker is Json

// A marker, and a place where it shows the wind.
pub data Mark is Json { marker: Marker, place: Place }

// Where the puffs from one source are at a moment, from the newest to the oldest. They were let go
// a second apart.
pub type Trail { pub readonly places: List<Place> }

// Whether each puff of an earlier trail has gone just where the wind blew at its own place in that
// second, and a new one has been let go at the same source.
pub spec fn Trail.follows(self, earlier: Trail, air: Air, second: Size) -> Bool {
  @places.size == earlier.places.size and every i, place in @places {
    identical(place.height, earlier.places[i].height)
      and if i == 0 {
        identical(place.spot, earlier.places[0].spot)
      } else {
        before = earlier.places[i - 1]
        identical(place.spot, before.spot + air.wind_at(before, second))
      }
  }
}

// Whether each step along the trail is just what that second's wind gives, so it keeps its shape.
pub spec fn Trail.rides(self, air: Air, second: Size) -> Bool { @follows(self, air, second) }

// The trail as it lies at 21:00, when the wind has long been steady. `rise` is in meters a second.
pub fn Trail.new(air: Air, start: Place, rise: F64, seconds: Size) -> Trail {
  claim result.places.size == seconds + 1 and identical(result.places[0], start)
  claim result.rides(air, 0)

  var places: List<Place> = [start]
  for i in 0..seconds {
    places.push(Place { spot: air.carry(places[i], 0), height: places[i].height + rise })
  }

  Trail { places }
}

// The trail at the end of this second.
pub fn Trail.after(self, air: Air, second: Size) -> Trail {
  claim result.follows(self, air, second)

  places = List.filled_by(@places.size, i => {
    if i == 0 {
      @places[0]
    } else {
      Place { spot: air.carry(@places[i - 1], second), height: @places[i].height }
    }
  })

  Trail { places }
}

// Whether each part of the trail is that share of the way to where the next puff is being carried.
pub spec fn Trail.is_part_way_from(
  self,
  earlier: Trail,
  air: Air,
  second: Size,
  share: F64,
) -> Bool {
  @places.size == earlier.places.size and every i in 1..@places.size {
    (here, next) = (earlier.places[i], earlier.places[i - 1])
    identical(
      @places[i],
      here.toward(Place { ..here, spot: next.spot + air.wind_at(next, second) }, share),
    )
  }
}

// The trail part of the way through this second, for drawing between steps.
fn Trail.part_way(self, air: Air, second: Size, share: Share) -> Trail {
  claim result.is_part_way_from(self, air, second, share)

  next = @after(air, second)
  Trail { places: List.filled_by(@places.size, i => @places[i].toward(next.places[i], share)) }
}

// Where a puff of this age is, which may be between two seconds.
pub fn Trail.at(self, age: F64) -> Place {
  second = age.floor().to_int_clamped(0, @places.size - 2)
  @places[second].toward(@places[second + 1], age - F64(second))
}

pub type Flag { pub readonly top: Place, pub readonly wind: Vector }

pub spec fn Flag.shows(self, air: Air, second: Size) -> Bool {
  opaque

  identical(@wind, air.wind_at(@top, second))
}

pub fn Flag.new(air: Air, second: Size, top: Place) -> Flag {
  claim identical(result.top, top) and result.shows(air, second)

  Flag { top, wind: air.wind_at(top, second) }
}

pub const smoke_seconds = 170
pub const mist_seconds = 240

// How high things stand above the ground, in meters. Everything is drawn larger than life.
const church_flag_height = 74.0
const castle_flag_height = 110.0
const field_flag_height = 30.0
pub const flagpole_length = 30.0

// Where a village's smoking chimney and the launch field's flag are, from the middle of each.
pub const chimney_offset = Vector { x: 46.0, y: -30.0 }
const field_flag_offset = Vector { x: -78.0, y: 10.0 }

// The smoke and the flags at one moment.
pub data Markers { smoke: List<Trail> = [], flags: List<Flag> = [] }

// Whether all the smoke and flags show this air's wind at 21:00.
pub spec fn Markers.obey(self, air: Air) -> Bool {
  (every trail in @smoke { trail.rides(air, 0) }) and every flag in @flags { flag.shows(air, 0) }
}

fn smoke_from(air: Air, source: Place) -> Trail {
  claim result.rides(air, 0)

  Trail(air, source, 1.25, smoke_seconds)
}

pub fn Markers.new(air: Air, county: County) -> Markers {
  claim result.obey(air)

  var markers = Markers {}
  markers.flags.push(
    Flag(air, 0, air.land.place_at(air.land.home() + field_flag_offset, up: field_flag_height))
  )
  for village in county.villages {
    markers.smoke.push(smoke_from(air, air.land.place_at(village.spot + chimney_offset, up: 24.0)))
    markers.flags.push(Flag(air, 0, air.land.place_at(village.spot, up: church_flag_height)))
  }

  for sight in county.sights {
    match sight.kind {
      :stones => markers.smoke.push(smoke_from(air, air.land.place_at(sight.spot, up: 18.0)))
      :castle =>
        markers.flags.push(Flag(air, 0, air.land.place_at(sight.spot, up: castle_flag_height)))
      else => continue
    }
  }

  markers
}

// The markers to paint part of the way through a second, given where its smoke began.
pub fn Markers.during(self, smoke: [Trail], air: Air, second: Size, share: Share) -> Markers {
  claim result.flags.size == @flags.size and result.smoke.size == smoke.size
  claim every i, trail in result.smoke { trail.is_part_way_from(smoke[i], air, second, share) }
  claim every i, flag in result.flags {
    identical(flag.top, @flags[i].top) and flag.shows(air, second)
  }

  Markers {
    smoke: smoke.map(trail => trail.part_way(air, second, share)),
    flags: @flags.map(flag => Flag(air, second, flag.top)),
  }
}

// What the markers of 21:00 have become by a later second. No puff is older than `smoke_seconds`,
// so the seconds before that don't matter.
pub fn Markers.at(self, air: Air, second: Size) -> Markers {
  var smoke = @smoke
  for earlier in max(0, second - smoke_seconds)..second {
    smoke = smoke.map(trail => trail.after(air, earlier))
  }

  @during(smoke, air, second, 0.0)
}

// Mist lies in the valley air, which she starts in and which never changes. So it never marks a
// layer that's new to her, and its trails keep their shape all night.
pub fn valley_mist(air: Air) -> List<Trail> {
  claim every trail in result {
    every second: Size { trail.rides(air, second) }
  }

  var starts = List<Vector>()
  for i in -4..14 {
    side = if i % 2 == 0 { 130.0 } else { -130.0 }
    starts.push(air.land.valley_middle(480.0 * F64(i)) + Vector { x: side })
  }

  for valley in air.land.side_valleys {
    for out in [700.0, 1300.0, 1900.0, 2500.0] { starts.push(valley.middle(out)) }
  }

  starts.map(spot => mist_from(air, air.land.place_at(spot, up: 22.0)))
}

fn mist_from(air: Air, source: Place) -> Trail {
  claim every second: Size { result.rides(air, second) }

  trail = Trail(air, source, 0.0, mist_seconds)
  if trail.places.any(place => layer_at(place.height) != :valley) {
    panic("mist has left the valley air")
  }

  trail
}

// Where the smoke that was at a place is now. A change bends a trail, but each part of it keeps its
// own height, and is known by that.
pub fn Markers.smoke_once_at(self, earlier: Place) -> Place {
  places = @smoke.flat_map(trail => trail.places)
  places.min_by(place => (place.height - earlier.height).abs()) else panic("there is no smoke")
}

// Smoke is too thin to read in the last stretch of its trail.
pub fn Markers.marks(self) -> List<Mark> {
  // There's a mark on each flag, and one for each ten seconds of smoke up to 150, and no others.
  claim result.size == @flags.size + 15 * @smoke.size
  claim every i, flag in @flags {
    identical(result[i], Mark { marker: :flag, place: flag.top })
  }

  claim every i, trail in @smoke {
    every n in 0..15 {
      mark = result[@flags.size + 15 * i + n]
      mark.marker == :smoke
        and trail.places.get(10 * n + 10) is some(place)
        and identical(mark.place, place)
    }
  }

  var marks = @flags.map(flag => Mark { marker: :flag, place: flag.top })
  for trail in @smoke {
    for age in 10..=smoke_seconds - 20 by 10 {
      marks.push(Mark { marker: :smoke, place: trail.places[age] })
    }
  }

  marks
}
