// A night with her, the other balloons and the smoke out in it. They can only be moved, painted and
// charted through here, so none of them can be given another night's air.
import ./balloon { Balloon, Order, Share }
import ./camera { Camera }
import ./chart { Line, chart_of }
import ./fleet { Fleet, Flier }
import ./flight { Flight }
import ./markers { Mark, Markers, Trail }
import ./night { Night }
import ./readings { WindNotes }
import ./sightings { sees_layer_marked }
import ./vector { Place }
import ./wind { Layer }

pub type Phase = waiting | flying | landed

// Everything moves in whole seconds, so once she casts off, the ropes slip until the next begins.
type Ropes = tied | slipping | gone

pub type Outing {
  pub readonly night: Night,
  pub readonly fleet: Fleet,
  pub readonly flight: Flight,
  pub readonly smoke: List<Trail>,
  ropes: Ropes = :tied,
}
  // Every second of her track went where this night's wind blew at that second.
  claim every i in 1..@flight.track.size {
    before = @flight.track[i - 1]
    identical(@flight.track[i].spot, before.spot + @night.air.wind_at(before, i - 1))
  }
  // In a steady wind each puff takes the place of the one before, so the trails needn't be moved.
  claim if @night.air.winds == :steady { identical(@smoke, @night.markers.smoke) }
  claim every method { identical(@night, old @night) }
  claim every method except [advance] {
    identical(@fleet, old @fleet) and identical(@smoke, old @smoke)
  }
  claim every method except [look] { identical(@flight.discoveries, old @flight.discoveries) }

pub fn Outing.new(take night: Night) -> Outing {
  claim identical(result.night, night) and result.phase() == :waiting
  claim identical(result.fleet, Fleet(night.number, night.air))
  claim identical(result.smoke, night.markers.smoke)
  claim identical(result.flight.balloon, Balloon.at_launch(night.air))
  claim result.flight.track.size == 1 and result.flight.discoveries.is_empty()

  Outing.among(night, Fleet(night.number, night.air))
}

// She waits on the ground, and the other balloons have been up for a while.
pub fn Outing.among(take night: Night, take fleet: Fleet) -> Outing {
  Outing { fleet, flight: Flight(night.air), smoke: night.markers.smoke, night }
}

pub fn Outing.phase(self) -> Phase {
  if @ropes == :tied { return :waiting }
  if @flight.balloon.has_landed { :landed } else { :flying }
}

pub fn Outing.is_adrift(self) -> Bool { @ropes == :gone and not @flight.balloon.has_landed }

pub fn Outing.launch(edit self, time: F64) {
  require @phase() == :waiting
  claim @phase() == if @flight.balloon.has_landed { Phase.landed } else { Phase.flying }
  claim identical(@flight, old @flight)

  // She doesn't jump ahead by the part of the second that has already gone.
  claim @is_adrift() == (@phase() == :flying and time - time.floor() == 0.0)

  @ropes = if share_of_second(time) == 0.0 { :gone } else { :slipping }
}

// Moves everything on by a second. The other balloons fly whether she does or not, in the wind
// that her clock gives.
pub fn Outing.advance(edit self, order: Order) {
  claim @fleet.has_drifted_from(old @fleet, @night.air, old @flight.seconds())
  claim @smoke.size == old @smoke.size and every i, trail in @smoke {
    trail.follows((old @smoke)[i], @night.air, old @flight.seconds())
  }

  claim if (old self).is_adrift() {
    obeyed = if old @flight.seconds() < 3 * 60 * 60 { order } else { Order.land }
    identical(
      @flight.balloon,
      (old @flight.balloon).after(@night.air, old @flight.seconds(), obeyed),
    )
      and every i, sight in @night.county.sights {
        @flight.has_passed(i)
          == ((old @flight).has_passed(i)
            or sight.spot.distance_to(@flight.balloon.place.spot) <= 240.0)
      }
  } else {
    identical(@flight, old @flight)
  }

  // The ropes hold her for no more than the second in which she casts off.
  claim @is_adrift() == (@phase() == :flying)
  claim (@phase() == :waiting) == ((old self).phase() == :waiting)

  @fleet.advance(@night.air, @flight.seconds(), @night.county.sights)
  if @night.air.winds == :turning {
    @smoke = @smoke.map(trail => trail.after(@night.air, @flight.seconds()))
  }

  if @is_adrift() { @flight.advance(@night.air, @night.county.sights, order) }
  if @ropes == :slipping { @ropes = :gone }
}

// Where she's painted at a time, in seconds, that's part of the way to the next `advance`.
pub fn Outing.her_place(self, time: F64) -> Place {
  claim if @is_adrift() {
    @flight.balloon.is_painted_at(result, @night.air, @flight.seconds(), time - time.floor())
  } else {
    identical(result, @flight.balloon.place)
  }

  if not @is_adrift() { return @flight.balloon.place }
  @flight.balloon.place_after(@night.air, @flight.seconds(), share_of_second(time))
}

// How many seconds she has been in the air at that time.
pub fn Outing.time_aloft(self, time: F64) -> F64 {
  F64(@flight.seconds()) + if @is_adrift() { share_of_second(time) } else { 0.0 }
}

// The balloons to paint at that time. Hers is the last.
pub fn Outing.fliers(self, time: F64) -> List<Flier> {
  claim result.size == @fleet.companions.size + 1
  claim every i, companion in @fleet.companions {
    result[i].index == some(i)
      and companion.balloon.is_painted_at(
        result[i].place,
        @night.air,
        @flight.seconds(),
        time - time.floor(),
      )
  }

  claim result.last() is some(hers)
    and hers.index is none
    and identical(hers.place, @her_place(time))

  var fliers = @fleet.fliers(@night.air, @flight.seconds(), share_of_second(time))
  fliers.push(Flier { place: @her_place(time), climb: @flight.balloon.climb, index: none })
  fliers
}

// The smoke and flags to paint at that time.
pub fn Outing.markers(self, time: F64) -> Markers {
  claim result.flags.size == @night.markers.flags.size and result.smoke.size == @smoke.size
  claim every i, flag in result.flags {
    identical(flag.top, @night.markers.flags[i].top) and flag.shows(@night.air, @flight.seconds())
  }

  claim every i, trail in result.smoke {
    trail.is_part_way_from(@smoke[i], @night.air, @flight.seconds(), time - time.floor())
  }

  @night.markers.during(@smoke, @night.air, @flight.seconds(), share_of_second(time))
}

pub fn share_of_second(time: F64) -> Share { Share(time - time.floor()) }

// Whether she's flying, and sees a mark in this layer in the view that's painted at that time.
pub spec fn Outing.is_shown(self, layer: Layer, camera: Camera, time: F64) -> Bool {
  air = @night.air
  @phase() == :flying
    and (sees_layer_marked(camera, air.land, @markers(time).marks(), layer)
      or sees_layer_marked(
        camera,
        air.land,
        @fleet.marks(air, @flight.seconds(), share_of_second(time)),
        layer,
      ))
}

// Discovers each new layer that's marked in that view. It gives all the marks that were out to be
// seen, for her WindNotes.
pub fn Outing.look(edit self, camera: Camera, time: F64) -> List<Mark> {
  claim every layer: Layer {
    @flight.knows(layer) == ((old @flight).knows(layer) or (old self).is_shown(layer, camera, time))
  }

  claim every layer: Layer {
    sees_layer_marked(camera, @night.air.land, result, layer)
      == (old self).is_shown(layer, camera, time)
  }

  claim identical(@flight.balloon, old @flight.balloon)
    and identical(@flight.track, old @flight.track)

  if @phase() != :flying { return [] }
  marks =
    @markers(time).marks() + @fleet.marks(@night.air, @flight.seconds(), share_of_second(time))
  @flight.look(@night.air, camera, marks)
  marks
}

pub fn Outing.chart(self, notes: WindNotes) -> List<Line> {
  claim identical(result, chart_of(@flight, @night.air, notes))

  chart_of(@flight, @night.air, notes)
}
