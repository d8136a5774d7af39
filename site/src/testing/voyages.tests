// Flights that the tests fly away from the page, where they can say just what she sees.
import ../balloon { Order }
import ../camera { Camera, Gaze }
import ../flight { Flight }
import ../kept { Kept, Outcome }
import ../night { Night }
import ../outing { Outing }
import ../pose { Pose }
import ../vector { Place, Vector }
import ../voyage { Voyage }
import ../wind { Air, Layer, layer_at }

// She has just cast off, after this many of the night's seconds on the welcome screen.
pub fn set_off(take night: Night, waited: F64 = 0.0) -> Voyage {
  var voyage = Voyage(night)
  for _ in 0..waited.floor().to_int_clamped() { voyage.advance(:land) }

  voyage.launch(waited)
  voyage
}

pub fn trial_orders(night: Night) -> List<Order> {
  (night.tour else panic("there's no tour")).orders
}

pub fn fly_until(edit voyage: Voyage, second: Size, order: Order) {
  while voyage.outing.flight.seconds() < second and voyage.outing.phase() == :flying {
    voyage.advance(order)
  }
}

// Flies a bare Flight on, with no sights below it, unless it lands first.
pub fn fly(edit flight: Flight, air: Air, order: Order, seconds: Int) {
  for _ in 0..seconds {
    if not flight.balloon.has_landed { flight.advance(air, [], order) }
  }
}

// The view from behind her in a window of 1280 by 720, with no instruments over it.
pub fn camera_behind(air: Air, her: Place, gaze: Gaze) -> Camera {
  Camera.following(air.land, her, gaze, 1280.0, 720.0)
}

pub fn camera_of(outing: Outing, gaze: Gaze = Gaze {}, time: F64 = 0.0) -> Camera {
  camera_behind(outing.night.air, outing.her_place(time), gaze)
}

// Has her look along a bearing, in radians.
pub fn glance(edit voyage: Voyage, bearing: F64, time: F64 = 0.0) {
  voyage.look(camera_of(voyage.outing, gaze: Gaze { bearing }, time: time), time)
}

// Shows her a balloon in this layer, from close behind it and through a long lens.
pub fn spy_on(edit voyage: Voyage, layer: Layer) {
  places = voyage.outing.fleet.companions.map(other => other.balloon.place)
  place = places.first_where(place => layer_at(place.height) == layer) else panic("none is there")
  eye = Place { ..place, spot: place.spot - Vector { y: 200.0 } }
  voyage.look(
    Camera {
      eye,
      forward: Vector { y: 1.0 },
      width: 100.0,
      height: 100.0,
      focal: 9000.0,
      horizon: 50.0,
    },
    0.0,
  )
}

// All that she can do to a voyage, in a form that a test can generate.
pub type Deed = fly(Order, seconds: u8) | glance(turn: u8, share: u8)

pub fn do(edit voyage: Voyage, deeds: [Deed]) {
  for deed in deeds {
    match deed {
      :fly(order, seconds) => for _ in 0..seconds { voyage.advance(order) }
      :glance(turn, share) => glance(edit voyage, F64(turn), time: F64(share) / 257.0)
    }
  }
}

// What the browser would keep, if she left the page in this pose.
pub fn kept_of(voyage: Voyage, pose: Pose) -> Kept {
  Kept {
    serial: 1,
    night: voyage.outing.night.number,
    winds: voyage.outing.night.air.winds,
    diary: voyage.diary else panic("she has cast off"),
    pose,
    outcome: Outcome(voyage.outing),
  }
}
