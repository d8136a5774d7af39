// Keeps her flight in the browser as it goes on, and takes her back to it.
import router
import widgets/toasts
import ./kept { Found, Kept, Outcome, Standing, next_serial }
import ./nights
import ./session

const storage_key = "flight"

// How this tab's flight is being kept.
data Keeping { serial: Int = 0, is_new: Bool = true, has_warned: Bool = false }

var keeping = Keeping {}

fn find() -> Found { kept.read(Storage.get(:local, storage_key)) }

pub fn start_new_flight() {
  @keeping = Keeping { serial: next_serial(find(), Clock.now()) }
}

fn save() {
  diary = session.voyage.diary else return
  flight = Kept {
    serial: @keeping.serial,
    night: session.night.number,
    diary,
    pose: session.pose,
    outcome: Outcome(session.voyage.outing),
  }

  standing: Standing = if @keeping.is_new {
    :new
  } else if session.is_moving {
    :moving
  } else {
    :still
  }

  found = find()
  if found == :flight(flight) or not flight.may_replace(found, standing) { return }
  if Storage.set(:local, storage_key, flight.text()) {
    @keeping.is_new = false
  } else if not @keeping.has_warned {
    @keeping.has_warned = true
    toasts.show(
      "This flight can't be kept, so it will be lost if you leave the page.",
      duration: 10s,
    )
  }
}

// While the night moves, it's saved each real second, and at once if the chart grows. Otherwise
// every change is saved. This goes by the night's time, which stops in a hidden tab.
live beat = (session.time / session.usual_pace).floor()
live resting_pose = if session.is_moving { none } else { some(session.pose) }

task keep_flight_aloft {
  run while session.phase == :flying
  restart on @beat, @resting_pose, session.chart.size

  save()
}

task keep_log {
  run while session.phase == :landed

  save()
}

// Returns false if the diary doesn't lead to the flight that she left.
fn come_back(flight: Kept) -> Bool {
  voyage = flight.voyage(session.night_numbered(flight.night)) else return false
  session.come_back(voyage, flight.pose)
  @keeping = Keeping { serial: flight.serial, is_new: false }
  true
}

task come_back_on_opening {
  :flight(flight) = find() else return
  opened_on = session.night.number
  if not flight.is_opened(nights.named_night(), opened_on) or not come_back(flight) { return }
  if flight.night != opened_on { router.replace("?night={flight.night}") }
}
