// Keeps her flight in the browser as it goes on, and takes her back to it.
import browser
import widgets/toasts
import ./address
import ./clock { usual_pace }
import ./history
import ./kept { Found, Kept, Outcome, next_serial, next_stint }
import ./session
import ./voyage { Diary }

pub const storage_key = "flight"

// How this tab's flight is being kept. Kept says what `serial` and `stint` are for.
data Keeping {
  serial: Int = 0,
  stint: Int = 0,
  // The night's time when the flight was given that stint. If it has moved, she has flown on since.
  flown_until: F64 = 0.0,
  // Until it has been saved once.
  is_new: Bool = true,
  has_warned: Bool = false,
}

var keeping = Keeping {}

// The serial of a flight whose diary didn't lead to the flight that she left.
pub var refused: Int? = none

pub fn find() -> Found { kept.read(Storage.get(:local, storage_key)) }

pub fn start_flight(is_on_trial: Bool = false) {
  if session.phase != :waiting { return }
  session.launch(is_on_trial)
  @keeping = Keeping { serial: next_serial(find(), Clock.now()) }
}

// Flying on earns a new stint, and looking around doesn't. The save that follows a pause or a
// landing has the last of her flying in it.
fn renew_stint_if_flown(found: Found) {
  if session.is_moving or session.time != @keeping.flown_until {
    @keeping.stint = next_stint(found, Clock.now())
    @keeping.flown_until = session.time
  }
}

fn this_flight(diary: Diary) -> Kept {
  Kept {
    serial: @keeping.serial,
    stint: @keeping.stint,
    night: session.night.number,
    winds: session.winds,
    diary,
    pose: session.pose,
    outcome: Outcome(session.voyage.outing),
  }
}

fn warn_once() {
  if @keeping.has_warned { return }
  @keeping.has_warned = true
  toasts.show("This flight can't be kept, so it will be lost if you leave the page.", duration: 10s)
}

pub fn save() {
  claim before Storage.set(_, _, _) { last Kept.may_replace returned true }

  if history.is_stale { return }
  diary = session.voyage.diary else return
  found = find()
  renew_stint_if_flown(found)
  flight = this_flight(diary)
  if found == :flight(flight) or not flight.may_replace(found, @keeping.is_new) { return }
  is_saved = Storage.set(:local, storage_key, flight.text())
  if is_saved { @keeping.is_new = false } else { warn_once() }
}

// While the night moves, it's saved each real second, and at once if the chart grows, her goal
// changes or the star comes, goes or moves. Otherwise every change is saved, including what she
// reads in the frame after a turn. This goes by the night's time, which stops in a hidden tab.
live beat = (session.time / usual_pace).floor()

live at_rest = if session.is_moving { none } else { some((session.pose, session.notes)) }

task keep_flight_aloft {
  run while session.phase == :flying
  restart on @beat, @at_rest, session.chart.size, session.goal, session.star?.layer

  save()
}

// Another tab that's still flying this flight may save over the log before it hears of it.
task keep_log {
  run while session.phase == :landed

  save()
  loop {
    await Window.wait_for(["storage"])
    if find() is :flight(other) and other.serial == @keeping.serial { save() }
  }
}

// Returns false if the flight's diary is refused.
pub fn come_back(flight: Kept) -> Bool {
  voyage = flight.voyage(session.night_numbered(flight.night, flight.winds)) else {
    @refused = flight.serial
    return false
  }

  session.come_back(voyage, flight.pose)
  @keeping = Keeping {
    serial: flight.serial,
    stint: flight.stint,
    flown_until: flight.pose.time,
    is_new: false,
  }

  true
}

task come_back_on_opening {
  :flight(flight) = find() else return
  (number, winds) = (session.night.number, session.winds)
  if not flight.is_opened(address.named_night(), winds, number) or not come_back(flight) { return }
  if (flight.night, flight.winds) != (number, winds) { address.point_to(session.night) }
}
