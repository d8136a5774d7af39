// The flight that the browser keeps: how it's written down, when it's returned to, and what may
// take its place.
import crc
import json { Json }
import ./changes { Winds }
import ./dice { NightNumber }
import ./night { Night }
import ./outing { Outing }
import ./pose { Pose }
import ./trial { Stop }
import ./voyage { Diary, Voyage }
import ./wind { Layer }

// What a diary should lead to. It might not, if the program has changed since it was written.
pub data Outcome {
  has_landed: Bool,
  meters: List<F64>,
  visits: List<Stop>,
  // The layers on her chart, counted up from the valley air's 0.
  charted: List<Int>,
}

// The flights that browsers have already kept use the older name, and have numbers for layers.
pub Outcome is Json { charted as "winds" }

pub fn Outcome.new(outing: Outing) -> Outcome {
  place = outing.flight.balloon.place
  Outcome {
    has_landed: outing.flight.balloon.has_landed,
    meters: [place.spot.x.round(), place.spot.y.round(), place.height.round()],
    visits: outing.flight.visits,
    charted: Layer.all.filter(layer => outing.flight.knows(layer)).map(layer => Int(layer)),
  }
}

// A flight that's cast off later has a higher `serial`. Of two tabs' copies of one flight, the one
// that she flew on with later has a higher `stint`, whatever their clocks say. An older page kept
// no `stint`, and before the winds could turn, no `winds`.
pub data Kept {
  serial: Int,
  stint: Int = 0,
  night: NightNumber,
  winds: Winds = :steady,
  diary: Diary,
  pose: Pose,
  outcome: Outcome,
}

Kept is Json { is_saved = true }

pub type Found = nothing | damaged | flight(Kept)

fn Found.kept(self) -> read Kept? {
  if self is :flight(kept) { kept } else { none }
}

fn checksum(text: Str) -> Text { crc.crc32(0, text).hex(8) }

// The checksum catches damage that would still read as some flight, though not as hers.
pub fn Kept.text(self) -> Text {
  body = json.encode(self)
  "{checksum(body)} {body}"
}

pub fn read(stored: Str?) -> Found {
  text = stored else return :nothing
  (sum, some(body)) = text.cut(' ') else return :damaged
  if sum != checksum(body) { return :damaged }
  :flight(json.try_decode<Kept>(body) else return :damaged)
}

pub fn Kept.voyage(self, take night: Night) -> Voyage? {
  require night.number == @night and night.air.winds == @winds
  claim if result is some(voyage) {
    voyage.outing.night.number == @night
      and voyage.outing.night.air.winds == @winds
      and identical(voyage.diary, some(@diary))
  }

  voyage = Voyage.retrace(night, @diary)
  if Outcome(voyage.outing) == @outcome { voyage } else { none }
}

// Whether the page opens on this flight. `named` is the night in the address, and `winds` are those
// that the address means.
pub fn Kept.is_opened(self, named: NightNumber?, winds: Winds, tonight: NightNumber) -> Bool {
  if named is some(night) {
    night == @night and winds == @winds
  } else {
    tonight == @night or not @outcome.has_landed
  }
}

// Whether a tab may save this flight over what it finds, which another tab may have put there. A
// flight is new until it has been saved once.
pub fn Kept.may_replace(self, found: Found, is_new: Bool) -> Bool {
  // An older flight never takes a later one's place, and a log is lost only to a later flight.
  claim if result and found is :flight(other) {
    other.serial < @serial or (other.serial == @serial and not other.outcome.has_landed)
  }

  // The first window to land has its log kept, however things stand in the other.
  claim if @outcome.has_landed and found is :flight(other) and other.serial == @serial {
    result == not other.outcome.has_landed
  }

  // While both are aloft, a tab saves unless she has since flown on in another.
  claim if not @outcome.has_landed and found is :flight(other) and other.serial == @serial {
    other.outcome.has_landed or result == (other.stint <= @stint)
  }

  match found {
    :nothing => true
    :damaged => is_new
    :flight(other) if other.serial != @serial => other.serial < @serial
    :flight(other) =>
      not other.outcome.has_landed and (@outcome.has_landed or other.stint <= @stint)
  }
}

// Serials and stints go by the clock, but each is higher than the last even if that has gone back.
fn stamp_after(last: Int?, now: Moment) -> Int {
  if last is some(stamp) { max(now.ms(), stamp + 1) } else { now.ms() }
}

pub fn next_serial(found: Found, now: Moment) -> Int { stamp_after(found.kept()?.serial, now) }
pub fn next_stint(found: Found, now: Moment) -> Int { stamp_after(found.kept()?.stint, now) }

pub proof fn casting_off_replaces_whatever_is_kept(fresh: Kept, found: Found, now: Moment) {
  claim if next_serial(found, now) returns serial {
    fresh.serial != serial or fresh.may_replace(found, true)
  }
}

// Whatever she changes in a tab that she had `left`, it doesn't undo what she has `flown` since.
pub proof fn flying_on_is_kept_over_a_paused_tab(flown: Kept, last: Kept, left: Kept, now: Moment) {
  claim if next_stint(:flight(last), now) returns stint
      and flown.stint == stint
      and left.stint <= last.stint
      and flown.serial == last.serial
      and left.serial == last.serial
      and not last.outcome.has_landed
      and not left.outcome.has_landed {
    every is_new: Bool {
      flown.may_replace(:flight(last), is_new) and not left.may_replace(:flight(flown), is_new)
    }
  }
}
