// An outing, and a diary of all that has changed it since she cast off. It's the diary that's kept,
// and she comes back by going through it again, so the night's own wind carries her there.
import json { Json }
import ./balloon { Order }
import ./camera { Camera }
import ./chart { Line }
import ./fleet { Fleet }
import ./night { Night }
import ./outing { Outing }
import ./readings { WindNotes }
import ./sightings { Sighting }
import ./wind { Layer }

// A look is a step only if it made a discovery.
pub type Step = drift(order: Order, seconds: Size) | look(camera: Camera, time: F64)
pub Step is Json

// `fleet` and `time` are as they were when she cast off, however long she had waited by then. A
// step for each look that reads a layer again would be too many to keep, so `notes` has what
// came of them.
pub data Diary { fleet: Fleet, time: F64, steps: List<Step> = [], notes: WindNotes = WindNotes() }

// The flights that browsers have already kept use the older name.
pub Diary is Json { notes as "glimpses" }

pub type Voyage { pub readonly outing: Outing, pub readonly diary: Diary? = none }
  // From when she casts off there's a diary, which leaves nothing out.
  claim (@diary is none) == (@outing.phase() == :waiting)
  claim if @diary is some(diary) {
    identical(
      some(@outing),
      retraced(launched(@outing.night, diary.fleet, diary.time), diary.steps),
    )
  } else {
    identical(some(@outing), waiting(@outing.night, @outing.fleet))
  }
  claim every method except [look] { identical(@notes(), old @notes()) }

// These four are for the claims. To a proof, each gives none if it doesn't return.
fn waiting(night: Night, fleet: Fleet) -> Outing? { Outing.among(night, fleet) }

fn launched(night: Night, fleet: Fleet, time: F64) -> Outing? {
  var outing = Outing.among(night, fleet)
  outing.launch(time)
  outing
}

fn advanced(take outing: Outing, order: Order) -> Outing? {
  outing.advance(order)
  outing
}

fn looked(take outing: Outing, camera: Camera, time: F64) -> Outing? {
  _ = outing.look(camera, time)
  outing
}

spec fn drifted(start: Outing?, order: Order, seconds: Int) -> Outing? {
  if seconds <= 0 { start } else { advanced(try drifted(start, order, seconds - 1), order) }
}

spec fn retraced(start: Outing?, steps: [Step]) -> Outing? {
  last = steps.last() else return start
  before = retraced(start, steps[..steps.size - 1])
  match last {
    :drift(order, seconds) => drifted(before, order, seconds)
    :look(camera, time) => looked(try before, camera, time)
  }
}

pub fn Voyage.new(take night: Night) -> Voyage {
  claim identical(result.outing, Outing(night))

  Voyage { outing: Outing(night) }
}

pub fn Voyage.launch(edit self, time: F64) {
  claim if (old @outing).phase() == :waiting {
    identical(some(@outing), launched(old @outing.night, old @outing.fleet, time))
  } else {
    identical(self, old self)
  }

  if @outing.phase() != :waiting { return }
  @diary = Diary { fleet: @outing.fleet, time }
  @outing.launch(time)
}

pub fn Voyage.advance(edit self, order: Order) {
  claim identical(some(@outing), advanced(old @outing, order))

  @outing.advance(order)
  if edit @diary is some(diary) {
    if diary.steps.last() is some(:drift(held, seconds)) and held == order {
      diary.steps[diary.steps.size - 1] = :drift(order, seconds + 1)
    } else {
      diary.steps.push(:drift(order, 1))
    }
  }
}

pub fn Voyage.look(edit self, camera: Camera, time: F64) {
  claim identical(some(@outing), looked(old @outing, camera, time))
  claim every layer: Layer {
    is_read = @outing.night.air.winds == :turning
      and layer != :valley
      and (old @outing).is_shown(layer, camera, time)
    @notes().latest.get(layer)
      == if is_read { some(@outing.flight.seconds()) } else { (old @notes()).latest.get(layer) }
  }

  discovered = @outing.flight.discoveries.size
  marks = @outing.look(camera, time)
  if edit @diary is some(diary) {
    if @outing.flight.discoveries.size > discovered { diary.steps.push(:look(camera, time)) }
    diary.notes.look(@outing.night.air, @outing.flight, camera, marks)
  }
}

pub fn Voyage.notes(self) -> WindNotes { @diary?.notes else WindNotes() }

pub fn Voyage.chart(self) -> List<Line> {
  claim identical(result, @outing.chart(@notes()))

  @outing.chart(@notes())
}

// Her discoveries and corrections, from the earliest on.
pub fn Voyage.ringed(self) -> List<Sighting> {
  (@outing.flight.discoveries + @notes().corrections).sorted_by(sighting => sighting.second)
}

pub fn Voyage.retrace(take night: Night, take diary: Diary) -> Voyage {
  claim identical(result.outing.night, night) and identical(result.diary, some(diary))

  var outing = Outing.among(night, diary.fleet)
  outing.launch(diary.time)
  spec start = outing
  for i, step in diary.steps {
    invariant identical(some(outing), retraced(start, diary.steps[..i]))

    match step {
      :drift(order, seconds) => {
        spec before = outing
        for second in 0..seconds {
          invariant identical(some(outing), drifted(before, order, second))

          outing.advance(order)
        }
      }
      :look(camera, time) => _ = outing.look(camera, time)
    }
  }

  Voyage { outing, diary }
}

// She comes back to the very flight that she left, with its chart and the other balloons. So the
// same orders take it on in the same way.
pub proof fn she_comes_back_to_what_she_left(left: Voyage) {
  claim if left.diary is some(diary) and Voyage.retrace(left.outing.night, diary) returns back {
    identical(back, left)
  }
}
