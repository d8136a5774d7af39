// The state of the page, and all that can change it.
import math { pi, tau }
import ./address
import ./balloon { Height, Order }
import ./camera { Camera, Gaze, Turning }
import ./changes { Winds }
import ./dice { NightNumber }
import ./fleet { Flier }
import ./goal { Goal }
import ./held
import ./helm { Helm, Pull, order_after }
import ./kept { Pose }
import ./markers { Markers }
import ./night { Night }
import ./notices
import ./star { Star }
import ./vector { Place, Vector }
import ./voyage { Voyage }

// This many of the flight's seconds pass in each real one.
pub const usual_pace = 10.0
const hurried_pace = 40.0

// She first rises to just above the hills.
const first_order = Order.hold(240)

pub var voyage = Voyage(Night(address.first_night(), winds: address.first_winds()))
pub var helm = Helm.own(first_order)
pub var gaze = Gaze {}
pub var is_paused = false
pub var is_hurrying = false
pub var is_reading_help = false
var turning: Turning? = none
var chosen: Goal? = none

// From when she comes back until she turns or goes on, nothing moves and nothing is charted. The
// window may have changed, or a notice gone, and that mustn't add a wind to the chart that she
// left.
pub var has_just_come_back = false

// The flight's seconds that have gone by. The world moves in whole seconds, and is painted part of
// the way to the next.
pub var time = 0.0

pub live night = @voyage.outing.night
pub live winds = @night.air.winds
pub live flight = @voyage.outing.flight
pub live chart = @voyage.chart()
pub live notes = @voyage.notes()
pub live ringed = @voyage.ringed()
pub live phase = @voyage.outing.phase()
pub live is_moving = @phase == :flying and not @is_paused and not @is_reading_help

pub live goal = @chosen else @flight.next_goal(@night.suggestions())
pub live star = Star.toward(@chart, way_to(@goal))

pub live pose = Pose {
  time: @time,
  helm: @helm,
  gaze: @gaze,
  turning: @turning,
  is_hurrying: @is_hurrying,
  chosen: @chosen,
}

pub live order = if @flight.is_out_of_gas() {
  Order.land
} else {
  @helm.order(@night.tour, @flight.seconds())
}

pub fn way_to(wanted: Goal) -> Vector { @night.spot_of(wanted) - @flight.balloon.place.spot }
pub fn her_place() -> Place { @voyage.outing.her_place(@time) }
pub fn time_aloft() -> F64 { @voyage.outing.time_aloft(@time) }
pub fn markers() -> Markers { @voyage.outing.markers(@time) }
pub fn fliers() -> List<Flier> { @voyage.outing.fliers(@time) }

pub fn night_numbered(number: NightNumber, wanted: Winds) -> Night {
  if number == @night.number and wanted == @winds { @night } else { Night(number, winds: wanted) }
}

// Starts a night afresh, with her on the ground.
pub fn begin(number: NightNumber, wanted: Winds) {
  @voyage = Voyage(night_numbered(number, wanted))
  @helm = :own(first_order)
  @gaze = Gaze {}
  @turning = none
  @chosen = none
  @is_paused = false
  @is_hurrying = false
  @has_just_come_back = false
  held.release_all()
}

pub fn come_back(take retraced: Voyage, left: Pose) {
  @voyage = retraced
  @time = left.time
  @helm = left.helm
  @gaze = left.gaze
  @turning = left.turning
  @chosen = left.chosen
  @is_paused = true
  @is_hurrying = left.is_hurrying
  @has_just_come_back = true
  held.release_all()
}

// The page casts off through keeping.stet, so that the flight is kept.
pub fn launch(is_on_trial: Bool) {
  @voyage.launch(@time)
  if is_on_trial {
    set_helm(:trial)
    face_next_stop()
  }
}

// This lets go of the cords, since one that's held would overrule it a second later.
fn set_helm(wanted: Helm) {
  held.release_cords()
  @helm = wanted
}

pub fn give(wanted: Order) {
  if @phase == :flying { set_helm(:own(wanted)) }
}

pub fn pull(cord: Pull) {
  if @phase == :flying {
    @helm = :own(order_after(cord, @flight.balloon.place.height))
  }
}

pub fn turn(by: F64, down: F64) {
  @has_just_come_back = false
  @turning = none
  @gaze = @gaze.turned(by, down)
}

// Starts to turn her toward a spot. It ends up a little to the right, clear of the balloon.
fn face(spot: Vector, briskness: F64 = 3.5) {
  @has_just_come_back = false
  @turning = Turning { bearing: (spot - @flight.balloon.place.spot).bearing() - 0.22, briskness }
}

// Her choice stands until she makes another, or the sight goes in her log.
pub fn choose(wanted: Goal) {
  @chosen = wanted
  face(@night.spot_of(wanted))
}

// On the trial flight, she turns slowly to wherever the pilot is going next.
fn face_next_stop() {
  face(@night.spot_of(@flight.next_goal(@night.suggestions())), briskness: 0.25)
}

fn keep_turning(seconds: F64) {
  for (by, down) in held.turns(seconds) { turn(by, down) }

  if @has_just_come_back { return }
  Turning { bearing, briskness } = @turning else return
  left_to_turn = (bearing - @gaze.bearing + pi).floor_mod(tau) - pi
  @gaze = @gaze.turned(left_to_turn * (1.0 - (-briskness * seconds).exp()), 0.0)
  if left_to_turn.abs() < 0.002 { @turning = none }
}

pub fn toggle_pause() {
  @has_just_come_back = false
  @is_paused = not @is_paused
}

pub fn toggle_hurry() { @is_hurrying = not @is_hurrying }

// A key that's let go while the help is open isn't reported to the page.
pub fn show_help(is_shown: Bool) {
  @is_reading_help = is_shown
  held.release_all()
}

// Moves everything on by this many real seconds.
pub fn advance(seconds: F64) {
  keep_turning(seconds)
  if @is_paused or @is_reading_help { return }

  later = @time + seconds * (if @is_hurrying { hurried_pace } else { usual_pace })
  for _ in 0..(later.floor() - @time.floor()).to_int_clamped() { advance_a_second() }

  @time = later
}

fn advance_a_second() {
  if held.cord() is some(cord) { pull(cord) }

  logged = @flight.visits.size
  @voyage.advance(@order)
  notices.announce(@voyage.outing, @flight.visits[logged..])
  for visit in @flight.visits[logged..] {
    if @chosen == :sight(visit.sight) { @chosen = none }
    if @helm == :trial { face_next_stop() }
  }
}

// Charts whatever marks the wind in this view, which has to be the one that's painted.
pub fn look_through(camera: Camera) {
  if not @has_just_come_back { @voyage.look(camera, @time) }
}
