// The flight that's on the page, and all that can change it.
import ./address
import ./balloon { Order }
import ./camera { Camera }
import ./changes { Winds }
import ./clock { Pause }
import ./dice { NightNumber }
import ./fleet { Flier }
import ./goal { Goal }
import ./held
import ./helm { Helm, Pull, order_after }
import ./markers { Markers }
import ./night { Night }
import ./notices
import ./pose { Pose }
import ./star { Star }
import ./vector { Place, Vector }
import ./voyage { Voyage }

// She turns quickly to a place that she chooses, and slowly to where the trial flight goes next.
const choosing_briskness = 3.5
const trial_briskness = 0.25

pub var voyage = Voyage(Night(address.first_night(), winds: address.first_winds()))
pub var pose = Pose(0.0)
var pause = Pause.off
pub var is_reading_help = false

pub live night = @voyage.outing.night
pub live winds = @night.air.winds
pub live flight = @voyage.outing.flight
pub live chart = @voyage.chart()
pub live notes = @voyage.notes()
pub live ringed = @voyage.ringed()
pub live phase = @voyage.outing.phase()

// The pose changes at every frame, so whatever needs only a part of it reads one of these.
pub live time = @pose.time
pub live helm = @pose.helm
pub live gaze = @pose.gaze
pub live is_hurrying = @pose.is_hurrying
live chosen = @pose.chosen

pub live is_paused = @pause != :off
pub live has_just_come_back = @pause == :just_back
pub live is_moving = @phase == :flying and not @is_paused and not @is_reading_help

live next_goal = @flight.next_goal(@night.suggestions())
pub live goal = @chosen else @next_goal
pub live star = Star.toward(@chart, way_to(@goal))

pub live order = if @flight.is_out_of_gas() {
  Order.land
} else {
  @helm.order(@night.tour, @flight.seconds())
}

pub fn way_to(wanted: Goal) -> Vector { @night.spot_of(wanted) - @flight.balloon.place.spot }
pub fn her_place() -> Place { @voyage.outing.her_place(@time) }
pub fn markers() -> Markers { @voyage.outing.markers(@time) }
pub fn fliers() -> List<Flier> { @voyage.outing.fliers(@time) }

pub fn night_numbered(number: NightNumber, wanted: Winds) -> Night {
  if number == @night.number and wanted == @winds { @night } else { Night(number, winds: wanted) }
}

fn start(take voyage: Voyage, take pose: Pose, pause: Pause) {
  @voyage = voyage
  @pose = pose
  @pause = pause
  held.release_all()
}

// Starts a night afresh, with her on the ground.
pub fn begin(number: NightNumber, wanted: Winds) {
  start(Voyage(night_numbered(number, wanted)), Pose(@time), :off)
}

pub fn come_back(take retraced: Voyage, left: Pose) { start(retraced, left, :just_back) }

// The page casts off through keeping.stet, so that the flight is kept.
pub fn launch(is_on_trial: Bool) {
  @voyage.launch(@time)
  if is_on_trial {
    set_helm(:trial)
    face(@next_goal, trial_briskness)
  }
}

// This lets go of the cords, since one that's held would overrule it a second later.
fn set_helm(wanted: Helm) {
  held.release_cords()
  @pose.helm = wanted
}

pub fn give(wanted: Order) {
  if @phase == :flying { set_helm(:own(wanted)) }
}

pub fn pull(cord: Pull) {
  if @phase == :flying {
    @pose.helm = :own(order_after(cord, @flight.balloon.place.height))
  }
}

// Once she has turned, what's in view is new, and can be charted.
fn stir() {
  if @has_just_come_back { @pause = :on }
}

pub fn turn(by: F64, down: F64) {
  stir()
  @pose.turn(by, down)
}

fn face(place: Goal, briskness: F64) {
  stir()
  way = way_to(place)
  @pose.face(way, briskness)
}

pub fn choose(wanted: Goal) {
  @pose.chosen = wanted
  face(wanted, choosing_briskness)
}

pub fn toggle_pause() {
  @pause = if @is_paused { :off } else { :on }
}

pub fn toggle_hurry() { @pose.is_hurrying = not @is_hurrying }

// A key that's let go while the help is open isn't reported to the page.
pub fn show_help(is_shown: Bool) {
  @is_reading_help = is_shown
  held.release_all()
}

// Moves everything on by this many real seconds.
pub fn advance(seconds: F64) {
  for (by, down) in held.turns(seconds) { turn(by, down) }

  if not @has_just_come_back { @pose.keep_turning(seconds) }
  if @is_paused or @is_reading_help { return }

  later = clock.time_after(@time, seconds, @is_hurrying)
  for _ in 0..clock.ticks_between(@time, later) { advance_a_second() }

  @pose.time = later
}

fn advance_a_second() {
  if held.cord() is some(cord) { pull(cord) }

  logged = @flight.visits.size
  @voyage.advance(@order)
  if @phase == :flying { notices.announce_any_change(@winds, @flight.seconds()) }
  for visit in @flight.visits[logged..] {
    notices.announce_visit(@night.county.sights[visit.sight])
    if @chosen == :sight(visit.sight) { @pose.chosen = none }
    if @helm == :trial { face(@next_goal, trial_briskness) }
  }
}

// Charts whatever marks the wind in this view, which has to be the one that's painted.
pub fn look_through(camera: Camera) {
  if not @has_just_come_back { @voyage.look(camera, @time) }
}
