// What the pilot says, which depends on how the flight is going.
import ./balloon { Order }
import ./county { county_half_width, county_length }
import ./flight { Flight }
import ./night { Night }
import ./trial { is_home }
import ./wind { Air, Layer, layer_at }

pub type Advice =
  | paused
  | on_trial
  | how_to_fly
  | look_around
  | use_chart
  | find_a_wind
  | too_far_south
  | too_far_out
  | find_valley
  | ride_home
  | land_here
  | landing
  | over_water
  | out_of_gas

// `goal` is her goal's name.
pub fn Advice.text(self, goal: Str) -> Text {
  match self {
    :paused => "The night is paused, but you can still look around."
    :on_trial => "The pilot is repeating the trial flight. Rise or sink to take over."
    :how_to_fly =>
      "Rise or sink to catch another wind. The dots on the ground show where this one goes."
    :look_around =>
      "Drag to look around. Smoke, flags and other balloons show winds that you haven't flown."
    :use_chart => "Choose a wind on the chart that points toward one of tonight's sights."
    :find_a_wind =>
      "No wind on your chart goes toward {goal}. Rise, sink or look around to find one."
    :too_far_south =>
      "The lights and the launch field are to the north. A wind aloft will take you back."
    :too_far_out =>
      "There's only dark country out here. Find a wind that goes back toward the river."
    :find_valley =>
      "Get over a valley and sink into it. Its cool air slides back to the launch field."
    :ride_home => "The valley air will carry you to the launch field from here."
    :land_here => "The launch field is just below. This is the place to land."
    :landing => "Coming in to land."
    :over_water => "We'll stay up until there's dry land below."
    :out_of_gas => "It's midnight, and the gas is spent. We're coming down."
  }
}

// What the pilot knows, apart from the night and the flight.
pub data Situation { order: Order, has_star: Bool, is_paused: Bool, is_on_trial: Bool }

// The pilot says the first of these that applies.
pub fn advice(night: Night, flight: Flight, now: Situation) -> Advice? {
  claim (result == :paused) == now.is_paused
  claim (result == :on_trial) == (now.is_on_trial and not now.is_paused)

  // After those, she's told whenever no line has a star, unless there's a landing or midnight to
  // speak of.
  claim if now.has_star {
    result != :find_a_wind
  } else {
    now.is_paused
      or now.is_on_trial
      or result is some(:find_a_wind | :land_here | :landing | :over_water | :out_of_gas)
  }

  if now.is_paused { return :paused }
  if now.is_on_trial { return :on_trial }
  if flight.is_out_of_gas() { return :out_of_gas }
  if now.order == :land {
    return if night.air.land.is_water(flight.balloon.place.spot) { :over_water } else { :landing }
  }

  if is_the_place_to_land(flight, night.air) { return :land_here }
  if not now.has_star { return :find_a_wind }
  if way_back(night, flight) is some(way) { return way }
  lesson(flight)
}

fn is_in_valley_air(flight: Flight) -> Bool {
  layer_at(flight.balloon.place.height) == Layer.valley
}

// Within this many meters of the launch field, it's "just below".
const over_home = 200.0

// From above the valley air, the winds on the way down would carry her off again. Until she has
// seen a sight, she's only setting out.
fn is_the_place_to_land(flight: Flight, air: Air) -> Bool {
  is_in_valley_air(flight)
    and flight.balloon.place.spot.distance_to(air.land.home()) < over_home
    and not flight.visits.is_empty()
    and would_land_at_home(flight, air)
}

// A landing that takes more seconds than this ends far from where it began.
const longest_landing = 300

// A balloon drifts on as it sinks, and further if the pilot has to wait for a dry bank.
fn would_land_at_home(flight: Flight, air: Air) -> Bool {
  var later = flight.balloon
  for i in 0..longest_landing { later = later.after(air, flight.seconds() + i, :land) }

  is_home(later, air)
}

// She may stray this many meters south of the launch field while she has sights to see, since the
// valley air takes her that way as she casts off. Once she's going home, she may not pass it at
// all.
const leeway_south = 700.0

// And this far past the county's east or west edge, and its north edge.
const leeway_aside = 600.0
const leeway_north = 400.0

// Directions for someone who has strayed, or has nothing left to see.
fn way_back(night: Night, flight: Flight) -> Advice? {
  spot = flight.balloon.place.spot
  has_seen_all = night.suggestions().all(stop => flight.has_passed(stop.sight))
  if spot.y < (if has_seen_all { 0.0 } else { -leeway_south }) { return :too_far_south }
  if spot.x.abs() > county_half_width + leeway_aside { return :too_far_out }
  if has_seen_all or spot.y > county_length + leeway_north {
    return if is_in_valley_air(flight) { :ride_home } else { :find_valley }
  }

  none
}

// Each lesson has this many of the flight's seconds, in turn, until she sees her first sight.
const lessons: List<Advice> = [:how_to_fly, :look_around, :use_chart]
const lesson_seconds = 130

fn lesson(flight: Flight) -> Advice? {
  if flight.visits.is_empty() { lessons.get(flight.seconds() / lesson_seconds) } else { none }
}
