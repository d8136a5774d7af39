// What the pilot says, which depends on how the flight is going.
import ./balloon { Order }
import ./county { county_half_width, county_length }
import ./flight { Flight }
import ./night { Night }
import ./trial { is_home }
import ./wind { Air, Layer, layer_at }

pub type Advice =
  | how_to_fly
  | look_around
  | use_chart
  | find_a_wind
  | too_far_south
  | too_far_out
  | find_valley
  | ride_home
  | land_here
  | landing
  | over_water
  | out_of_gas

// `goal` is her goal's name.
pub fn Advice.text(self, goal: Str) -> Text {
  match self {
    :how_to_fly =>
      "Rise or sink to catch another wind. The dots on the ground show where this one goes."
    :look_around =>
      "Drag to look around. Smoke, flags and other balloons show winds that you haven't flown."
    :use_chart => "Choose a wind on the chart that points toward one of tonight's sights."
    :find_a_wind =>
      "No wind on your chart goes toward {goal}. Rise, sink or look around to find one."
    :too_far_south =>
      "The lights and the launch field are to the north. A wind aloft will take you back."
    :too_far_out =>
      "There's only dark country out here. Find a wind that goes back toward the river."
    :find_valley =>
      "Get over a valley and sink into it. Its cool air slides back to the launch field."
    :ride_home => "The valley air will carry you to the launch field from here."
    :land_here => "The launch field is just below. This is the place to land."
    :landing => "Coming in to land."
    :over_water => "We'll stay up until there's dry land below."
    :out_of_gas => "It's midnight, and the gas is spent. We're coming down."
  }
}

// The first three pieces of advice get this many of the flight's seconds each.
const lesson_seconds = 130

// A landing that takes more seconds than this ends far from where it began.
const longest_landing = 300

// A balloon drifts on as it sinks, and further if the pilot has to wait for a dry bank.
fn would_land_at_home(flight: Flight, air: Air) -> Bool {
  var later = flight.balloon
  for i in 0..longest_landing { later = later.after(air, flight.seconds() + i, :land) }

  is_home(later, air)
}

pub fn advice(night: Night, flight: Flight, order: Order, has_star: Bool) -> Advice? {
  // She's told whenever no line has a star, unless there's a landing or midnight to speak of.
  claim if has_star {
    result != :find_a_wind
  } else {
    result is some(:find_a_wind | :land_here | :landing | :over_water | :out_of_gas)
  }

  (land, place) = (night.air.land, flight.balloon.place)
  if flight.is_out_of_gas() { return :out_of_gas }
  if order == :land {
    return if land.is_water(place.spot) { :over_water } else { :landing }
  }

  // From higher up, the winds on the way down would carry her off again.
  is_low = layer_at(place.height) == Layer.valley
  is_over_home = place.spot.distance_to(land.home()) < 200.0
  if is_low
      and is_over_home
      and not flight.visits.is_empty()
      and would_land_at_home(flight, night.air) {
    return :land_here
  }

  if not has_star { return :find_a_wind }
  has_seen_all = night.suggestions().all(stop => flight.has_passed(stop.sight))
  if place.spot.y < (if has_seen_all { 0.0 } else { -700.0 }) { return :too_far_south }
  if place.spot.x.abs() > county_half_width + 600.0 { return :too_far_out }
  if has_seen_all or place.spot.y > county_length + 400.0 {
    return if is_low { :ride_home } else { :find_valley }
  }

  if flight.visits.is_empty() {
    Advice.all[..3].get(flight.seconds() / lesson_seconds)
  } else {
    none
  }
}
