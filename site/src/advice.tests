import test_tabs
import ./balloon { Height }
import ./dice { NightNumber }
import ./log { Log }
import ./testing/tabs { cast_off, open, said, wait_until }
import ./testing/voyages { trial_orders }

fn flying(order: Order, has_star: Bool = true) -> Situation {
  Situation { order, has_star, is_paused: false, is_on_trial: false }
}

// Each new thing that the pilot says, over a flight with these orders.
fn all_said(night: Night, orders: [Order], has_star: Bool = true) -> List<Advice> {
  var flight = Flight(night.air), heard = List<Advice>()
  for order in orders {
    if flight.balloon.has_landed { break }
    if advice(night, flight, flying(order, has_star: has_star)) is some(words)
        and not heard.has(words) {
      heard.push(words)
    }

    flight.advance(night.air, night.county.sights, order)
  }

  heard
}

test "someone who stays low is taught to fly, and is then told that the lights are behind her" {
  heard = all_said(Night(1), List.filled(11_000, Order.hold(60)))
  expect heard == [:how_to_fly, :look_around, :too_far_south, :out_of_gas]
}

test "someone who's blown west is sent back to the river" {
  night = Night(1)
  orders = List.filled(700, Order.hold(655)) + List.filled(1500, Order.hold(435))
  expect all_said(night, orders).last() == :too_far_out
}

test "someone who has seen every suggested sight is guided home" {
  night = Night(1)
  heard = all_said(night, trial_orders(night))
  expect heard.filter(words => words is :ride_home | :land_here | :landing)
    == [:ride_home, :land_here, :landing]
}

test "while no line has a star, only landing and midnight come before saying so" {
  night = Night(1)
  tour = trial_orders(night)
  expect all_said(night, tour, has_star: false) == [:find_a_wind, :land_here, :landing]
  expect all_said(night, List.filled(11_000, Order.hold(60)), has_star: false)
    == [:find_a_wind, :out_of_gas]
}

test "once she has drifted past the launch field, the valley air isn't offered as the way to it" {
  night = Night(1)
  orders = trial_orders(night).filter(order => order != :land)
  var flight = Flight(night.air)
  for order in orders + List.filled(150, Order.hold(80)) {
    flight.advance(night.air, night.county.sights, order)
  }

  expect -700.0 < flight.balloon.place.spot.y < -200.0
  expect advice(night, flight, flying(:hold(80))) == :too_far_south
}

// What her log would call the landing, if she asked for one now.
fn title_if_she_lands(night: Night, take flight: Flight) -> Text {
  while not flight.balloon.has_landed { flight.advance(night.air, night.county.sights, :land) }
  Log(night, flight).entries.last()?.title else panic("a log has its landing")
}

// She flies the tour, but comes down the last of the valley at this height and doesn't land.
fn check_the_place_to_land(night: Night, last_order: Order) {
  orders = trial_orders(night).filter(order => order != :land)
  var flight = Flight(night.air), chances = 0
  for order in orders[..orders.size - 100] + List.filled(300, last_order) {
    flight.advance(night.air, night.county.sights, order)
    if advice(night, flight, flying(order)) == :land_here {
      expect title_if_she_lands(night, flight) == "Home again"
      chances += 1
    }
  }

  // That's five real seconds in which to act.
  expect chances >= 50
}

test "the pilot stops calling it the place to land once she's too far past to get down in time" {
  check_the_place_to_land(Night(1), :hold(125))
}

type InValleyAir = Height where it < 130

test "whenever the pilot says that this is the place to land, a landing ends at home" (
  number: NightNumber,
  height: InValleyAir,
) {
  set_time_limit(120s)
  check_the_place_to_land(Night(number), :hold(height))
}

test "on the page, the pilot gives the three lessons in turn, and then says nothing"
    with test_tabs {
  set_time_limit(5m)
  tab = cast_off(open("/?night=1"))
  for (clock, opening) in [
    ("21:01", "Rise or sink to catch another wind"),
    ("21:03", "Drag to look around"),
    ("21:05", "Choose a wind on the chart"),
  ] {
    wait_until(tab, clock)
    expect said(tab) is [words] and words.starts_with(opening)
  }

  wait_until(tab, "21:07")
  expect said(tab).is_empty()
}
