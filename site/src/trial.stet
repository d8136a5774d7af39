// Trial flights. Before a night begins, the program flies it several times, and the sights that it
// suggests are those that the best of these flights passed.
import json { Json }
import ./balloon { Balloon, Order }
import ./county { Sight }
import ./dice { Dice, NightNumber }
import ./pilot
import ./wind { Air }

// A flight starts at nine, and has to start landing at midnight.
pub const seconds_of_gas = 3 * 60 * 60

// A landing this close to the launch field counts as getting home.
const home_reach = 350.0

// More than the usual number of trials are flown if the best so far has too few stops.
const usual_trials = 6
const most_trials = 80
const fewest_stops = 4
const most_stops = 6

// The pilot gives up on a sight after this many seconds.
const patience = 700

// Where a balloon is after it's launched and given one of these orders each second.
pub spec fn flown(air: Air, orders: [Order]) -> Balloon {
  last = orders.last() else return Balloon.at_launch(air)
  flown(air, orders[..orders.size - 1]).after(air, orders.size - 1, last)
}

// A sight, by its position in the county's list, and how many seconds it took to reach.
pub data Stop is Json { sight: Size, second: Size }

pub data Tour { orders: List<Order> = [], stops: List<Stop> = [] }

// Whether the orders really do take a balloon over each stop, and then land it back home in time.
// It spells out its own limits, so that a slip in the code's can't change it too.
pub spec fn is_flyable(tour: Tour, air: Air, sights: [Sight]) -> Bool {
  end = flown(air, tour.orders)
  tour.orders.size <= 3 * 60 * 60
    and end.has_landed
    and end.place.spot.distance_to(air.land.home()) <= 350.0
    and every stop in tour.stops {
      stop.sight < sights.size
        and stop.second <= tour.orders.size
        and sights[stop.sight].spot.distance_to(flown(air, tour.orders[..stop.second]).place.spot)
          <= 240.0
    }
}

pub fn is_home(balloon: Balloon, air: Air) -> Bool {
  balloon.has_landed and balloon.place.spot.distance_to(air.land.home()) <= home_reach
}

// Flies the orders from the launch, and notes the sights on the way. A flight that doesn't get home
// in time isn't complete, and gives none.
fn fly_trial(air: Air, sights: [Sight], orders: [Order]) -> Tour? {
  claim if result is some(tour) { is_flyable(tour, air, sights) }

  var balloon = Balloon.at_launch(air), stops = List<Stop>()
  for second, order in orders {
    invariant identical(balloon, flown(air, orders[..second]))

    balloon = balloon.after(air, second, order)
    if sights.find_where(sight => sight.is_under(balloon.place.spot)) is some(sight) {
      if not stops.any(stop => stop.sight == sight) {
        stops.push(Stop { sight, second: second + 1 })
      }
    }
  }

  if orders.size > seconds_of_gas or not is_home(balloon, air) { return none }
  Tour { orders, stops }
}

// A flight that's being made up as it goes.
type Attempt { balloon: Balloon, orders: List<Order> = [], passed: List<Sight> = [] }

fn Attempt.follow(edit self, air: Air, sights: [Sight], order: Order) {
  for _ in 0..pilot.thinking_time {
    if @balloon.has_landed { return }
    @balloon = @balloon.after(air, @orders.size, order)
    @orders.push(order)
    for sight in sights {
      if sight.is_under(@balloon.place.spot) and not @passed.has(sight) { @passed.push(sight) }
    }
  }
}

// Picks a sight that's near, isn't to the south, and is of a new kind if that can be managed.
fn Attempt.next_goal(self, sights: [Sight], edit dice: Dice) -> Sight? {
  here = @balloon.place.spot
  ahead = sights.filter(sight => sight.spot.y > here.y and not @passed.has(sight))
  costs = ahead.map(sight => {
    sameness = if @passed.any(other => other.kind == sight.kind) { 2.5 } else { 1.0 }
    (sight, here.distance_to(sight.spot) * sameness * dice.between(1.0, 1.8))
  })

  (try costs.min_by(((_, cost)) => cost)).0
}

fn propose_orders(air: Air, sights: [Sight], edit dice: Dice) -> List<Order> {
  var attempt = Attempt { balloon: Balloon.at_launch(air) }

  // The last stop is left for the way home, which usually passes a ferry.
  for _ in 0..most_stops {
    if attempt.passed.size >= most_stops - 1 { break }
    goal = attempt.next_goal(sights, edit dice) else break
    deadline = attempt.orders.size + patience
    while attempt.orders.size < deadline and not attempt.passed.has(goal) {
      layer = pilot.best_layer(air, attempt.orders.size, attempt.balloon.place, goal.spot)
      attempt.follow(air, sights, pilot.order_for(layer))
    }
  }

  while attempt.orders.size < seconds_of_gas and not attempt.balloon.has_landed {
    attempt.follow(
      air,
      sights,
      pilot.order_for_home(air, attempt.orders.size, attempt.balloon.place),
    )
  }

  attempt.orders
}

// Variety counts for most, with the three sights that a night is best known for counting double.
// After that, a short flight is better than a long one.
fn merit(tour: Tour, sights: [Sight]) -> F64 {
  kinds = Set.of(tour.stops.map(stop => sights[stop.sight].kind))
  famous = kinds.keys().count(kind => kind is :fair | :ferry | :greenhouses)
  extra_stops = max(0, tour.stops.size - most_stops)
  F64(kinds.size + famous - 2 * extra_stops) - F64(tour.orders.size) / 1500.0
}

// The best of the trial flights that were completed, or none if none was.
pub fn choose_tour(night: NightNumber, air: Air, sights: [Sight]) -> Tour? {
  claim if result is some(tour) { is_flyable(tour, air, sights) }

  var dice = Dice(night, :trials)
  var best: Tour? = none
  for trials_flown in 0..most_trials {
    // Only a trial that was completed is ever kept.
    invariant if best is some(tour) { is_flyable(tour, air, sights) }

    is_good_enough = best is some(kept) and kept.stops.size >= fewest_stops
    if trials_flown >= usual_trials and is_good_enough { break }
    tour = fly_trial(air, sights, propose_orders(air, sights, edit dice)) else continue
    if best is some(rival) and merit(rival, sights) >= merit(tour, sights) { continue }
    best = tour
  }

  best
}
