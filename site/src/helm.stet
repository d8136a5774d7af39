// What her controls ask of the pilot.
import json { Json }
import ./balloon { Height, Order, highest_height, lowest_height }
import ./trial { Tour }

pub type Pull = burn | vent

// She gives the orders herself, or else the pilot repeats the trial flight.
pub type Helm = own(Order) | trial
pub Helm is Json

// A pull asks for this many meters more or less than she has, which makes for the fastest climb.
const pull_length = 32.0

// The order for someone who pulls on the burner or the vent at this height.
pub fn order_after(pull: Pull, height: F64) -> Order {
  wanted = if pull == :burn { height + pull_length } else { height - pull_length }
  :hold(Height(wanted.round().to_int_clamped(lowest_height, highest_height)))
}

// The order for this second of the flight.
pub fn Helm.order(self, tour: Tour?, second: Size) -> Order {
  claim if self is :own(order) { result == order }
  claim if self == :trial and tour is some(flown) and second < flown.orders.size {
    result == flown.orders[second]
  }

  match self {
    :own(order) => order
    :trial => if tour is some(flown) { flown.orders.get(second) else :land } else { :land }
  }
}

expect order_after(:burn, 100.4) == :hold(132) and order_after(:vent, 100.4) == :hold(68)
expect order_after(:burn, 690.0) == :hold(700) and order_after(:vent, 50.0) == :hold(40)
expect Helm.trial.order(Tour { orders: [:hold(90), :hold(200)] }, 1) == :hold(200)
