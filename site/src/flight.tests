import ./changes { Winds }
import ./night { Night }
import ./testing/voyages { fly }

test "the trial flight's orders take her past every suggested sight, at the same seconds" {
  night = Night(each(1, 2, 42, 365), winds: each(Winds.all))
  tour = night.tour else panic("there's no tour")
  var flight = Flight(night.air)
  for order in tour.orders { flight.advance(night.air, night.county.sights, order) }

  expect flight.visits == night.suggestions() and flight.balloon.has_landed
}

test "at midnight she lands, whatever she asks for" {
  air = Air(1)
  var flight = Flight(air)
  fly(edit flight, air, :hold(700), seconds_of_gas)
  expect flight.is_out_of_gas() and flight.balloon.place.height > 690.0
  fly(edit flight, air, :hold(700), 600)
  expect flight.balloon.has_landed
}
