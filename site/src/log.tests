import ./balloon { Order }
import ./testing/voyages { trial_orders }

fn flown_by(night: Night, orders: [Order]) -> Flight {
  var flight = Flight(night.air)
  for order in orders + List.filled(900, Order.land) {
    if not flight.balloon.has_landed { flight.advance(night.air, night.county.sights, order) }
  }

  flight
}

test "the log of the trial flight has every suggested sight, and ends at home" {
  night = Night(1)
  log = Log(night, flown_by(night, trial_orders(night)))
  names = night.suggestions().map(stop => night.county.sights[stop.sight].name)
  expect log.entries.map(entry => entry.title) == ["Cast off"] + names + ["Home again"]
  expect log.entries.map(entry => entry.label).join("") == "HabcdeX"
  expect log.missed.is_empty() and log.suggestions_seen == 5
}

test "a flight down the valley drifts three meters a second, and misses everything" {
  night = Night(1)
  flight = flown_by(night, List.filled(1000, Order.hold(100)))
  log = Log(night, flight)
  expect log.meters_drifted.is_near(3.0 * F64(flight.seconds()), 0.01)
  expect log.highest.is_near(100.0, 1.0)
  expect log.entries.map(entry => entry.title) == ["Cast off", "Down in the dark country"]
  expect log.missed.size == 5 and log.suggestions_seen == 0
}

test "a sight's entry says when she reached it, and in which layer" {
  night = Night(1)

  // The Moon road goes just west of the ferry, and the Low drift takes her back on the way down.
  log = Log(night, flown_by(night, List.filled(600, Order.hold(655))))
  expect log.entries[1].title == "Quarnby Ferry" and log.suggestions_seen == 1
  expect log.entries[1].dateline() == "21:12, at 283 m in the Low drift"
}

test "the chart says how she knows each layer" {
  seen = Line { layer: :low, wind: Vector {}, seconds_flown: 0, marker: :flag }
  expect source_of(seen) == "Shown by a flag"
  expect source_of(Line { ..seen, seconds_flown: 130 }) == "Shown by a flag, then flown for 2 min"
  expect source_of(Line { ..seen, seconds_flown: 9, marker: none }) == "Flown for under a minute"
}

test "the two ferries of night 42's trial flight have different sentences" {
  night = Night(42)
  log = Log(night, flown_by(night, trial_orders(night)))
  ferries = log.entries.filter(entry => entry.title.ends_with("Ferry"))
  expect ferries.map(entry => entry.title) == ["Otterford Ferry", "Glimley Ferry"]
  expect ferries[0].note != ferries[1].note
}

test "the grid has a layer's wind in each calm spell that she read it in, and not for a change" {
  night = Night(42, winds: :turning)

  // She's in the Middle drift until 21:20. On her way down she's in the Low drift only while the
  // winds are turning.
  flight = flown_by(night, List.filled(1200, Order.hold(435)) + List.filled(300, Order.hold(240)))
  rows = [Layer.middle, Layer.low].map(layer => {
    winds_by_spell(night.air, flight, WindNotes(), layer)
      .map(cell => cell.map(wind => wind.bearing().to_degrees().round()))
  })

  expect rows[0] == [some(265.0), some(320.0), none] and rows[1] == [some(353.0), none, none]
}
