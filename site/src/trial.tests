import ./changes { Winds }
import ./county { County }
import ./vector { Vector }

test "a night's tour, flown again, passes just its stops in order and lands at home" {
  // The first six trials of night 9341 pass only two sights. In turning winds, the best of night
  // 4086's first forty passes only three.
  night = NightNumber(each(1, 2, 3, 365, 4086, 9341, 9999))
  air = Air(night, winds: each(Winds.all))
  sights = County(night, air.land).sights
  tour = choose_tour(night, air, sights) else panic("no trial flight was completed")

  var balloon = Balloon.at_launch(air), passed = List<Int>()
  for second, order in tour.orders {
    balloon = balloon.after(air, second, order)
    for i, sight in sights {
      if sight.spot.distance_to(balloon.place.spot) <= 240.0 and not passed.has(i) {
        passed.push(i)
      }
    }
  }

  expect passed.size >= 4
  expect passed == tour.stops.map(stop => Int(stop.sight))
  expect balloon.has_landed and balloon.place.spot.distance_to(air.land.home()) < 350.0
}

test "the tour is the best of the first six trials, if that has four stops" {
  night = NightNumber(each(1, 2, 3, 4, 5, 6, 7, 8, 68, 365))
  air = Air(night)
  sights = County(night, air.land).sights
  var dice = Dice(night, :trials), completed = List<Tour>()
  for _ in 0..6 {
    if fly_trial(air, sights, propose_orders(air, sights, edit dice)) is some(tour) {
      completed.push(tour)
    }
  }

  best = completed.min_by(tour => -merit(tour, sights)) else panic("none was completed")
  expect best.stops.size >= 4 and choose_tour(night, air, sights) == best
}

test "a flight that's still in the air, or lands far from home, isn't a completed trial" {
  air = Air(1)
  away = List.filled(900, Order.hold(650))
  expect fly_trial(air, [], away) is none
  expect fly_trial(air, [], away + List.filled(900, Order.land)) is none
  expect fly_trial(air, [], List.filled(60, Order.land)) is not none
}

test "a sight that the trial flight didn't pass isn't one of its stops" {
  air = Air(1)
  far = Sight {
    kind: :fair,
    name: "Far Fair",
    note: "",
    spot: air.land.home() + Vector { x: 900.0 },
  }

  near = Sight {
    kind: :castle,
    name: "Near Castle",
    note: "",
    spot: air.land.home() + Vector { x: 90.0 },
  }

  tour = fly_trial(air, [far, near], List.filled(60, Order.land)) else panic("it didn't get home")
  expect tour.stops == [Stop { sight: 1, second: 1 }]
}
