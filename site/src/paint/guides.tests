import ../balloon { Balloon }

test "the dots of her course are where she'll be if she holds her height" {
  air = Air(1)
  height = each(80, 435)
  var balloon = Balloon {
    place: Place { spot: air.land.valley_middle(2000.0), height: F64(height) },
  }

  for dot in course(air, 0, balloon.place) {
    for _ in 0..20 { balloon = balloon.after(air, 0, :hold(height)) }

    expect dot.distance_to(balloon.place.spot) < 0.01
  }
}
