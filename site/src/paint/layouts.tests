import ../markers { flagpole_length }

test "each flagpole but the launch field's stands on a tower, and smoke comes from a roof or a fire" {
  night = Night(each(1, 2))
  fixtures = fixtures_of(night)
  for flag in night.markers.flags[1..] {
    expect fixtures.any(fixture => {
      fixture.prop is :tower(tower)
        and fixture.place.spot == flag.top.spot
        and (fixture.place.height + tower.height + flagpole_length).is_near(flag.top.height, 0.01)
    })
  }

  for trail in night.markers.smoke {
    expect fixtures.any(fixture => {
      fixture.prop is :building(_) | :fire and fixture.place.spot == trail.places[0].spot
    })
  }
}

test "every sight is lit, so that it can be found in the dark" {
  night = Night(3)
  pools = fixtures_of(night).filter(fixture => fixture.prop is :pool(_, _))
  for sight in night.county.sights { expect pools.any(pool => sight.is_under(pool.place.spot)) }
}
