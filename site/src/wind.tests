import ./land

test "the layers are stacked with no gaps, and only the valleys reach into the lowest" {
  for i in 1..Layer.all.size { expect Layer.all[i].bottom == Layer.all[i - 1].top }

  expect Layer.valley.top < land.upland_height
  expect Layer.hilltop.top > land.highest_hill
}

test "each layer aloft blows its own way, and none toward the south" (night: NightNumber) {
  air = Air(night)
  headings = Layer.all[1..].map(layer => air.wind_in(layer, Vector {}, 0).with_length(1.0))
  for i, heading in headings {
    expect heading.y > -0.4
    for other in headings[..i] { expect heading.dot(other) < 25.0.to_radians().cos() }
  }
}

test "the valley air blows south over the launch field" (night: NightNumber) {
  air = Air(night)
  expect air.wind_at(Place { spot: air.land.home(), height: 60.0 }, 0).y < -2.5
}

// Each wind aloft, from the lowest up, as its degrees east of north and its km/h.
fn compass(air: Air, second: Size) -> List<(F64, F64)> {
  Layer.all[1..].map(layer => {
    wind = air.wind_in(layer, Vector {}, second)
    (wind.x.atan2(wind.y).to_degrees(), 3.6 * wind.length())
  })
}

fn rounded(air: Air, second: Size) -> List<Text> {
  compass(air, second)
    .map(((degrees, speed)) => "{degrees.floor_mod(360.0).to_fixed(0)} at {speed.to_fixed(0)}")
}

test "night 42 has its twin's winds until 21:10, and then two of them trade directions" {
  (steady, turning) = (Air(42), Air(42, winds: :turning))
  first: List<Text> = ["100 at 9", "353 at 11", "265 at 11", "320 at 12", "48 at 15"]
  for second in [0, 599, 600] { expect rounded(turning, second) == first }
  for second in [0, 660, 720, 20_000] { expect compass(steady, second) == compass(turning, 0) }

  // The Middle drift and the High drift meet midway.
  expect rounded(turning, 660) == first[..2] + ["293 at 11", "293 at 12", "48 at 15"]
  for second in [720, 1199, 1200] {
    expect rounded(turning, second) == first[..2] + ["320 at 11", "265 at 12", "48 at 15"]
  }
}

test "in each change just two layers turn, evenly and by the north, and trade directions" (
  night: NightNumber,
) {
  air = Air(night, winds: :turning)
  var pairs = Set<List<Int>>()
  for start in 600..=10_200 by 600 {
    (before, after) = (compass(air, start - 1), compass(air, start + 120))
    pair = [0, 1, 2, 3, 4].filter(level => before[level] != after[level])
    [one, other] = pair else panic("{pair.size} layers turned")
    pairs.add(pair)
    expect after[one].0.is_near(before[other].0, 1e-9)
      and after[other].0.is_near(before[one].0, 1e-9)
    for gone in [0, 1, 30, 60, 119, 120, 599] {
      for level, (degrees, speed) in compass(air, start + gone) {
        turn = (after[level].0 - before[level].0) * F64(min(gone, 120)) / 120.0
        expect degrees.is_near(before[level].0 + turn, 1e-9) and degrees.abs() < 113.0
        expect speed.is_near(compass(air, 0)[level].1, 1e-9)
      }
    }
  }

  expect pairs.size > 2
  expect compass(air, 10_860) == compass(air, 10_320)
}

test "the valley air never changes" (night: NightNumber, second: u16, x: i8, y: i8) {
  spot = Vector { x: 20.0 * F64(x), y: 40.0 * F64(y) }
  expect Air(night, winds: :turning).wind_in(:valley, spot, second)
    == Air(night).wind_in(:valley, spot, 0)
}
