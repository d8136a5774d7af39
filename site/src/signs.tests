import ./testing/voyages { fly_until, set_off, spy_on, trial_orders }
import ./voyage { Voyage }

test "a signpost is named once she's near, and goes once she has seen its sight" {
  night = Night(42)
  var voyage = set_off(night)
  expect signposts(night, voyage.outing.flight).map(post => post.number) == [1, 2, 3, 4, 5, 6]

  // Kingsstow Stones are 1.5 km from the launch field.
  expect not signposts(night, voyage.outing.flight)[0].is_near
  (orders, reached) = (trial_orders(night), night.suggestions()[0].second)
  for order in orders[..reached - 1] { voyage.advance(order) }

  first = signposts(night, voyage.outing.flight)[0]
  expect first.name == "Kingsstow Stones" and first.is_near
  voyage.advance(orders[reached - 1])
  expect signposts(night, voyage.outing.flight).map(post => post.number) == [2, 3, 4, 5, 6]
}

// The layer and the age of each ring.
fn rings_of(voyage: Voyage) -> List<(Layer, F64)> {
  rings(voyage.outing, voyage.ringed(), voyage.chart(), 0.0).map(ring => (ring.layer, ring.age))
}

// The High drift turns by 23 degrees between these two sightings, so the second is a correction.
test "a ring lasts for a minute, unless a later one in its layer takes its place" {
  var voyage = set_off(Night(42, winds: :turning))
  for second in [600, 650] {
    fly_until(edit voyage, second, :hold(240))
    spy_on(edit voyage, :high)
    expect rings_of(voyage) == [(:high, 0.0)]
  }

  fly_until(edit voyage, 709, :hold(240))
  expect rings_of(voyage) == [(:high, 59.0)]
  fly_until(edit voyage, 710, :hold(240))
  expect rings_of(voyage).is_empty()
}
