// The proofs end at the Outing. These tests follow it the rest of the way, to what's on the screen.
import test_tabs { BrowserTab, css, wait }
import ./camera { Cover, Gaze }
import ./dice { NightNumber }
import ./helm { Helm }
import ./markers { Mark }
import ./paint/weather
import ./testing/tabs { cast_off, drag_round, layers, open }
import ./testing/voyages { camera_behind }
import ./vector { Vector }
import ./wind
import ./words

with test_tabs

fn brightness(tab: BrowserTab, x: F64, y: F64) -> Int {
  color = tab.color_at(css(".scene"), x, y)
  color.r + color.g + color.b
}

fn camera_at_launch(night: Night, width: F64, height: F64) -> Camera {
  Camera.following(night.air.land, Balloon.at_launch(night.air).place, Gaze {}, width, height)
}

// Where the edge of a bright shape is, within 6 pixels of `near`. `inward` is 1 for a left edge.
fn edge_near(tab: BrowserTab, near: F64, y: F64, inward: F64) -> F64 {
  xs = List.filled_by(13, i => near.round() + inward * F64(i - 6))
  sky = brightness(tab, xs[0], y)
  first = xs.first_where(x => brightness(tab, x, y) > sky + 50) else panic("there's no edge there")
  first + 0.5 - 0.5 * inward
}

fn expect_balloon_at(tab: BrowserTab, camera: Camera, place: Place) {
  basket = camera.project(place)

  // Its envelope is widest 53 meters above the basket, where it reaches 27 to each side.
  (reach, y) = (27.3 * basket.scale, basket.y - 53.0 * basket.scale)
  (left, right) =
    (edge_near(tab, basket.x - reach, y, 1.0), edge_near(tab, basket.x + reach, y, -1.0))
  expect ((left + right) / 2.0).is_near(basket.x, 0.75)
  expect (right - left).is_near(2.0 * reach, 2.0)
}

// Where the wind takes a balloon that holds its height.
fn carried(night: Night, start: Place, seconds: F64) -> Place {
  Place { ..start, spot: start.spot + night.air.wind_at(start, 0) * seconds }
}

test "another balloon is painted where this night's wind has taken it, even between seconds" {
  set_time_limit(120s)

  // On night 25 the first balloon holds its height, and crosses the view at 2.7 pixels a second.
  night = Night(25)
  start = Fleet(25, night.air).companions[0].balloon.place
  camera = camera_at_launch(night, 2000.0, 1400.0)
  tab = open("/?night=25", size: (2000, 1400), frame_rate: 8)
  wait(1s)
  tab.resize(2000, 1400)
  for seconds in [11.25, 12.5, 13.75, 15.0] {
    wait(125ms)
    expect_balloon_at(tab, camera, carried(night, start, seconds))
  }
}

test "whenever and however she casts off, no balloon jumps, and each goes on with its wind" {
  set_time_limit(5m)
  (frames_waited, is_riding) = (each(1..=4), each(false, true))
  night = Night(25)
  start = Fleet(25, night.air).companions[0].balloon.place
  tab = open("/?night=25", size: (2000, 1400), frame_rate: 8)
  wait(125ms * frames_waited)
  tab.click(if is_riding { "Ride the trial flight" } else { "Cast off" })

  // A drag to and fro stops the pilot from turning her.
  tab.point_at(css(".scene"), 900.0, 900.0)
  tab.pointer_down()
  for x in [950.0, 900.0] { tab.point_at(css(".scene"), x, 900.0) }
  tab.pointer_up()
  tab.resize(2000, 1400)

  // She leaves the ground as one of the night's seconds begins. The camera follows her, so a jump
  // of hers would show too.
  lift_off = (1.25 * F64(frames_waited)).ceil()
  helm = if is_riding { Helm.trial } else { Helm.own(:hold(240)) }
  for frame in frames_waited + 1..=frames_waited + 2 {
    wait(125ms)
    time = 1.25 * F64(frame)
    var her = Balloon.at_launch(night.air)
    for second in 0..(time - lift_off).floor().to_int_clamped(0) {
      her = her.after(night.air, 0, helm.order(night.tour, second))
    }

    place = her.place_after(night.air, 0, share_of_second(time))
    camera = Camera.following(night.air.land, place, Gaze {}, 2000.0, 1400.0)
    expect_balloon_at(tab, camera, carried(night, start, time))
  }
}

// How much of the sky the puffs hide at a pixel. Each is thickest in its middle.
fn smokiness(camera: Camera, puffs: [weather.Puff], x: F64, y: F64) -> F64 {
  var clear = 1.0
  for puff in puffs {
    point = camera.project(puff.place)
    out = min(1.0, Vector { x: x - point.x, y: y - point.y }.length() / (puff.radius * point.scale))
    clear *= 1.0 - puff.thickness * (1.0 - out).powi(2) * (1.0 + out * out)
  }

  1.0 - clear
}

test "the smoke on the screen thickens and thins as this night's puffs go by" {
  set_time_limit(120s)
  night = Night(68)
  (camera, trail) = (camera_at_launch(night, 960.0, 540.0), night.markers.smoke[0])
  points = List.filled_by(24, i => camera.project(trail.places[75 + 3 * i]))
  tab = open("/?night=68", size: (960, 540))
  tab.resize(960, 540)
  wait(1s)
  before = points.map(point => brightness(tab, point.x, point.y))
  wait(1s)
  (earlier, later) =
    (weather.smoke_in_view(camera, trail, 10.0), weather.smoke_in_view(camera, trail, 20.0))
  var changes = 0
  for i, point in points {
    gain = smokiness(camera, later, point.x, point.y) - smokiness(camera, earlier, point.x, point.y)

    // Smoke is paler than the sky, but not than the moon.
    if gain.abs() < 0.03 or before[i] > 550 { continue }
    expect F64(brightness(tab, point.x, point.y) - before[i]) * gain > 0.0
    changes += 1
  }

  expect changes >= 10
}

fn covers_on(tab: BrowserTab) -> List<Cover> {
  tab.bounding_boxes(css(".itinerary, .toolbar, .gauge, .dial, .advice, .controls")).map(box => {
    Cover { left: box.x, top: box.y, right: box.x + box.width, bottom: box.y + box.height }
  })
}

test "as she climbs and turns, the chart on the screen has just what she has flown in or seen" {
  set_time_limit(5m)
  (number, width, height) = each((68, 800, 600), (7255, 1280, 720), (365, 390, 844), (12, 844, 390))
  night = Night(NightNumber(number))
  (air, sights) = (night.air, night.county.sights)
  tab = cast_off(open("/?night={night.number}", size: (width, height), frame_rate: 4))
  tab.key_down("right")

  // This follows the flight without an Outing, a Flight or a Fleet's marks.
  var her = Balloon.at_launch(air), fleet = Fleet(night.number, air)
  var known = Set.of([Layer.valley]), seconds = 0
  for frame in 1..=34 {
    wait(250ms)
    while seconds < frame * 5 / 2 {
      her = her.after(air, 0, :hold(240))
      fleet.advance(air, 0, sights)
      known.add(wind.layer_at(her.place.height))
      seconds += 1
    }

    share = if frame % 2 == 0 { 0.0 } else { 0.5 }
    gaze = Gaze { bearing: 0.375 * F64(frame) }
    view = Camera.following(
      air.land,
      her.place_after(air, 0, Share(share)),
      gaze,
      F64(width),
      F64(height),
    )
    camera = Camera { ..view, covers: covers_on(tab) }
    var marks = night.markers.marks()
    for i, other in fleet.companions {
      marks.push(Mark {
        marker: :balloon(i),
        place: other.balloon.place_after(air, 0, Share(share)),
      })
    }

    for mark in marks {
      if camera.sees(air.land, mark) { known.add(wind.layer_at(mark.place.height)) }
    }

    charted = Layer.all.reversed().filter(layer => known.has(layer))
    expect layers(tab) == charted.map(layer => "{layer.title}")
    expect tab.texts(css(".gauge .heading"))
      == charted.map(layer => "{words.heading(layer, air.wind_in(layer, her.place.spot, 0))}")
  }

  expect known.size >= 4
}

test "on night 68 at 800 by 600, the Hilltop breeze is read from smoke that's clear of the chart" {
  tab = open("/?night=68", size: (800, 600))
  tab.resize(800, 600)
  tab.click("Cast off")
  wait(1s)
  expect tab.is_visible("Hilltop breeze")

  // Two rings are closing on the smoke, and only the Hilltop breeze's is green.
  green = List.filled_by(220, i => 480.0 + F64(i)).filter(x => {
    color = tab.color_at(css(".scene"), x, 122.0)
    color.g > color.r + 15 and color.g > color.b + 15
  })

  (left, right) = (green.first() else panic("there's no ring"), green.last() else 0.0)
  expect right - left > 60.0 and (left + right) / 2.0 < tab.bounding_box(css(".gauge")).x
}

test "smoke beneath a notice isn't charted until the notice is gone" {
  tab = open("/?night=1", size: (390, 644))
  tab.click("Copy link")
  tab.click("Cast off")
  tab.press("p")
  wait(1s)
  expect tab.count(css(".toast")) == 1 and not layers(tab).has("Low drift")
  wait(6s)
  expect tab.count(css(".toast")) == 0 and layers(tab).has("Low drift")
}

test "the pennant on the village church is painted on the downwind side of its pole" {
  night = Night(NightNumber(each(25, 68)))
  (camera, top) = (camera_at_launch(night, 1280.0, 720.0), night.markers.flags[1].top)
  tab = open("/?night={night.number}")
  tab.resize(1280, 720)
  wait(500ms)
  for (meters, is_cloth) in [(10.0, true), (-10.0, false)] {
    spot = top.spot + night.air.wind_at(top, 0).with_length(meters)
    point = camera.project(Place { spot, height: top.height - 5.0 })
    color = tab.color_at(css(".scene"), point.x, point.y)
    expect (color.r > color.g + 60 and color.r > color.b + 60) == is_cloth
  }
}

// The middle of what's brighter than the sky, along 41 pixels of a row.
fn middle_of_glow(tab: BrowserTab, near: F64, y: F64) -> F64 {
  xs = List.filled_by(41, i => near.round() + F64(i - 20))
  sky = brightness(tab, xs[0], y)
  glows = xs.map(x => (x, F64(max(0, brightness(tab, x, y) - sky))))
  glows.sum(((x, glow)) => x * glow) / glows.sum(((_, glow)) => glow)
}

test "on night 42, casting off late in a second doesn't set another balloon back" {
  set_time_limit(120s)
  night = Night(42)
  start = Fleet(42, night.air).companions[0].balloon.place
  basket = camera_at_launch(night, 1280.0, 720.0).project(start)
  (x, y) = (basket.x, basket.y - 53.0 * basket.scale)

  // Each frame is a tenth of a second, in which the wind takes it 0.04 pixels to the right.
  tab = open("/?night=42", frame_rate: 100)
  tab.resize(1280, 720)
  wait(90ms)
  before = middle_of_glow(tab, x, y)
  tab.click("Cast off")
  wait(10ms)
  expect 0.0 <= middle_of_glow(tab, x, y) - before < 0.1
}

// The bearing that puts a place this many pixels from the left of a 1280 by 720 window.
fn bearing_for(night: Night, her: Place, place: Place, x: F64) -> F64 {
  var bearing = (place.spot - her.spot).bearing()
  for _ in 0..40 {
    camera = camera_behind(night.air, her, Gaze { bearing })
    bearing += (camera.project(place).x - x) / 900.0
  }

  bearing
}

test "late in a second, a balloon marks the wind where it's painted, and not where it began" {
  set_time_limit(120s)

  // The middle three fifths end at 1024 pixels. One balloon is coming in, and one going out.
  (index, title, is_painted_inside) = each((2, "High drift", true), (3, "Middle drift", false))
  night = Night(42)
  var her = Balloon.at_launch(night.air)
  for _ in 0..61 { her = her.after(night.air, 0, :hold(240)) }

  place = her.place_after(night.air, 0, 0.875)
  start = Fleet(42, night.air).companions[index].balloon.place
  (began, painted) = (carried(night, start, 61.0), carried(night, start, 61.875))
  bearing = bearing_for(night, place, began.toward(painted, 0.5), 1024.0)
  camera = camera_behind(night.air, place, Gaze { bearing })
  for (spot, is_inside) in [(painted, is_painted_inside), (began, not is_painted_inside)] {
    expect camera.sees(night.air.land, Mark { marker: :balloon(index), place: spot }) == is_inside
  }

  tab = cast_off(open("/?night=42"))
  wait(6s)
  tab.set_frame_rate(16)
  wait(190ms)
  tab.press("p")
  expect not layers(tab).has(title)
  drag_round(tab, bearing)
  wait(125ms)
  expect layers(tab).has(title) == is_painted_inside
}
