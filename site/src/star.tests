import test_tabs { BoundingBox, BrowserTab, becomes_true, css, wait }
import ./changes { Winds }
import ./chart { chart_of }
import ./dice { NightNumber }
import ./flight { Flight }
import ./night { Night }
import ./readings { WindNotes }
import ./testing/tabs {
  cast_off, choose, come_back_to, goal_rows, layers, open, starred, wait_for_log,
}
import ./testing/voyages { fly_until, set_off, spy_on }
import ./wind { Air }

const north = Vector { y: 900.0 }
const on_the_valley_air = Star { layer: :valley, degrees_off: none }

fn toward(degrees: F64) -> Vector { Vector.along(degrees.to_radians()) }

fn line(layer: Layer, wind: Vector) -> Line { Line { layer, wind, seconds_flown: 1, marker: none } }

fn doubted(layer: Layer, wind: Vector) -> Line { Line { ..line(layer, wind), is_in_doubt: true } }

fn is_on(star: Star?, layer: Layer, degrees: F64) -> Bool {
  star?.layer == layer and star?.degrees_off is some(off) and off.is_near(degrees, 1e-6)
}

test "the star is on the nearest wind, on either side of north, however fast the others blow" {
  chart = [line(:hilltop, toward(30.0) * 9.0), line(:low, toward(350.0)), line(:moon, toward(80.0))]
  expect is_on(Star.toward(chart, toward(5.0)), :low, 15.0)
  expect is_on(Star.toward(chart, toward(11.0)), :hilltop, 19.0)
  expect is_on(Star.toward(chart, toward(120.0) * 5000.0), :moon, 40.0)
  expect Star.toward(chart, toward(170.0)) == on_the_valley_air
}

test "of two winds that are equally near, it's on the lower" {
  side = each(-1.0, 1.0)
  chart = [line(:low, Vector { x: side, y: 2.0 }), line(:high, Vector { x: -2.0 * side, y: 4.0 })]
  expect Star.toward(chart, north)?.layer == :low
    and Star.toward(chart.reversed(), north)?.layer == :low
}

test "two lines that a trade has left pointing the same way are equally near, whatever their speeds" {
  (low, high) = (toward(265.3) * 2.9, (toward(265.3) * 2.9).with_length(3.7))
  for bearing in 221..310 {
    way = toward(F64(bearing)) * 700.0
    expect Star.toward([doubted(:low, low), doubted(:high, high)], way)?.layer == :low
    expect Star.toward([line(:low, low), doubted(:high, high)], way)?.layer == :low
    expect Star.toward([doubted(:low, low), line(:high, high)], way)?.layer == :high
  }
}

test "a wind that's 45 degrees off is starred, and one that only rounds to 45 isn't" {
  expect is_on(Star.toward([line(:low, Vector { x: 2.0, y: 2.0 })], north), :low, 45.0)
  expect Star.toward([line(:low, toward(45.01))], north) is none
}

test "the valley air doesn't compete, and has the star only for a goal to the south or right below" {
  valley = line(:valley, north)
  expect is_on(Star.toward([valley, line(:low, toward(40.0))], north), :low, 40.0)
  for way in [north, Vector { x: 900.0 }, Vector { x: -900.0, y: 1e-9 }] {
    expect Star.toward([valley], way) is none
  }

  for way in [north * -1.0, Vector { x: 900.0, y: -1e-9 }] {
    expect Star.toward([valley], way) == on_the_valley_air
  }

  expect Star.toward([valley, line(:low, north)], Vector {}) == on_the_valley_air
}

// A plain model of the star, which goes by compass bearings and knows all five winds as they blow
// now.
fn wind_to_take(air: Air, second: Size, bearing: F64) -> (Layer, F64) {
  offs = Layer.all[1..].map(layer => {
    apart = (air.wind_in(layer, Vector {}, second).bearing().to_degrees() - bearing).abs()
    (layer, min(apart, 360.0 - apart))
  })

  offs.sorted_by(((_, off)) => off)[0]
}

test "with all five winds freshly charted, it's on the best of them as they blow now" (
  number: NightNumber,
  winds: Winds,
) {
  air = Air(number, winds: winds)
  var flight = Flight(air)

  // She climbs through every layer, and sinks through them again after the first change.
  for second in 0..900 {
    flight.advance(air, [], :hold(if second < 720 { 655 } else { 240 }))
  }

  chart = chart_of(flight, air, WindNotes())
  expect chart.size == 6 and not chart.any(line => line.is_in_doubt)
  for bearing in 0..360 {
    (layer, off) = wind_to_take(air, 900, F64(bearing))
    way = toward(F64(bearing)) * 700.0
    star = Star.toward(chart, way)
    otherwise = if way.y < 0.0 { some(on_the_valley_air) } else { none }
    expect if off > 45.0 { star == otherwise } else { is_on(star, layer, off) }
  }
}

test "after a change, it's on the best of the five whenever she has read that one again" (
  number: NightNumber,
) {
  air = Air(number, winds: :turning)
  var flight = Flight(air)

  // She climbs through every layer before the change, and sinks through the top three after it.
  for second in 0..900 {
    flight.advance(air, [], :hold(if second < 720 { 655 } else { 435 }))
  }

  chart = chart_of(flight, air, WindNotes())
  expect chart.count(line => line.is_in_doubt) == 2
  for bearing in 0..360 {
    (layer, off) = wind_to_take(air, 900, F64(bearing))
    if off <= 45.0 and not chart[Int(layer)].is_in_doubt {
      expect is_on(Star.toward(chart, toward(F64(bearing)) * 700.0), layer, off)
    }
  }
}

test "a flight on any night starts with the valley air's line, for the star to go to" {
  for number in 1..=9999 {
    air = Air(NightNumber(number))
    expect chart_of(Flight(air), air, WindNotes()).map(line => line.layer) == [:valley]
  }
}

// The rest is what the page shows.

// On night 42, she has climbed through every layer by then.
fn paused_at_21_05(winds: Winds) -> BrowserTab {
  tab = cast_off(open("/?night=42&winds={winds.name}"))
  tab.type("Height to fly at", "655")
  tab.click("Hurry")
  wait(7500ms)
  tab.click("Pause")
  expect tab.is_visible("21:05")
  tab
}

fn heard(tab: BrowserTab) -> Text { tab.name_of(css(".starred button")) }

test "the star follows her goal at once while she's paused, gives no order, and is kept"
    with test_tabs {
  set_time_limit(5m)
  tab = paused_at_21_05(:steady)
  expect goal_rows(tab) == ["Kingsstow Stones"] and starred(tab) == ["Middle drift", "25° off"]
  expect heard(tab) == "Middle drift west 11 km/h best for Kingsstow Stones 25° off"

  cases: List<(Text, List<Text>)> = [
    ("Penley Greenhouses", ["High drift", "1° off"]),
    ("Brambleley Castle", ["Low drift", "18° off"]),
    ("Launch field", ["Valley air"]),
  ]

  for (name, star) in cases {
    choose(tab, name)
    expect goal_rows(tab) == [name] and starred(tab) == star
    expect heard(tab).contains("best for {name}") and tab.value("Height to fly at") == "655"
  }

  choose(tab, "Brambleley Castle")
  tab.reload()
  expect goal_rows(tab) == ["Brambleley Castle"] and starred(tab) == ["Low drift", "18° off"]
  tab.click(css(".star"))
  expect tab.value("Height to fly at") == "325"
}

test "the star keeps up with the trial flight, which ends as it did, with none in its log"
    with test_tabs {
  set_time_limit(10m)
  stops = Night(42).suggestions()
  tab = open("/?night=42")
  tab.click("Ride the trial flight")
  expect has_no_star(tab) and tab.has_text(css(".advice"), "repeating the trial flight")
  cases: List<(Size, Text, Text, List<Text>)> = [
    (3, "Hazelby Football", "21:26", ["Moon road", "23° off"]),
    (4, "Brambleley Castle", "21:42", ["Middle drift", "6° off"]),
    (5, "Glimley Ferry", "21:54", ["Valley air"]),
  ]

  var flown = 0
  for (stop, name, clock, star) in cases {
    // She hurries, at 20 seconds to a frame, and then comes up to the sight a second at a time.
    tab.click("Hurry")
    for _ in 0..(stops[stop].second - flown) / 20 - 1 {
      wait(500ms)
      expect tab.count(css(".star")) <= 1
    }

    tab.click("Hurry")
    tab.set_frame_rate(10)
    expect becomes_true(10s, () => tab.is_visible("{name} is sketched in your log."))
    expect tab.is_visible(clock) and starred(tab) == star
    tab.set_frame_rate(2)
    flown = stops[stop].second
  }

  tab.click("Hurry")
  wait_for_log(tab)
  expect tab.texts(css("dd")) == ["1 h 19 min", "15.1 km", "656 m", "6 of 6"]
  expect tab.count(css(".star, .starred, .off")) == 0 and not tab.has_text(css("article"), "doubt")
}

fn holds(outer: BoundingBox, inner: BoundingBox) -> Bool {
  outer.x <= inner.x
    and inner.x + inner.width <= outer.x + outer.width
    and outer.y <= inner.y
    and inner.y + inner.height <= outer.y + outer.height
}

// Whether the star is big enough to see, and all that its line shows is inside it and kept apart.
fn is_clear(tab: BrowserTab) -> Bool {
  (band, star) = (tab.bounding_box(css(".starred")), tab.bounding_box(css(".star svg")))

  // An arrow reaches 7 pixels from its middle, whichever way it's turned.
  icon = tab.bounding_box(css(".starred .arrow svg"))
  (x, y) = (icon.x + icon.width / 2.0, icon.y + icon.height / 2.0)
  arrow = BoundingBox { x: x - 7.0, y: y - 7.0, width: 14.0, height: 14.0 }

  // Words that are there only for a screen reader are one pixel wide.
  words =
    tab.bounding_boxes(css(".starred :is(.about, .off, .doubt)")).filter(box => box.width > 1.0)
  parts = words + [star, arrow]
  star.width >= 12.0
    and parts.all(part => holds(band, part) and parts.count(other => other.overlaps(part)) == 1)
}

const windows: List<(Int, Int)> = [
  (800, 600), (390, 800), (844, 390), (900, 430), (900, 551), (1280, 720),
]

test "the star moves to the winds that she has read since they turned, and fits each window"
    with test_tabs {
  set_time_limit(5m)
  tab = paused_at_21_05(:turning)
  choose(tab, "Otterford Ferry")
  expect starred(tab) == ["Low drift", "2° off"]
  tab.click("Pause")
  wait(10_500ms)
  tab.type("Height to fly at", "220")
  wait(4500ms)
  tab.click("Pause")
  expect tab.is_visible("21:15") and starred(tab) == ["High drift", "7° off"]
  choose(tab, "Glimley Ferry")
  expect starred(tab) == ["Middle drift", "1° off"]

  for (width, tall) in windows {
    tab.resize(width, tall, pixel_ratio: 0.25)
    expect is_clear(tab) and heard(tab).contains("best for Glimley Ferry")
    bands = tab.bounding_boxes(css(".gauge li"))
    for i, words in tab.bounding_boxes(css(".gauge .about")) { expect holds(bands[i], words) }
  }

  expect tab.bounding_box(css(".off")).height > 10.0
}

// From the launch, Kingsstow Stones bears 302 degrees, and the High drift blows toward 320.
test "the best wind isn't starred, or put on the chart, until she has seen it marked"
    with test_tabs {
  is_seen = each(false, true)
  var voyage = set_off(Night(42, winds: :turning))
  if is_seen { spy_on(edit voyage, :high) }
  tab = come_back_to(voyage)
  expect starred(tab).join(", ") == if is_seen { "High drift, 18° off" } else { "" }
  expect tab.count(css(".gauge li")) == if is_seen { 2 } else { 1 }
}

// By 21:15 Kingsstow Stones bears 251 degrees. The Middle drift blew toward 265 as she climbed
// through it, and has since traded that with the High drift.
test "a line in doubt is judged by its arrow, until she reads the wind that has turned"
    with test_tabs {
  set_time_limit(2m)
  is_read = each(false, true)
  var voyage = set_off(Night(42, winds: :turning))
  fly_until(edit voyage, 900, :hold(655))
  if is_read {
    for layer in [Layer.middle, Layer.high] { spy_on(edit voyage, layer) }
  }

  tab = come_back_to(voyage)
  expect starred(tab) == [if is_read { "High drift" } else { "Middle drift" }, "14° off"]
  expect tab.count(css(".starred .doubt")) == if is_read { 0 } else { 1 }
  for (width, tall) in windows {
    tab.resize(width, tall, pixel_ratio: 0.25)
    expect is_clear(tab)
  }
}

test "a goal that she chose a moment before a reload is kept, though she hadn't paused"
    with test_tabs {
  tab = paused_at_21_05(:steady)
  choose(tab, "Brambleley Castle")
  tab.click("Pause")

  // Both are on the Low drift, so it's only her goal that changes.
  choose(tab, "Glimley Ferry")
  expect starred(tab)[0] == "Low drift"
  tab.reload()
  expect goal_rows(tab) == ["Glimley Ferry"] and starred(tab)[0] == "Low drift"
}

test "a star that moved as she drifted, a moment before a reload, is kept too" with test_tabs {
  set_time_limit(5m)
  tab = paused_at_21_05(:steady)
  choose(tab, "Otterford Ferry")
  tab.click("Hurry")
  tab.click("Pause")
  tab.set_frame_rate(4)
  expect becomes_true(1m, () => starred(tab)[0] != "Low drift")
  left = starred(tab)
  tab.reload()
  expect starred(tab) == left and left[0] == "High drift"
}

fn says_no_wind_goes_toward(tab: BrowserTab, name: Str) -> Bool {
  tab.texts(css(".advice"))
    == ["No wind on your chart goes toward {name}. Rise, sink or look around to find one."]
}

fn has_no_star(tab: BrowserTab) -> Bool {
  tab.count(css(".star, .starred, .off")) == 0 and not tab.has_text(css(".gauge"), "best for")
}

test "with only the valley air charted and her goal to the north, the pilot says that no wind will do"
    with test_tabs {
  set_time_limit(5m)
  tab = cast_off(open("/?night=45"))
  wait(2s)
  expect layers(tab) == ["Valley air"] and has_no_star(tab)
  expect says_no_wind_goes_toward(tab, "Rookstow Ferry")
  for (width, tall) in [(390, 800), (844, 390), (1280, 720)] {
    tab.resize(width, tall, pixel_ratio: 0.25)
    words = tab.bounding_box(css(".advice span"))
    expect holds(BoundingBox { x: 0.0, y: 0.0, width: F64(width), height: F64(tall) }, words)
    expect not tab.bounding_boxes(css(".itinerary, .toolbar, .gauge, .dial, .controls"))
      .any(box => box.overlaps(words))
  }

  tab.type("Height to fly at", "655")
  tab.click("Hurry")
  wait(7s)
  expect not tab.has_text(css(".advice"), "No wind")
  tab.click("Pause")
  expect tab.is_visible("21:05") and starred(tab) == ["Middle drift", "6° off"]
}

test "no line has the star while none leads toward her goal, even after a reload" with test_tabs {
  set_time_limit(5m)
  tab = cast_off(open("/?night=42"))
  expect becomes_true(61s, () => tab.is_visible("21:10"))
  expect layers(tab) == ["Low drift", "Hilltop breeze", "Valley air"]
  expect has_no_star(tab) and says_no_wind_goes_toward(tab, "Kingsstow Stones")
  tab.click("Pause")
  tab.reload()
  expect has_no_star(tab) and tab.has_text(css(".advice"), "The night is paused")
  choose(tab, "Brambleley Castle")
  expect starred(tab) == ["Low drift", "3° off"]
}
