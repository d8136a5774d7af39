import test_tabs { BrowserTab, becomes_true, css, wait }
import ./night { Night }
import ./testing/tabs {
  cast_off, come_back_to, height, land, open, open_small, said, wait_for_log, wait_until,
}
import ./testing/voyages { set_off, trial_orders }

with test_tabs

test "a flight over the ferry ends with its sketch and its figures in the log" {
  set_time_limit(120s)
  tab = cast_off(open_small(1))
  tab.click("Hurry")
  tab.type("Height to fly at", "655")
  wait(15s)
  tab.click("Land")
  expect becomes_true(5s, () => tab.is_visible("Quarnby Ferry is sketched in your log."))
  expect tab.is_visible("1 of 5 sights seen")
  expect tab.texts(css(".itinerary li.seen .name")) == ["Quarnby Ferry"]
  wait_for_log(tab)

  // The 600 seconds up and along cover about 2060 meters, and the 250 down about 780. The balloon
  // overshoots its height by a meter before it settles.
  expect tab.texts(css("dd")) == ["14 min", "2.8 km", "656 m", "1 of 5"]
  expect tab.texts(css(".entries .title"))[..2] == ["Cast off", "Quarnby Ferry"]
  expect tab.texts(css(".dateline")) == ["21:00", "21:12, at 283 m in the Low drift", "21:14"]
  expect tab.texts(css(".missed")) == [
    "Left for another flight: Crowcombe Football, Ulverford Greenhouses, Hazelley Fair, Brambleford Stones.",
  ]

  // The first sketch has her balloon in its middle.
  box = tab.bounding_box(css("#sketch-H"))
  expect tab.color_at(css("#sketch-H"), box.width / 2.0, 0.4 * box.height).r > 180
}

test "flying the night again starts from the ground, with a fresh chart and no hurry" {
  tab = cast_off(open_small(1))
  tab.click("Hurry")
  tab.type("Height to fly at", "520")
  wait(6s)
  expect tab.is_visible("High drift")
  land(tab)
  tab.click("Fly this night again")
  tab.click("Cast off")
  expect height(tab) == 30 and not tab.is_visible("High drift")
  expect tab.attribute("Hurry", "aria-pressed") == "false" and tab.is_visible("Land")
}

test "each sketch shows the church flag as it flew at the sketch's own moment" {
  set_time_limit(5m)
  var voyage = set_off(Night(42, winds: :turning))
  night = voyage.outing.night
  for order in trial_orders(night) { voyage.advance(order) }

  tab = come_back_to(voyage)
  wait(6s)
  (track, top) = (voyage.outing.flight.track, night.markers.flags[1].top)

  // Its wind goes east at the launch, and a little west of north at the landing.
  for (label, place, side) in [("H", track[0], 1.0), ("X", track[track.size - 1], -1.0)] {
    sketch = css("#sketch-{label}")
    pole =
      Camera.close_up(night.air.land, place.spot, 0.2, sketch_width, sketch_height).project(top)

    // A sketch has a border of 6 pixels, and its box is 3 wider for being askew.
    scale = (tab.bounding_box(sketch).width - 15.0) / sketch_width
    cloth = List.filled_by(24, i => F64(i) - 11.5).filter(aside => {
      color = tab.color_at(sketch, 7.5 + pole.x * scale + aside, 9.5 + pole.y * scale)
      color.r > color.g + 60 and color.r > color.b + 60
    })

    expect cloth.size > 5 and side * cloth.sum() / F64(cloth.size) > 2.0
  }
}

test "riding the trial flight through the changes passes every suggested sight, and ends at home" {
  set_time_limit(10m)
  tab = open("/?night=42&winds=turning")
  tab.click("Ride the trial flight")
  tab.click("Hurry")
  suggested = tab.texts(css(".itinerary li:not(.home) .name"))
  wait_for_log(tab)
  expect tab.texts(css(".entries .title")) == ["Cast off"] + suggested + ["Home again"]
  expect tab.texts(css("dd"))[3] == "6 of 6"

  // Some of its winds were last read before the latest change.
  expect tab.count(css(".rose .doubtful")) > 0
  expect tab.texts(css(".rose figcaption")) == [
    "The winds we sampled. A dashed one was seen, but not flown. A faded one, or a “?”, was in doubt when we landed.",
  ]
}

test "the log fits a phone" {
  tab = cast_off(open_small(1))
  land(tab)
  tab.resize(360, 640, pixel_ratio: 0.25)
  expect not tab.overflows_horizontally(css(".desk"))
}

test "riding the trial flight passes every suggested sight, and ends at home" {
  set_time_limit(5m)
  tab = open_small(1)
  night = Night(1)
  names = night.suggestions().map(stop => night.county.sights[stop.sight].name)
  tab.click("Ride the trial flight")
  tab.click("Hurry")

  // By the last stretch she has been turned round, to face down the valley.
  expect becomes_true(2m, () => tab.is_visible("5 of 5 sights seen"))
  wait(8s)
  expect (tab.attribute(css(".dial .north"), "y") else "").to_float() is some(y) and y > 60.0
  wait_for_log(tab)
  expect tab.texts(css(".entries .title")) == ["Cast off"] + names + ["Home again"]
  expect tab.texts(css("dd"))[3] == "5 of 5" and tab.count(css(".missed")) == 0
}

// On night 42 she asks for a height at once, and presses Land as her clock comes to this minute.
fn landing_from(wanted: Int, clock: Str) -> BrowserTab {
  tab = cast_off(open("/?night=42"))
  tab.type("Height to fly at", "{wanted}")
  tab.click("Hurry")
  wait_until(tab, clock)
  tab.click("Land")
  tab
}

test "the log counts a sight that wasn't suggested, and says how far the cart has to come" {
  set_time_limit(5m)
  tab = landing_from(545, "21:15")
  expect said(tab) == ["Coming in to land."]
  wait_for_log(tab)
  expect tab.texts(css("dd")) == ["17 min", "3.2 km", "546 m", "0 of 6, and 1 more"]
  expect tab.texts(css(".entries .title")) == ["Cast off", "Elmcombe Fair", "Down near Mothford"]
  expect tab.has_text(css(".entries li:last-child"), "The cart has 2.5 km to come for us.")
}

test "a landing that she asks for over water ends on dry land further on" {
  set_time_limit(5m)
  tab = landing_from(325, "21:10")
  expect said(tab) == ["We'll stay up until there's dry land below."]
  wait_for_log(tab)
  expect tab.texts(css(".entries .title")).last() == "Down near Barrowwick"
  expect tab.texts(css(".dateline")).last() == "21:13" and tab.texts(css("dd"))[3] == "1 of 6"
}
