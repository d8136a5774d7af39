import test_tabs { BrowserTab, css, wait }
import ./night { Night }
import ./visits { cast_off, cast_off_in_sight_of_a_balloon }

with test_tabs

fn pin_at(tab: BrowserTab, label: Str) -> Text {
  tab.attribute(css(".dial .pin", showing: label), "transform") else ""
}

test "the list has the trial flight's sights in order, and how far off each is" {
  night = Night(1)
  sights = night.suggestions().map(stop => night.county.sights[stop.sight])
  tab = cast_off(1)
  expect tab.texts(css(".itinerary .name")) == sights.map(sight => sight.name) + ["Launch field"]

  // The first ferry is 1400 meters north of the launch field, and a little to one side.
  expect sights[4].name == "Quarnby Ferry"
  expect tab.texts(css(".itinerary .distance"))[4..] == ["1.4 km", "0 m"]
  expect tab.is_visible("21:00") and tab.is_visible("0 of 5 sights seen")
}

test "choosing a sight turns her and the map to it" {
  tab = cast_off(1)
  expect pin_at(tab, "H") == "translate(0.0 0.0)"
  tab.click(css(".itinerary button", showing: "Crowcombe Football"))
  wait(3s)

  // It's left about 13 degrees to the right of straight ahead.
  arrow = tab.attribute(css(".itinerary li:first-child .arrow"), "style") else ""
  expect any degrees in 10..=16 { arrow == "rotate: {degrees}deg;" }

  // The dial's 100 units are 2.6 km, so at that angle 1.7 km is 14 across and 62 up.
  expect tab.texts(css(".itinerary .distance"))[0] == "1.7 km"
  (across, down) = (pin_at(tab, "1").strip_prefix("translate(") else "").cut(' ')
  expect 12.0 < (across.to_float() else 0.0) < 16.0 and (down else "").starts_with("-62.")
}

test "the map has a ray for each wind aloft that's charted, and for the one that she's in" {
  tab = cast_off_in_sight_of_a_balloon()
  wait(1s)
  expect tab.count(css(".dial .ray")) == 4

  // The Low drift blows toward 108 degrees, and a ray is 100 long.
  low = css(".dial .ray[stroke='#ffd966']")
  expect (tab.attribute(low, "x2"), tab.attribute(low, "y2")) == (some("95"), some("30"))
}
