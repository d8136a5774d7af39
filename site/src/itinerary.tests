import test_tabs { BrowserTab, becomes_true, css, wait }
import ./night { Night }
import ./testing/tabs { cast_off, choose, goal_rows, open, open_small }

with test_tabs

fn pin_at(tab: BrowserTab, label: Str) -> Text {
  tab.attribute(css(".dial .pin", showing: label), "transform") else ""
}

test "the list has the trial flight's sights in order, and how far off each is" {
  night = Night(1)
  sights = night.suggestions().map(stop => night.county.sights[stop.sight])
  tab = cast_off(open_small(1))
  expect tab.texts(css(".itinerary .name")) == sights.map(sight => sight.name) + ["Launch field"]

  // The first ferry is 1400 meters north of the launch field, and a little to one side.
  expect sights[4].name == "Quarnby Ferry"
  expect tab.texts(css(".itinerary .distance"))[4..] == ["1.4 km", "0 m"]
  expect tab.is_visible("21:00") and tab.is_visible("0 of 5 sights seen")
}

test "choosing a sight turns her and the map to it" {
  tab = cast_off(open_small(1))
  expect pin_at(tab, "H") == "translate(0.0 0.0)"
  tab.click(css(".itinerary button", showing: "Crowcombe Football"))
  wait(3s)

  // It's left about 13 degrees to the right of straight ahead.
  arrow = tab.attribute(css(".itinerary li:first-child .arrow"), "style") else ""
  expect any degrees in 10..=16 { arrow == "rotate: {degrees}deg;" }

  // The dial's 100 units are 2.6 km, so at that angle 1.7 km is 14 across and 62 up.
  expect tab.texts(css(".itinerary .distance"))[0] == "1.7 km"
  (across, down) = (pin_at(tab, "1").strip_prefix("translate(") else "").cut(' ')
  expect 12.0 < (across.to_float() else 0.0) < 16.0 and (down else "").starts_with("-62.")
}

fn goal(tab: BrowserTab) -> List<Text> { tab.texts(css(".goal span")) }

test "on a phone the list names the first sight, until she chooses another, which is kept" {
  tab = cast_off(open("/?night=42"))
  expect goal(tab).is_empty()
  tab.resize(390, 800, pixel_ratio: 0.25)
  expect goal(tab) == ["Kingsstow Stones", "1.5 km"]
  wait(4s)
  expect goal(tab) == ["Kingsstow Stones", "1.6 km"]
  tab.press("p")
  choose(tab, "Launch field")
  expect goal(tab) == ["Launch field", "120 m"]
  choose(tab, "Brambleley Castle")
  tab.reload()
  expect goal(tab) == ["Brambleley Castle", "4.9 km"]
}

test "once she has seen the sight that she chose, it names the next unseen one, and then home" {
  set_time_limit(10m)
  tab = open("/?night=42")
  tab.resize(390, 800, pixel_ratio: 0.25)
  tab.click("Ride the trial flight")
  tab.click("Hurry")
  choose(tab, "Penley Greenhouses")
  for (seen, name) in [(1, "Penley Greenhouses"), (2, "Otterford Ferry"), (6, "Launch field")] {
    expect becomes_true(2m, () => tab.is_visible("{seen} of 6 sights seen"))
    expect goal(tab)[0] == name
  }
}

test "in a large window only her goal's row stands out" {
  tab = cast_off(open("/?night=42"))
  expect goal_rows(tab) == ["Kingsstow Stones"]
  for name in ["Launch field", "Brambleley Castle"] {
    choose(tab, name)
    expect goal_rows(tab) == [name]
  }
}
