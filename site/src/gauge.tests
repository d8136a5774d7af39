import test_tabs { BrowserTab, css, wait }
import ./testing/tabs {
  cast_off, height, layers, open, open_in_sight_of_a_balloon, open_small, wait_until,
}

with test_tabs

// On night 1 the winds aloft blow toward 318, 108, 251, 43 and 349 degrees, from the lowest up.

// Turns her by this many half seconds of the left arrow, each of which is 43 degrees.
fn turn_left(tab: BrowserTab, steps: Int) {
  tab.key_down("left")
  wait(500ms * steps)
  tab.key_up("left")
}

test "the chart has what's in view as she casts off: a flag, its village's smoke and a balloon" {
  tab = cast_off(open_in_sight_of_a_balloon())
  wait(1s)
  expect layers(tab) == ["Middle drift", "Low drift", "Hilltop breeze", "Valley air"]
  expect tab.texts(css(".gauge .heading")) == ["west", "east", "northwest", "down the valley"]
  expect tab.texts(css(".gauge .speed")) == ["13 km/h", "10 km/h", "9 km/h", "11 km/h"]
  expect tab.texts(css(".gauge [aria-current] b")) == ["Valley air"]
  expect tab.is_visible("4 of 6 winds charted")
}

test "nothing is charted from before she cast off, or from behind her until she turns" {
  tab = open_small(1)
  turn_left(tab, 2)
  tab.click("Cast off")
  wait(500ms)
  expect not layers(tab).has("Hilltop breeze")

  // She's still in the valley air when the flag on the church comes round again.
  tab.type("Height to fly at", "60")
  turn_left(tab, 7)
  expect layers(tab).has("Hilltop breeze") and height(tab) < 130
}

test "a balloon beneath the list of sights isn't charted until the window leaves it clear" {
  tab = cast_off(open_small(1))
  wait(1s)
  tab.press("p")
  wait(1s)
  expect layers(tab) == ["Low drift", "Hilltop breeze", "Valley air"]
  tab.resize(1280, 720, pixel_ratio: 0.25)
  wait(1s)
  expect layers(tab) == ["Middle drift", "Low drift", "Hilltop breeze", "Valley air"]
}

test "what comes round behind the help isn't charted until the help is closed" {
  tab = open_small(1)
  turn_left(tab, 7)
  tab.click("Cast off")
  tab.press("p")
  tab.click(css(".itinerary button", showing: "Quarnby Ferry"))
  tab.click("How to fly")
  wait(3s)

  // The lower part of the smoke shows in the gap between the help and the chart.
  expect layers(tab) == ["Hilltop breeze", "Valley air"]
  tab.click("Back to the basket")
  wait(1s)
  expect layers(tab) == ["Middle drift", "Low drift", "Hilltop breeze", "Valley air"]
}

test "a layer that nothing marks is charted just as she climbs into it" {
  tab = cast_off(open_small(1))

  // Looking steeply down keeps the balloons in that layer out of view.
  tab.point_at(css(".scene"), 480.0, 20.0)
  tab.pointer_down()
  tab.point_at(css(".scene"), 480.0, 420.0)
  tab.pointer_up()
  tab.type("Height to fly at", "520")
  wait(17s)
  expect 430 < height(tab) < 490 and not layers(tab).has("High drift")
  wait(4s)
  expect 490 < height(tab) <= 520 and layers(tab).has("High drift")
  expect tab.texts(css(".gauge [aria-current] .heading")) == ["northeast"]
}

test "with only a keyboard, she can look up and chart a balloon that's high overhead" {
  tab = cast_off(open_small(1))
  wait(5s)
  tab.press("p")
  turn_left(tab, 9)
  expect not layers(tab).has("Moon road")
  tab.key_down("pageup")
  wait(1s)
  tab.key_up("pageup")
  turn_left(tab, 9)
  expect layers(tab).has("Moon road")
}

test "choosing a layer on the chart asks for a height in it" {
  tab = cast_off(open_small(1))
  wait(1s)
  tab.click(css(".gauge li button", showing: "Low drift"))
  expect tab.value("Height to fly at") == "325"
}

test "the arrows turn as she does" {
  tab = cast_off(open_small(1))
  wait(1s)
  arrow = css(".gauge li:nth-last-child(2) .arrow")
  expect tab.attribute(arrow, "style") == "rotate: 318deg;"
  turn_left(tab, 2)
  expect tab.attribute(arrow, "style") == "rotate: 44deg;"
}

test "the little balloon on the rail is at her height, and the ground is beneath it" {
  tab = cast_off(open_small(1))
  tab.click("Hurry")
  wait(4s)

  // The chart is 710 meters high, so 240 meters is 33.8% of the way up it.
  expect height(tab) == 240
  expect tab.attribute(css(".rail .her"), "style") == "bottom: 33.8%;"
  expect tab.bounding_box(css(".rail .ground")).y > tab.bounding_box(css(".rail .her")).y + 20.0
}

// An icon has no name on the page, so it's known by its outline.
const arrow_outline = "M5 12l7-7 7 7M12 19V5"
const mountain_outline = "M8 3l4 8 5-5 5 15H2L8 3z"

fn valley_icon(tab: BrowserTab) -> Text? {
  tab.attribute(css(".gauge li:last-child .arrow path:last-child"), "d")
}

test "over the hills the valley air's line has a mountain for its arrow, and can't take her down" {
  set_time_limit(5m)
  tab = cast_off(open("/?night=42"))
  wait_until(tab, "21:03")
  expect valley_icon(tab) == arrow_outline
  wait_until(tab, "21:07")
  expect valley_icon(tab) == mountain_outline
  tab.click(css(".gauge li button", showing: "Valley air"))
  wait_until(tab, "21:10")
  expect tab.value("Height to fly at") == "80"
  expect tab.texts(css(".gauge [aria-current] b")) == ["Hilltop breeze"]
}
