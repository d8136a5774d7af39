import test_tabs { BrowserTab, css, wait }
import ./visits { cast_off_in_sight_of_a_balloon, land }

with test_tabs

// She climbs to 240 meters, in the Hilltop breeze, and is told to land after 200 seconds. Smoke
// shows her the Low drift, and a balloon the Middle drift.
fn after_a_short_flight() -> BrowserTab {
  tab = cast_off_in_sight_of_a_balloon()
  wait(1s)
  tab.click("Hurry")
  wait(4750ms)
  land(tab)
  tab
}

test "the log's table and rose have the layers that she flew or saw, and no others" {
  tab = after_a_short_flight()
  expect tab.texts(css(".winds tbody td")) == [
    "Middle drift", "380 to 490 m", "west", "13 km/h", "Shown by another balloon",
    "Low drift", "270 to 380 m", "east", "10 km/h", "Shown by smoke",
    "Hilltop breeze", "130 to 270 m", "northwest", "9 km/h",
    "Shown by a flag, then flown for 3 min",
    "Valley air", "0 to 130 m", "down the valley", "11 km/h", "Flown for 1 min",
  ]

  // The Low drift blows toward 108 degrees at 9.77 km/h, which is 93 long.
  expect tab.count(css(".rose .wind")) == 4 and tab.count(css(".rose .unflown")) == 2
  expect tab.attribute(css(".unflown[transform='rotate(108)'] path"), "d") == "M0 -93l6 14h-12z"
  expect tab.count(css(".barograph rect")) == 4
}

test "the log's map and barograph follow her track" {
  tab = after_a_short_flight()
  colors = [1, 2, 3].map(
    n => tab.attribute(css(".track polyline.leg:nth-last-child({4 - n})"), "stroke") else ""
  )
  expect tab.count(css(".track .leg")) == 3
  expect colors == [Layer.valley, Layer.hilltop, Layer.valley].map(layer => "{layer.color}")

  // She lands northwest of the launch field, so its pin is right of the middle and below it.
  home = tab.attribute(css(".track .pin", showing: "H"), "transform") else ""
  expect home.starts_with("translate(") and not home.has('-')
  expect (tab.attribute(css(".track .pin", showing: "X"), "transform") else "").split('-')
      .list().size
    == 3

  // On a trace that's 180 high for 710 meters, 30 meters is at 172.4 and 240 is at 119.2.
  trace = tab.attribute(css(".barograph polyline"), "points") else ""
  heights = trace.split(' ').list().filter_map(point => (point.cut(',').1 else "").to_float())
  expect trace.starts_with("0.0,172.4 ") and (heights.min() else 0.0).is_near(119.2, 0.5)
}
