import test_tabs { BrowserTab, css, wait }
import ./testing/tabs { cast_off, open, open_in_sight_of_a_balloon, wait_for_log }

with test_tabs

fn middles(tab: BrowserTab, selector: Str) -> List<Vector> {
  tab.bounding_boxes(css(selector)).map(box => {
    Vector { x: box.x + box.width / 2.0, y: box.y + box.height / 2.0 }
  })
}

// Whether the middles of all of these are at least a pin's width apart.
fn are_apart(tab: BrowserTab, map: Str) -> Bool {
  width = tab.bounding_boxes(css("{map} .pin circle")).map(box => box.width).min() else 0.0
  spots = middles(tab, "{map} .pin circle, {map} .north")
  every i in 0..spots.size {
    spots[..i].all(other => other.distance_to(spots[i]) >= width)
  }
}

test "just after casting off, N, H and each number can be read on the round map" {
  tab = cast_off(open("/?night=42"))
  wait(4s)
  expect tab.texts(css(".dial .pin")).sorted() == ["1", "2", "3", "4", "5", "6", "H"]
  expect are_apart(tab, ".dial")

  // She's over home, and shows round its pin from beneath.
  expect tab.attribute(css(".dial .her"), "r") == "11" and tab.count(css(".her ~ .pin")) == 7
}

test "on the trial flight H can be read at 21:46, and the log's map shows both H and X" {
  set_time_limit(10m)
  tab = open("/?night=42")
  tab.click("Ride the trial flight")
  tab.click("Hurry")
  wait(69s)
  expect tab.is_visible("21:46") and tab.texts(css(".dial .pin")).has("H")
  expect are_apart(tab, ".dial")

  wait_for_log(tab)
  expect tab.texts(css(".track .pin")).join("") == "HabcdefX" and are_apart(tab, ".track")
}

test "the map has a ray for each wind aloft that's charted, and for the one that she's in" {
  tab = cast_off(open_in_sight_of_a_balloon())
  wait(1s)
  expect tab.count(css(".dial .ray")) == 4

  // The Low drift blows toward 108 degrees, and a ray is 100 long.
  low = css(".dial .ray[stroke='#ffd966']")
  expect (tab.attribute(low, "x2"), tab.attribute(low, "y2")) == (some("95"), some("30"))
}
