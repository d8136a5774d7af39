import test_tabs { becomes_true, css, wait }
import ./testing/tabs { cast_off, open, open_small, wait_for_log }

with test_tabs

const instruments: List<Text> = [
  ".itinerary", ".toolbar", ".gauge", ".dial", ".advice", ".controls",
]

test "the instruments fit each screen, and none covers another" {
  set_time_limit(120s)

  // This night has seven suggestions, which makes for a long list.
  tab = cast_off(open_small(68))
  expect tab.is_visible("0 of 7 sights seen")
  for (width, tall) in [(360, 640), (390, 844), (844, 390), (800, 600), (1440, 900)] {
    tab.resize(width, tall, pixel_ratio: 0.25)
    boxes = instruments.map(name => tab.bounding_box(css(name)))
    for i, box in boxes {
      expect box.x >= 0.0 and box.x + box.width <= F64(width)
      expect box.y >= 0.0 and box.y + box.height <= F64(tall)
      for j in 0..i { expect not box.overlaps(boxes[j]) }
    }
  }
}

test "nothing that she presses at random breaks the page" {
  set_time_limit(5m)
  tab = cast_off(open_small(5))
  tab.run_random_steps(40)
  expect tab.count(css(".scene")) == 1
}

test "the first flight in README.md goes as it says" {
  set_time_limit(10m)
  tab = open("/?night=42")
  tab.click("Ride the trial flight")
  tab.press("f")
  wait_for_log(tab)
  expect tab.texts(css("dd")) == ["1 h 19 min", "15.1 km", "656 m", "6 of 6"]
  expect tab.texts(css(".entries .title")).last() == "Home again"

  tab.click("Fly this night again")
  cast_off(tab).key_down("up")
  expect becomes_true(30s, () => tab.is_visible("6 of 6 winds charted"))
  tab.key_up("up")
  for _ in 0..60 {
    if tab.is_visible("Kingsstow Stones is sketched in your log.") { break }
    tab.click(css(".starred button"))
    wait(2s)
  }

  expect tab.texts(css(".itinerary li.seen .name")).has("Kingsstow Stones")
  tab.press("l")
  wait_for_log(tab)
}
