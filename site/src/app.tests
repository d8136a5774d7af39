import test_tabs { BrowserTab, css, wait }
import ./testing/tabs { cast_off, open_small }

with test_tabs

const instruments: List<Text> = [
  ".itinerary", ".toolbar", ".gauge", ".dial", ".advice", ".controls",
]

test "the instruments fit each screen, and none covers another" {
  set_time_limit(120s)

  // This night has seven suggestions, which makes for a long list.
  tab = cast_off(open_small(68))
  expect tab.is_visible("0 of 7 sights seen")
  for (width, tall) in [(360, 640), (390, 844), (844, 390), (800, 600), (1440, 900)] {
    tab.resize(width, tall, pixel_ratio: 0.25)
    boxes = instruments.map(name => tab.bounding_box(css(name)))
    for i, box in boxes {
      expect box.x >= 0.0 and box.x + box.width <= F64(width)
      expect box.y >= 0.0 and box.y + box.height <= F64(tall)
      for j in 0..i { expect not box.overlaps(boxes[j]) }
    }
  }
}

test "nothing that she presses at random breaks the page" {
  set_time_limit(5m)
  tab = cast_off(open_small(5))
  tab.run_random_steps(40)
  expect tab.count(css(".scene")) == 1
}
