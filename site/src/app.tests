import test_tabs { BrowserTab, css, open_blank_tab, wait }
import ./visits { cast_off, height, land, open_night }

with test_tabs

const instruments: List<Text> = [
  ".itinerary", ".toolbar", ".gauge", ".dial", ".advice", ".controls",
]

test "the instruments fit each screen, and none covers another" {
  set_time_limit(120s)

  // This night has seven suggestions, which makes for a long list.
  tab = cast_off(68)
  expect tab.is_visible("0 of 7 sights seen")
  for (width, tall) in [(360, 640), (390, 844), (844, 390), (800, 600), (1440, 900)] {
    tab.resize(width, tall, pixel_ratio: 0.25)
    boxes = instruments.map(name => tab.bounding_box(css(name)))
    for i, box in boxes {
      expect box.x >= 0.0 and box.x + box.width <= F64(width)
      expect box.y >= 0.0 and box.y + box.height <= F64(tall)
      for j in 0..i { expect not box.overlaps(boxes[j]) }
    }
  }
}

test "the log fits a phone" {
  tab = cast_off(1)
  land(tab)
  tab.resize(360, 640, pixel_ratio: 0.25)
  expect not tab.overflows_horizontally(css(".desk"))
}

test "one finger can hold the burner while another looks around, and a canceled touch lets go" {
  tab = open_blank_tab()
  tab.add_touch_screen()
  tab.resize(390, 800, pixel_ratio: 0.25)
  tab.set_frame_rate(2)
  tab.visit("/?night=1")
  tab.tap("Cast off")
  tab.finger_down("Rise", 20.0, 20.0, finger: 1)
  tab.finger_down(css(".scene"), 250.0, 300.0, finger: 2)
  tab.finger_move(css(".scene"), 75.0, 300.0, finger: 2)
  wait(3s)

  // Dragging 175 of 390 pixels is a quarter turn, so north is to her left.
  expect tab.attribute(css(".dial .north"), "x") == "-92"
  tab.cancel_touch()
  wait(8s)
  expect 120 < height(tab) < 150
}

test "nothing that she presses at random breaks the page" {
  set_time_limit(5m)
  tab = open_night(5)
  tab.click("Cast off")
  tab.run_random_steps(40)
  expect tab.count(css(".scene")) == 1
}
