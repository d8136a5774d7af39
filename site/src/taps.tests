import test_tabs { BrowserTab, css, open_blank_tab, wait }
import ./visits { height, wait_for_log }

with test_tabs

fn cast_off_on_a_phone() -> BrowserTab {
  tab = open_blank_tab()
  tab.add_touch_screen()
  tab.resize(390, 800, pixel_ratio: 0.25)
  tab.set_frame_rate(2)
  tab.visit("/?night=42")
  tab.tap("Cast off")
  tab
}

fn tap_with_second_finger(tab: BrowserTab, target: Str) {
  box = tab.bounding_box(target)
  tab.finger_down(target, box.width / 2.0, box.height / 2.0, finger: 2)
  tab.finger_up(finger: 2)
}

fn is_on(tab: BrowserTab, label: Str) -> Bool { tab.attribute(label, "aria-pressed") == "true" }

test "she lands if she taps Land while another finger holds Rise" {
  set_time_limit(5m)
  tab = cast_off_on_a_phone()
  wait(16s)
  expect height(tab) == 240
  tab.finger_down("Rise", 20.0, 20.0)
  wait(500ms)
  tap_with_second_finger(tab, "Land")
  for _ in 0..8 {
    expect tab.is_visible("Stay up")
    wait(500ms)
  }

  tab.finger_up()
  expect tab.is_visible("Stay up")
  wait_for_log(tab)
}

test "she can pause, go on and choose a layer while a finger rests on the view" {
  tab = cast_off_on_a_phone()
  tab.finger_down(css(".scene"), 150.0, 400.0)
  for is_paused in [true, false] {
    tap_with_second_finger(tab, "Pause")
    expect is_on(tab, "Pause") == is_paused
  }

  tap_with_second_finger(tab, css(".gauge li button", showing: "Valley air"))
  expect tab.value("Height to fly at") == "80"
}
