import test_tabs { BrowserTab, css, wait }
import ./pilot { order_for }
import ./testing/tabs { goal_rows, height, is_on, layers, open, wait_for_log }
import ./wind { Layer }

with test_tabs

fn flying_on_a_phone(night: Int = 42) -> BrowserTab {
  tab = open("/?night={night}", size: (390, 800), has_touch: true)
  tab.tap("Cast off")
  tab
}

fn tap_with_second_finger(tab: BrowserTab, target: Str) {
  box = tab.bounding_box(target)
  tab.finger_down(target, box.width / 2.0, box.height / 2.0, finger: 2)
  tab.finger_up(finger: 2)
}

test "she lands if she taps Land while another finger holds Rise" {
  set_time_limit(5m)
  tab = flying_on_a_phone()
  wait(16s)
  expect height(tab) == 240
  tab.finger_down("Rise", 20.0, 20.0)
  wait(500ms)
  tap_with_second_finger(tab, "Land")
  for _ in 0..8 {
    expect tab.is_visible("Stay up")
    wait(500ms)
  }

  tab.finger_up()
  expect tab.is_visible("Stay up")
  wait_for_log(tab)
}

test "she can pause, go on and choose a layer while a finger rests on the view" {
  tab = flying_on_a_phone()
  tab.finger_down(css(".scene"), 150.0, 400.0)
  for is_paused in [true, false] {
    tap_with_second_finger(tab, "Pause")
    expect is_on(tab, "Pause") == is_paused
  }

  tap_with_second_finger(tab, css(".gauge li button", showing: "Valley air"))
  expect tab.value("Height to fly at") == "80"
}

// What the first finger is doing: where it went down, and whether it has slid from there.
const grips: List<(Text, Bool)> = [
  (".burn", false), (".vent", false), (".scene", false), (".scene", true), (".clock", true),
  (".gauge li:last-child button", true), (".toolbar button:last-child", true),
]

fn take_grip(tab: BrowserTab, selector: Str, slides: Bool) {
  box = tab.bounding_box(css(selector))
  tab.finger_down(css(selector), box.width / 2.0, box.height / 2.0)
  if slides { tab.finger_move(css(".scene"), 150.0, 300.0) }
}

// Nearly all of these would be undone, or would hit something else, if a tap counted twice.
fn check_each_button(tab: BrowserTab, tap: fn(Str)) {
  for label in ["Pause", "Hurry", "Sound"] {
    for is_turned_on in [true, false] {
      tap(label)
      expect is_on(tab, label) == is_turned_on
    }
  }

  places = tab.texts(css(".itinerary .name"))
  for place in places.reversed() {
    tap(css(".itinerary button", showing: place))
    expect goal_rows(tab) == [place]
  }

  charted = layers(tab)
  expect charted.size >= 2
  for layer in Layer.all.filter(layer => charted.has(layer.title)) {
    tap(css(".gauge li button", showing: layer.title))
    expect order_for(layer) is :hold(wanted) and tab.value("Height to fly at") == "{wanted}"
  }

  tap("Land")
  tap("Stay up")
  expect tab.is_visible("Land")

  // The rest are the two cords and the help.
  expect tab.count(css("button")) == 3 + places.size + charted.size + 1 + 3
  tap("How to fly")
  tab.scroll_by(css(".help"), 0.0, 2000.0)
  tap("Back to the basket")
  expect tab.count(css(".help")) == 0
}

test "each button answers a tap once, whatever another finger is doing, and when none is" {
  set_time_limit(10m)
  (selector, slides) = each(grips)
  tab = flying_on_a_phone()
  wait(7s)
  take_grip(tab, selector, slides)
  check_each_button(tab, target => tap_with_second_finger(tab, target))
  tab.finger_up()
  expect tab.count(css(".help")) == 0
  check_each_button(tab, target => tab.tap(target))
}

test "a layer or a height that she taps lets go of the cord that another finger holds" {
  set_time_limit(5m)
  tab = flying_on_a_phone()
  wait(2s)
  take_grip(tab, each(".burn", ".vent"), false)
  is_layer = each(false, true)
  tap_with_second_finger(
    tab,
    if is_layer { css(".gauge li button", showing: "Valley air") } else { "Height to fly at" },
  )
  wanted = tab.value("Height to fly at")
  expect wanted == if is_layer { "80" } else { "370" }
  wait(1s)
  tab.finger_up()
  wait(500ms)
  expect tab.value("Height to fly at") == wanted
}

test "a cord answers while another finger holds the other, which then pulls again" {
  set_time_limit(5m)
  (held, pressed, way) = each(("Sink", "Rise", 1), ("Rise", "Sink", -1))
  tab = flying_on_a_phone()
  wait(10s)
  tab.finger_down(held, 20.0, 20.0)
  tab.finger_down(pressed, 20.0, 20.0, finger: 2)
  for pull in [way, -way] {
    wait(1s)
    expect pull * ((tab.value("Height to fly at").to_int() else 0) - height(tab)) > 25
    if pull == way { tab.finger_up(finger: 2) }
  }
}

test "a second finger that slides off a button, or is canceled, hasn't tapped it" {
  tab = flying_on_a_phone()
  take_grip(tab, ".scene", false)
  tab.finger_down("Pause", 15.0, 15.0, finger: 2)
  tab.finger_move(css(".scene"), 150.0, 300.0, finger: 2)
  tab.finger_up(finger: 2)
  tab.finger_down("Pause", 15.0, 15.0, finger: 2)
  tab.cancel_touch()
  expect not is_on(tab, "Pause")
}

test "two buttons that she taps together both answer, whichever finger she lifts first" {
  tab = flying_on_a_phone()
  tab.finger_down("Pause", 15.0, 15.0, finger: 1)
  tab.finger_down("Hurry", 15.0, 15.0, finger: 2)
  for finger in each([1, 2], [2, 1]) { tab.finger_up(finger: finger) }
  expect is_on(tab, "Pause") and is_on(tab, "Hurry")
}

test "one finger can hold the burner while another looks around, and a canceled touch lets go" {
  tab = flying_on_a_phone(night: 1)
  tab.finger_down("Rise", 20.0, 20.0, finger: 1)
  tab.finger_down(css(".scene"), 250.0, 300.0, finger: 2)
  tab.finger_move(css(".scene"), 75.0, 300.0, finger: 2)
  wait(3s)

  // Dragging 175 of 390 pixels is a quarter turn, so north is to her left.
  expect tab.attribute(css(".dial .north"), "x") == "-92"
  tab.cancel_touch()
  wait(8s)
  expect 120 < height(tab) < 150
}
