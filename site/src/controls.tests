import test_tabs { css, role, wait }
import ./testing/tabs { cast_off, height, layers, open, open_small, said, wait_for_log, wait_until }

with test_tabs

test "she waits on the ground until she casts off, and then rises to just above the hills" {
  tab = open_small(1)
  tab.press("up")
  wait(3s)
  tab.click("Cast off")
  expect height(tab) == 30
  wait(14s)
  expect 235 <= height(tab) <= 245
}

test "she sinks while the key is held, and levels off soon after it's let go" {
  tab = cast_off(open_small(1))
  wait(6s)
  tab.key_down("down")
  wait(3s)
  tab.key_up("down")
  let_go_at = height(tab)
  expect 110 < let_go_at < 140
  wait(6s)
  expect let_go_at - 32 <= height(tab) <= let_go_at - 26
}

test "the Rise button lets go even if the pointer has slid off it" {
  tab = cast_off(open_small(1))
  tab.point_at("Rise", 10.0, 10.0)
  tab.pointer_down()
  wait(3s)
  tab.point_at(css(".scene"), 400.0, 200.0)
  tab.pointer_up()
  wait(8s)
  expect 120 < height(tab) < 140
}

test "a key that's held when she leaves the window is let go" {
  tab = cast_off(open_small(1))
  tab.key_down("w")
  wait(3s)
  tab.hide()
  tab.show()
  wait(8s)
  expect 120 < height(tab) < 150
}

test "she can change her mind about landing" {
  tab = cast_off(open_small(1))
  wait(4s)
  tab.click("Land")
  wait(2s)
  tab.click("Stay up")
  wait(8s)
  expect height(tab) > 110 and tab.is_visible("Land")
}

test "she lands if she asks to while she's still holding the key to sink" {
  tab = cast_off(open_small(1))
  wait(3s)
  tab.key_down("down")
  wait(1s)
  tab.press("l")
  wait(500ms)
  tab.key_up("down")
  wait(10s)
  expect tab.is_visible("The log of night 1")
}

type Grip = key | pointer
type Choice = land | layer | height

test "her latest order stands, whatever she was holding and however she lets go" {
  set_time_limit(5m)
  (key, button) = each(("up", "Rise"), ("down", "Sink"))
  (grip, choice) = (each(Grip.all), each(Choice.all))
  tab = cast_off(open_small(1))
  wait(3s)
  match grip {
    :key => tab.key_down(key)
    :pointer => {
      tab.hover(button)
      tab.pointer_down()
    }
  }

  wait(500ms)
  match choice {
    :land => tab.press("l")
    :layer => tab.press_in(css(".gauge li button", showing: "Low drift"), "enter")
    :height => tab.press_in("Height to fly at", "end")
  }

  wait(500ms)
  match grip {
    :key => {
      tab.key_repeat(key)
      tab.key_up(key)
    }
    :pointer => tab.pointer_up()
  }

  match choice {
    :land => expect tab.is_visible("Stay up")
    :layer => expect tab.value("Height to fly at") == "325"
    :height => expect tab.value("Height to fly at") == "700"
  }

  // A fresh pull is later still.
  tab.press_in(button, "enter")
  wanted = height(tab) + if key == "up" { 32 } else { -32 }
  expect tab.value("Height to fly at") == "{wanted}"
}

test "a key that was held before she chose the trial flight doesn't take over from it" {
  tab = open_small(1)
  tab.key_down("up")
  tab.click("Ride the trial flight")
  wait(1s)
  expect tab.has_text(css(".advice"), "repeating the trial flight")
}

test "a pull on the burner takes over from the trial flight" {
  tab = open_small(1)
  tab.click("Ride the trial flight")
  wait(2s)
  expect tab.has_text(css(".advice"), "repeating the trial flight")
  tab.click("Rise")
  pulled_at = height(tab)
  wait(6s)
  expect not tab.has_text(css(".advice"), "repeating the trial flight")
  expect pulled_at + 28 < height(tab) < pulled_at + 36
}

test "at midnight every control of her height is disabled, and no key keeps her up" {
  set_time_limit(10m)
  tab = cast_off(open("/?night=42"))
  tab.type("Height to fly at", "655")
  tab.click("Hurry")
  wait_until(tab, "00:00")
  expect said(tab) == ["It's midnight, and the gas is spent. We're coming down."]
  for label in ["Rise", "Sink", "Stay up", "Height to fly at"] { expect tab.is_disabled(label) }

  expect layers(tab).size == 6 and tab.count(css(".gauge li button:disabled")) == 6
  tab.key_down("up")
  tab.press("l")
  wait_for_log(tab)
  expect tab.texts(css("dd"))[..2] == ["3 h 3 min", "43.9 km"]
}

test "of two keys that she holds, the later pulls until it's let go, and ? then opens the help" {
  set_time_limit(5m)
  tab = cast_off(open("/?night=42"))
  tab.type("Height to fly at", "435")
  wait(25s)
  expect height(tab) == 435
  tab.key_down("down")
  wait(1s)
  tab.key_down("up")
  wait(4s)
  expect height(tab) > 480
  tab.key_up("up")
  wait(4s)
  expect height(tab) < 435
  tab.key_up("down")

  tab.press("?")
  expect tab.is_visible(role(:dialog))
  tab.press("escape")
  expect not tab.is_visible(role(:dialog))
}
