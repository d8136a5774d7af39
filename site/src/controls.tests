import test_tabs { css, wait }
import ./visits { cast_off, height, open_night }

with test_tabs

test "she waits on the ground until she casts off, and then rises to just above the hills" {
  tab = open_night(1)
  tab.press("up")
  wait(3s)
  tab.click("Cast off")
  expect height(tab) == 30
  wait(14s)
  expect 235 <= height(tab) <= 245
}

test "she sinks while the key is held, and levels off soon after it's let go" {
  tab = cast_off(1)
  wait(6s)
  tab.key_down("down")
  wait(3s)
  tab.key_up("down")
  let_go_at = height(tab)
  expect 110 < let_go_at < 140
  wait(6s)
  expect let_go_at - 32 <= height(tab) <= let_go_at - 26
}

test "the Rise button lets go even if the pointer has slid off it" {
  tab = cast_off(1)
  tab.point_at("Rise", 10.0, 10.0)
  tab.pointer_down()
  wait(3s)
  tab.point_at(css(".scene"), 400.0, 200.0)
  tab.pointer_up()
  wait(8s)
  expect 120 < height(tab) < 140
}

test "a key that's held when she leaves the window is let go" {
  tab = cast_off(1)
  tab.key_down("w")
  wait(3s)
  tab.hide()
  tab.show()
  wait(8s)
  expect 120 < height(tab) < 150
}

test "she can change her mind about landing" {
  tab = cast_off(1)
  wait(4s)
  tab.click("Land")
  wait(2s)
  tab.click("Stay up")
  wait(8s)
  expect height(tab) > 110 and tab.is_visible("Land")
}

test "she lands if she asks to while she's still holding the key to sink" {
  tab = cast_off(1)
  wait(3s)
  tab.key_down("down")
  wait(1s)
  tab.press("l")
  wait(500ms)
  tab.key_up("down")
  wait(10s)
  expect tab.is_visible("The log of night 1")
}
