import test_tabs { BrowserTab, css, role, wait }
import ./testing/tabs { cast_off, height, open_small }

with test_tabs

fn clock(tab: BrowserTab) -> Text { tab.texts(css(".clock"))[0] }

test "a minute of the night takes six seconds, or a second and a half in a hurry" {
  tab = cast_off(open_small(1))
  wait(5s)
  expect clock(tab) == "21:00"
  wait(1500ms)
  expect clock(tab) == "21:01"
  tab.press("f")
  wait(4500ms)
  expect clock(tab) == "21:04" and tab.attribute("Hurry", "aria-pressed") == "true"
}

test "while it's paused she hangs still, and what she turns to is charted all the same" {
  tab = open_small(1)
  tab.key_down("left")
  wait(1s)
  tab.key_up("left")
  tab.click("Cast off")
  tab.click("Pause")
  wait(500ms)
  expect not tab.is_visible("Hilltop breeze")
  tab.key_down("right")
  wait(1s)
  tab.key_up("right")
  expect tab.is_visible("Hilltop breeze") and height(tab) == 30

  tab.press("p")
  wait(1s)
  expect height(tab) > 40
}

test "the help stops the night, and lets go of a key that was held" {
  tab = cast_off(open_small(1))
  tab.key_down("up")
  wait(2s)
  tab.click("How to fly")
  tab.key_up("up")
  before = height(tab)
  wait(2s)
  expect tab.is_visible(role(:dialog)) and height(tab) == before
  tab.click("Back to the basket")
  wait(5s)
  expect before + 20 < height(tab) < before + 40
}

test "the help explains the star, and on a steady night still fits a large window" {
  tab = cast_off(open_small(1))
  tab.resize(1280, 720, pixel_ratio: 0.25)
  tab.click("How to fly")
  expect tab.has_text(css(".help"), "The star is on the wind on your chart that points most nearly")
  expect tab.has_text(
    css(".help"),
    "if your goal is further south or right below you. Otherwise there's no star",
  )
  (help, back) = (tab.bounding_box(css(".help")), tab.bounding_box("Back to the basket"))
  expect back.y + back.height < help.y + help.height
}

test "sound is off until she asks for it, and the flight goes on with it" {
  tab = cast_off(open_small(1))
  expect tab.attribute("Sound", "aria-pressed") == "false"
  tab.click("Sound")
  wait(2s)
  expect tab.attribute("Sound", "aria-pressed") == "true" and height(tab) > 60
  tab.press("m")
  expect tab.attribute("Sound", "aria-pressed") == "false"
}
