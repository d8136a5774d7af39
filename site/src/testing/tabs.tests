// What the tests do in a browser's tab, and what they read back from it.
import math { pi, tau }
import test_tabs { BrowserTab, becomes_true, css, open_blank_tab, wait }
import ../balloon { Height, highest_height, lowest_height }
import ../camera { Gaze }
import ../pose { Pose }
import ../voyage { Voyage }
import ./voyages { kept_of }

// This is spelled out, since the page has to go on finding the flights that it has kept here.
pub const flight_key = "flight"

// Every frame has to be painted, so the tests ask for few of them, each of which is five seconds of
// flight. They're coarse too, unless a test needs to read their pixels.
pub fn open(
  address: Str,
  size: (Int, Int) = (1280, 720),
  sharpness: F64 = 0.25,
  frame_rate: Int = 2,
  has_touch: Bool = false,
) -> BrowserTab {
  tab = open_blank_tab()
  if has_touch { tab.add_touch_screen() }
  tab.resize(size.0, size.1, pixel_ratio: sharpness)
  tab.set_frame_rate(frame_rate)
  tab.visit(address)
  tab
}

// A steady night in a window of 960 by 540, after a second on the welcome screen.
pub fn open_small(night: Int, sharpness: F64 = 0.25) -> BrowserTab {
  tab = open("/?night={night}", size: (960, 540), sharpness: sharpness)
  wait(1s)
  tab
}

pub fn cast_off(tab: BrowserTab) -> BrowserTab {
  tab.click("Cast off")
  tab
}

// In this larger window on night 1, a balloon in the Middle drift is clear of the list of sights.
pub fn open_in_sight_of_a_balloon() -> BrowserTab {
  tab = open_small(1)
  tab.resize(1280, 720, pixel_ratio: 0.25)
  tab
}

// The names on her chart, from the top down.
pub fn layers(tab: BrowserTab) -> List<Text> { tab.texts(css(".gauge li b")) }

// Whether a button of the toolbar is pressed.
pub fn is_on(tab: BrowserTab, label: Str) -> Bool { tab.attribute(label, "aria-pressed") == "true" }

pub fn height(tab: BrowserTab) -> Int {
  shown = tab.texts(css(".height"))[0]
  (shown.strip_suffix(" m") else "").to_int() else panic("the height reads {shown}")
}

pub fn choose(tab: BrowserTab, name: Str) { tab.click(css(".itinerary button", showing: name)) }

// The rows of the list that stand out.
pub fn goal_rows(tab: BrowserTab) -> List<Text> {
  tab.texts(css(".itinerary [aria-current] .name"))
}

// Each line of the chart that has a star, and then any degrees that the chart shows.
pub fn starred(tab: BrowserTab) -> List<Text> {
  tab.texts(css(".gauge li:has(.star svg) b")) + tab.texts(css(".gauge .off"))
}

// What the instruments show, including her order, her track and the way that she's facing.
pub fn instruments(tab: BrowserTab) -> List<Text> {
  tab.texts(css(".itinerary, .gauge")) + [
    tab.value("Height to fly at"),
    tab.attribute("Hurry", "aria-pressed") else "",
    tab.attribute(css(".dial .country"), "transform") else "",
    tab.attribute(css(".dial .leg:last-child"), "points") else "",
  ]
}

// What the welcome screen says of her last flight.
pub fn offer(tab: BrowserTab) -> List<Text> { tab.texts(css(".last-flight > *")) }

pub const offer_of_night_42: List<Text> = [
  "Back to your last flight",
  "It's on night 42, and casting off replaces it.",
]

// What the pilot says, which is one thing or nothing.
pub fn said(tab: BrowserTab) -> List<Text> { tab.texts(css(".advice span")) }

// Waits for the first frame in which her clock reads this, such as "21:15".
pub fn wait_until(tab: BrowserTab, clock: Str) {
  expect becomes_true(5m, () => tab.is_visible(clock))
}

// Waits for the log to open, and for its first sketches.
pub fn wait_for_log(tab: BrowserTab) {
  expect becomes_true(5m, () => tab.count(css(".entries")) == 1)
  wait(2s)
}

pub fn land(tab: BrowserTab) {
  tab.click("Land")
  wait_for_log(tab)
}

// Turns her by this many radians to the right in one move, in a window that's 1280 by 720.
pub fn drag_round(tab: BrowserTab, angle: F64) {
  pixels = ((angle + pi).floor_mod(tau) - pi) * 1280.0 / 3.5
  tab.point_at(css(".scene"), 640.0 + pixels / 2.0, 640.0)
  tab.pointer_down()
  tab.point_at(css(".scene"), 640.0 - pixels / 2.0, 640.0)
  tab.pointer_up()
}

// Opens the page on a voyage, in its own night and winds. It's paused, and holds her present
// height.
pub fn come_back_to(voyage: Voyage, gaze: Gaze = Gaze {}, sharpness: F64 = 0.25) -> BrowserTab {
  (night, flight) = (voyage.outing.night, voyage.outing.flight)
  level = Height(flight.balloon.place.height.to_int_clamped(lowest_height, highest_height))
  pose = Pose { ..Pose(F64(flight.seconds())), helm: :own(:hold(level)), gaze }
  tab = open("/?night={night.number}&winds={night.air.winds.name}", sharpness: sharpness)
  tab.store(:local, flight_key, kept_of(voyage, pose).text())
  tab.reload()
  tab
}
