import test_tabs { BrowserTab, css, wait }
import ./balloon { Height }
import ./night { Night }
import ./testing/tabs {
  cast_off, come_back_to, land, open, open_in_sight_of_a_balloon, wait_for_log,
}
import ./testing/voyages { fly_until, glance, set_off, spy_on }
import ./voyage { Voyage }

with test_tabs

// She climbs to 240 meters, in the Hilltop breeze, and is told to land after 200 seconds. Smoke
// shows her the Low drift, and a balloon the Middle drift.
fn after_a_short_flight() -> BrowserTab {
  tab = cast_off(open_in_sight_of_a_balloon())
  wait(1s)
  tab.click("Hurry")
  wait(4750ms)
  land(tab)
  tab
}

test "the log's table and rose have the layers that she flew or saw, and no others" {
  tab = after_a_short_flight()
  expect tab.texts(css(".winds tbody td")) == [
    "Middle drift", "380 to 490 m", "west", "13 km/h", "Shown by another balloon",
    "Low drift", "270 to 380 m", "east", "10 km/h", "Shown by smoke",
    "Hilltop breeze", "130 to 270 m", "northwest", "9 km/h",
    "Shown by a flag, then flown for 3 min",
    "Valley air", "0 to 130 m", "down the valley", "11 km/h", "Flown for 1 min",
  ]

  // The Low drift blows toward 108 degrees at 9.77 km/h, which is 93 long.
  expect tab.count(css(".rose .wind")) == 4 and tab.count(css(".rose .unflown")) == 2
  expect tab.attribute(css(".unflown[transform='rotate(108)'] path"), "d") == "M0 -93l6 14h-12z"
  expect tab.count(css(".barograph rect")) == 4
}

test "the log's map and barograph follow her track" {
  tab = after_a_short_flight()
  colors = [1, 2, 3].map(
    n => tab.attribute(css(".track polyline.leg:nth-last-child({4 - n})"), "stroke") else ""
  )
  expect tab.count(css(".track .leg")) == 3
  expect colors == [Layer.valley, Layer.hilltop, Layer.valley].map(layer => "{layer.color}")

  // She lands northwest of the launch field, so its pin is right of the middle and below it.
  home = tab.attribute(css(".track .pin", showing: "H"), "transform") else ""
  expect home.starts_with("translate(") and not home.has('-')
  expect (tab.attribute(css(".track .pin", showing: "X"), "transform") else "").split('-')
      .list().size
    == 3

  // On a trace that's 180 high for 710 meters, 30 meters is at 172.4 and 240 is at 119.2.
  trace = tab.attribute(css(".barograph polyline"), "points") else ""
  heights = trace.split(' ').list().filter_map(point => (point.cut(',').1 else "").to_float())
  expect trace.starts_with("0.0,172.4 ") and (heights.min() else 0.0).is_near(119.2, 0.5)
}

fn number_between(text: Str?, before: Str, after: u8) -> F64 {
  (text else "").cut_text(before).1?.cut(after).0.to_float() else panic("there's no number")
}

// Checks that both ends of the scale are on the map and that its label is true, and gives that.
fn checked_scale(tab: BrowserTab) -> Text {
  bar = css(".track > svg > .rule:first-of-type")
  (map, ends) = (tab.bounding_box(css(".track svg")), tab.bounding_box(bar))

  // The map has a border of 6 pixels.
  expect map.x + 6.0 < ends.x and ends.x + ends.width < map.x + map.width - 6.0
  units_a_meter = number_between(tab.attribute(css(".track .country"), "transform"), "scale(", ' ')
  meters = number_between(tab.attribute(bar, "d"), "h", 'v') / units_a_meter
  label = tab.texts(css(".track > svg > text"))[0]
  expect meters.is_near(
    number_between(label, "", ' ') * if label.ends_with(" km") { 1000.0 } else { 1.0 },
    5.0,
  )
  label
}

test "the map of a very short flight has a shorter scale, which fits it" {
  tab = cast_off(open("/?night=7"))
  wait(3s)
  land(tab)
  expect checked_scale(tab) == "500 m"
}

test "however far she has drifted, the scale is on the map and true" {
  set_time_limit(5m)
  var voyage = set_off(Night(42, winds: :turning))
  fly_until(edit voyage, each(0, 20, 40, 60, 90, 600, 10_800), :hold(240))
  fly_until(edit voyage, 12_000, :land)
  tab = come_back_to(voyage)
  expect checked_scale(tab) is "1 km" | "500 m"
}

fn grid_row(tab: BrowserTab, row: Int) -> List<Text> {
  List.filled_by(tab.count(css(".spells th")) - 1, i => {
    arrow = css(".spells tbody tr:nth-child({row}) td:nth-child({i + 2}) .way")
    if tab.count(arrow) == 0 { "" } else { tab.attribute(arrow, "style") else "" }
  })
}

// She stays beneath the High drift, and sees it marked only at 21:04 and 21:24.
fn landed_at_21_28() -> Voyage {
  var voyage = set_off(Night(42, winds: :turning))
  for second in [240, 1440] {
    fly_until(edit voyage, second, :hold(325))
    spy_on(edit voyage, :high)
  }

  fly_until(edit voyage, 1630, :hold(325))
  fly_until(edit voyage, 1800, :land)
  voyage
}

test "the log of turning winds has the time of each reading, and a grid of the calm spells" {
  tab = come_back_to(landed_at_21_28())
  expect tab.is_visible("The winds were turning.") and tab.texts(css(".dateline")).last() == "21:28"
  expect tab.texts(css(".winds tbody tr:first-child td"))[..5]
    == ["High drift", "490 to 600 m", "northwest", "12 km/h", "21:24"]
  expect tab.texts(css(".spells th"))
    == ["Layer", "21:00 to 21:10", "21:12 to 21:20", "21:22 to 21:30"]
  expect tab.texts(css(".spells td:first-child")) == ["High drift", "Low drift", "Hilltop breeze"]

  // The change at 21:20 gives the High drift its first direction back.
  expect grid_row(tab, 1) == ["rotate: 320deg;", "", "rotate: 320deg;"]
  expect grid_row(tab, 2) == ["rotate: 353deg;", "rotate: 353deg;", "rotate: 353deg;"]
}

test "the log gives a line that was in doubt at landing as she last read it" {
  var voyage = set_off(Night(42, winds: :turning))
  fly_until(edit voyage, 240, :hold(220))
  spy_on(edit voyage, :high)
  fly_until(edit voyage, 630, :hold(220))
  fly_until(edit voyage, 719, :land)
  tab = come_back_to(voyage)
  expect tab.texts(css(".winds tbody tr:first-child td"))[2..5]
    == ["northwest ? in doubt", "12 km/h", "21:04"]
  expect tab.count(css(".rose .doubtful[transform='rotate(320)']")) == 1

  // She landed during the change, so she never flew in the second spell.
  expect tab.texts(css(".spells th")) == ["Layer", "21:00 to 21:10"]
}

test "the log of turning winds doesn't speak of doubt if no line was in it" {
  var voyage = set_off(Night(42, winds: :turning))
  fly_until(edit voyage, 240, :hold(220))
  fly_until(edit voyage, 599, :land)
  tab = come_back_to(voyage)
  expect tab.texts(css(".rose figcaption"))
    == ["The winds we sampled. A dashed one was seen, but not flown."]
}

test "the log of a steady night has no grid, and no times of reading" {
  tab = after_a_short_flight()
  expect tab.count(css(".spells, .turning, .doubt")) == 0 and tab.count(css(".winds th")) == 5
}

// She gives a new order and looks somewhere else at every second.
fn restless_night() -> Voyage {
  var voyage = set_off(Night(42, winds: :turning))
  for second in 0..10_790 {
    voyage.advance(:hold(Height(150 + second / 3 % 400 + second % 2 * 9)))
    glance(edit voyage, F64(second) / 7.0)
  }

  voyage
}

test "a flight that looks around until midnight comes back, and its grid doesn't widen the page" {
  set_time_limit(10m)
  tab = come_back_to(restless_night())
  expect tab.is_visible("23:59")
  tab.click("Pause")
  wait_for_log(tab)
  log = tab.texts(css("article"))
  tab.reload()
  expect tab.texts(css("article")) == log
  titles = tab.texts(css(".spells th"))[1..]
  expect titles.size == 18 and titles[17] == "23:52 to {tab.texts(css(".dateline")).last() else ""}"
  for (width, tall) in [(390, 800), (844, 390), (1280, 720)] {
    tab.resize(width, tall, pixel_ratio: 0.25)
    expect not tab.overflows_horizontally(css(".desk"))
      and not tab.overflows_horizontally(css("article"))
  }
}

test "if she lands at once, having seen no marker, the log has only the valley air" {
  tab = open("/?night=42&winds=turning")
  tab.key_down("left")
  wait(2s)
  tab.key_up("left")
  land(cast_off(tab))
  expect tab.texts(css("dd"))[0] == "under a minute"
  expect tab.texts(css(".entries .title")).last() == "Home again"
  expect tab.texts(css(".winds tbody td:first-child")) == ["Valley air"]
  expect tab.texts(css(".winds tbody td"))[4] == "Never changes"
  expect tab.has_text(css(".spells"), "We read no wind aloft.")
}
