// The chart on the page as the winds turn, with its notice, rays and rings. On night 42 the first
// change turns the High drift from 320 degrees to 265, and the Middle drift the other way.
import test_tabs { BrowserTab, css, role, wait }
import ./camera { Gaze, Point }
import ./night { Night }
import ./testing/tabs { come_back_to, drag_round, open }
import ./testing/voyages { camera_of, fly_until, set_off, spy_on }
import ./voyage { Voyage }
import ./wind { Layer, layer_at }

with test_tabs

const notice = "The winds are turning."

fn in_doubt(tab: BrowserTab) -> List<Text> { tab.texts(css(".gauge .doubtful b")) }
fn ages(tab: BrowserTab) -> List<Text> { tab.texts(css(".gauge .age")) }

// The degrees of each arrow aloft, from the top down, while she faces north.
fn arrows(tab: BrowserTab) -> List<Text> {
  [1, 2, 3, 4, 5].map(n => {
    style = tab.attribute(css(".gauge li:nth-child({n}) .arrow"), "style") else ""
    style.replace("rotate: ", "").replace("deg;", "")
  })
}

// Where each ray on the round map ends, from the top layer down. They're 100 long, and up is -y.
fn rays(tab: BrowserTab) -> List<Text> {
  Layer.all[1..].reversed().map(layer => {
    ["x2", "y2"]
      .map(name => tab.attribute(css(".ray[stroke='{layer.color}']"), name) else "")
      .join(",")
  })
}

test "a steady night has no notice, age or doubt, and its help doesn't speak of them" {
  set_time_limit(10m)
  tab = open("/?night=42")
  tab.click("Ride the trial flight")
  tab.click("Hurry")
  for _ in 0..16 {
    wait(2s)
    expect not tab.is_visible(notice) and tab.count(css(".age, .doubt, .doubtful")) == 0
  }

  tab.click("How to fly")
  expect tab.is_visible(role(:dialog)) and not tab.has_text(css(".help"), "doubt")
}

test "the change comes with a notice at 21:10 by her clock, however long she waited to cast off" {
  set_time_limit(10m)
  tab = open("/?night=42&winds=turning")
  wait(each(0s, 1m))
  tab.click("Cast off")
  tab.type("Height to fly at", "655")
  tab.click("Hurry")
  wait(14_500ms)
  expect tab.is_visible("21:09") and tab.is_visible("6 of 6 winds charted")
  expect in_doubt(tab).is_empty() and not tab.is_visible(notice)
  expect arrows(tab) == ["48", "320", "265", "353", "100"]
  wait(500ms)
  expect tab.is_visible("21:10") and tab.is_visible(notice)
  wait(1500ms)
  expect tab.is_visible("21:11")
    and in_doubt(tab).has("High drift")
    and not in_doubt(tab).has("Moon road")
  wait(6s)
  expect tab.is_visible("21:15") and arrows(tab)[0] == "48" and not tab.is_visible(notice)
  wait(7500ms)
  expect tab.is_visible("21:20") and tab.is_visible(notice)

  tab.click("How to fly")
  expect tab.has_text(css(".help"), "there's a change") and tab.has_text(css(".help"), "in doubt")
}

// She climbs to the Moon road, and the only marker that she sees is in the Middle drift at
// 21:03:30.
fn climbed_until(second: Size) -> Voyage {
  var voyage = set_off(Night(42, winds: :turning))
  fly_until(edit voyage, 210, :hold(655))
  spy_on(edit voyage, :middle)
  fly_until(edit voyage, second, :hold(655))
  voyage
}

test "at 21:15 only the layer that she's in is sure, and the rest are as she last read them" {
  tab = come_back_to(climbed_until(900))
  expect in_doubt(tab) == ["High drift", "Middle drift", "Low drift", "Hilltop breeze"]
  expect tab.texts(css(".gauge .doubt")) == ["?", "?", "?", "?"]
  expect ages(tab) == ["now", "11 min ago", "11 min ago", "12 min ago", "13 min ago"]
  expect arrows(tab) == ["48", "320", "265", "353", "100"]
  expect rays(tab) == ["74,-67", "-65,-76", "-100,8", "-13,-99", "99,17"]
  expect tab.texts(css(".gauge .speed"))[..2] == ["15 km/h", "12 km/h"]
  expect tab.name_of(css(".gauge li:nth-child(3) button"))
    == "Middle drift west 11 km/h 11 min ago in doubt best for Kingsstow Stones 14° off"
  expect not tab.name_of(css(".gauge li:nth-child(1) button")).contains("doubt")
}

test "a layer that she last read midway through its turn keeps that direction, and is in doubt" {
  var voyage = climbed_until(660)
  spy_on(edit voyage, :middle)
  fly_until(edit voyage, 900, :hold(655))
  tab = come_back_to(voyage)
  expect arrows(tab)[2] == "293"
    and ages(tab)[2] == "4 min ago"
    and in_doubt(tab).has("Middle drift")
}

test "a line's question mark is inside its band, and clear of its arrow, in each window" {
  tab = come_back_to(climbed_until(900))
  for (width, tall) in [(390, 800), (844, 390), (1280, 720)] {
    tab.resize(width, tall, pixel_ratio: 0.25)
    (bands, icons) =
      (tab.bounding_boxes(css(".gauge .doubtful")), tab.bounding_boxes(css(".doubtful .arrow svg")))
    expect bands.size == 4
    for i, mark in tab.bounding_boxes(css(".gauge .doubt")) {
      band = bands[i]
      expect mark.width >= 8.0 and mark.height >= 14.0

      // An arrow reaches 6 pixels from its middle, whichever way it's turned.
      expect mark.x > icons[i].x + icons[i].width / 2.0 + 6.0
      expect band.x <= mark.x and mark.x + mark.width <= band.x + band.width
      expect band.y <= mark.y and mark.y + mark.height <= band.y + band.height
    }
  }
}

// A way to look that shows smoke in this layer, well clear of the instruments, and where that is on
// the screen.
fn facing_smoke(voyage: Voyage, layer: Layer) -> (Gaze, Point) {
  marks = voyage.outing.markers(0.0).marks().filter(mark => layer_at(mark.place.height) == layer)
  for degrees in 0..360 by 10 {
    gaze = Gaze { bearing: F64(degrees).to_radians(), tilt: 0.0 }
    camera = camera_of(voyage.outing, gaze: gaze)
    mark = marks.first_where(mark => camera.sees(voyage.outing.night.air.land, mark)) else continue
    point = camera.project(mark.place)
    if mark.marker == :smoke and 400.0 < point.x < 900.0 and point.y < 590.0 {
      return (gaze, point)
    }
  }

  panic("there's no smoke to see")
}

// Whether a ring that has just appeared is round this point, in a layer's color.
fn is_ringed(tab: BrowserTab, point: Point, red: Int, green: Int, blue: Int) -> Bool {
  [-1.0, 1.0].all(side => [-1.0, 0.0, 1.0].any(nudge => {
    color = tab.color_at(css(".scene"), point.x + side * 73.0 + nudge, point.y)
    (color.r - red).abs() + (color.g - green).abs() + (color.b - blue).abs() < 130
  }))
}

test "a marker clears its line's doubt, and is ringed just if the layer has turned" {
  set_time_limit(5m)
  (layer, heading, has_turned, green, blue) =
    each((Layer.middle, "northwest", true, 157, 122), (Layer.low, "north", false, 217, 102))
  voyage = climbed_until(900)
  (gaze, point) = facing_smoke(voyage, layer)
  tab = come_back_to(voyage, gaze: gaze.turned(-0.35, 0.0))
  tab.resize(1280, 720)
  expect in_doubt(tab).has(layer.title)
  drag_round(tab, 0.35)
  wait(1s)
  row = 5 - Int(layer)
  expect not in_doubt(tab).has(layer.title) and ages(tab)[row] == "now"
  expect tab.texts(css(".gauge .heading"))[row] == heading
  expect is_ringed(tab, point, 255, green, blue) == has_turned
  if has_turned {
    expect tab.has_text(css(".gauge"), "Smoke shows that the Middle drift goes northwest.")
  }

  // She read it in the frame after her last turn, and that's kept too.
  left = tab.texts(css(".gauge"))
  tab.reload()
  expect tab.texts(css(".gauge")) == left
}
