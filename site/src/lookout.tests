import test_tabs { BrowserTab, css, wait }
import ./camera { Gaze, Point }
import ./night { Night }
import ./outing { Outing }
import ./testing/tabs { cast_off, come_back_to, drag_round, height, open, open_small }
import ./testing/voyages { camera_of, set_off, trial_orders }
import ./vector { Place, Vector }

with test_tabs

// At first the moon is 0.3 radians to the right of straight ahead, which is 147 pixels.
fn shows_moon_at(tab: BrowserTab, x: F64) -> Bool {
  color = tab.color_at(css(".scene"), x, 62.0)
  color.r > 200 and color.g > 200
}

test "the view begins with a dark sky, and the moon to the right" {
  tab = open_small(1, sharpness: 1.0)
  expect tab.color_at(css(".scene"), 40.0, 10.0).r < 40
  expect shows_moon_at(tab, 627.0) and not shows_moon_at(tab, 480.0)
}

test "dragging the view to the left turns her toward the moon" {
  tab = open_small(1, sharpness: 1.0)
  tab.point_at(css(".scene"), 800.0, 200.0)
  tab.pointer_down()
  tab.point_at(css(".scene"), 718.0, 200.0)
  tab.pointer_up()
  tab.point_at(css(".scene"), 300.0, 200.0)
  wait(500ms)
  expect shows_moon_at(tab, 480.0) and not shows_moon_at(tab, 627.0)
}

test "half a second of the right arrow takes her past the moon" {
  tab = open_small(1, sharpness: 1.0)
  tab.key_down("right")
  wait(500ms)
  tab.key_up("right")
  wait(1s)
  expect shows_moon_at(tab, 251.0) and not shows_moon_at(tab, 627.0)
}

fn blues_across_view(tab: BrowserTab) -> List<Int> {
  wait(500ms)
  List.filled_by(12, i => tab.color_at(css(".scene"), 30.0 + 80.0 * F64(i), 20.0 + 44.0 * F64(i)).b)
}

test "each way that a drag turns the view, a key turns it too" {
  set_time_limit(5m)

  // A drag of this many pixels undoes half a second of the key.
  (key, across, down) = each(
    ("left", -205.714, 0.0),
    ("right", 205.714, 0.0),
    ("pageup", 0.0, 135.0),
    ("pagedown", 0.0, -135.0),
  )

  // She pauses well above the valley, where the camera is free to go up and down.
  tab = cast_off(open_small(1))
  tab.press("f")
  wait(2s)
  tab.press("p")
  before = blues_across_view(tab)
  tab.key_down(key)
  wait(500ms)
  tab.key_up(key)
  turned = blues_across_view(tab)
  expect any i in 0..12 { (turned[i] - before[i]).abs() > 10 }

  tab.point_at(css(".scene"), 500.0, 250.0)
  tab.pointer_down()
  tab.point_at(css(".scene"), 500.0 + across, 250.0 + down)
  tab.pointer_up()
  after = blues_across_view(tab)
  expect every i in 0..12 { (after[i] - before[i]).abs() <= 2 }
}

test "a suggested sight has a signpost over it, and another sight doesn't" {
  night = Night(1)
  land = night.air.land
  tab = cast_off(open_small(1, sharpness: 1.0))
  tab.press("p")
  wait(500ms)
  her = Place { spot: land.home(), height: F64(height(tab)) }
  camera = Camera.following(land, her, Gaze {}, 960.0, 540.0)

  // The first is the Fair that's third on her list. The second is the far ferry.
  (suggested, other) = (night.suggestions()[2].sight, 3)
  expect night.suggestions().all(stop => stop.sight != other)
  for (sight, has_signpost) in [(suggested, true), (other, false)] {
    spot = night.county.sights[sight].spot
    top = camera.project(Place { spot, height: land.height_at(spot) + 120.0 })
    color = tab.color_at(css(".scene"), top.x - 6.0, top.y - 22.0)
    expect ((color.r, color.g, color.b) == (255, 200, 118)) == has_signpost
  }
}

test "the hill behind the camera isn't painted over the sky, when she looks up from a valley" {
  tab = cast_off(open_small(16))
  tab.type("Height to fly at", "60")
  wait(3s)
  tab.press("p")
  tab.point_at(css(".scene"), 700.0, 380.0)
  tab.pointer_down()
  tab.point_at(css(".scene"), 290.0, 280.0)
  tab.pointer_up()
  wait(500ms)

  // The sky is the same right across, and a field is much greener.
  sky = tab.color_at(css(".scene"), 600.0, 10.0)
  for x in [20.0, 150.0, 270.0] {
    expect (tab.color_at(css(".scene"), x, 10.0).g - sky.g).abs() < 12
  }
}

// Night 42, paused after she has cast off and risen for this many real seconds.
fn paused_on_night_42(seconds: Int) -> (BrowserTab, Outing) {
  tab = cast_off(open("/?night=42"))
  wait(1s * seconds)
  tab.press("p")
  tab.resize(1280, 720)
  wait(500ms)
  var outing = Outing(Night(42))
  outing.launch(0.0)
  for _ in 0..10 * seconds { outing.advance(:hold(240)) }

  (tab, outing)
}

// The middle of the disc of the signpost with this number.
fn signpost(night: Night, camera: Camera, number: Int) -> Point {
  spot = night.county.sights[night.suggestions()[number - 1].sight].spot
  top = camera.project(Place { spot, height: night.air.land.height_at(spot) + 120.0 })
  Point { ..top, y: top.y - 22.0 }
}

fn is_lamp_colored(tab: BrowserTab, x: F64, y: F64) -> Bool {
  color = tab.color_at(css(".scene"), x, y)
  (color.r, color.g, color.b) == (255, 200, 118)
}

test "her envelope hides the signposts that are behind it, and no others" {
  (tab, outing) = paused_on_night_42(4)
  for (number, shows) in [(3, false), (4, false), (5, true), (6, true)] {
    disc = signpost(outing.night, camera_of(outing), number)
    expect is_lamp_colored(tab, disc.x + 6.0, disc.y) == shows
  }
}

test "a signpost that's between her and the camera is painted over her envelope" {
  // The trial flight is low in the valley, and about to reach its last ferry. She looks back.
  night = Night(42)
  (orders, stop) = (trial_orders(night), night.suggestions()[5])
  var voyage = set_off(night)
  for order in orders[..stop.second - 2] { voyage.advance(order) }

  her = voyage.outing.her_place(0.0)
  gaze = Gaze { bearing: (her.spot - night.county.sights[stop.sight].spot).bearing() }
  camera = camera_of(voyage.outing, gaze: gaze)
  disc = signpost(night, camera, 6)
  expect 0.4 < (camera.project(her).y - disc.y) / camera.her_size(her) < 0.9

  tab = come_back_to(voyage, gaze: gaze, sharpness: 1.0)
  wait(1s)
  expect is_lamp_colored(tab, disc.x + 6.0, disc.y)
}

// How many pixels of a patch have the white of a caption's second line, of every third across.
fn lettering_in(tab: BrowserTab, left: F64, top: F64, width: Int, height: Int) -> Int {
  var count = 0
  for y in 0..height by 3 {
    for x in 0..width by 3 {
      color = tab.color_at(css(".scene"), left + F64(x), top + F64(y))
      if color.r > 190 and color.b > 200 { count += 1 }
    }
  }

  count
}

test "the caption of the Low drift is clear of signpost 2, and still beneath its ring" {
  set_time_limit(120s)
  (tab, outing) = paused_on_night_42(4)
  disc = signpost(outing.night, camera_of(outing), 2)
  for step in 0..12 {
    edge = Vector.along(F64(step) * 0.52) * 7.0
    expect is_lamp_colored(tab, disc.x + edge.x, disc.y + edge.y)
  }

  expect lettering_in(tab, disc.x - 9.0, disc.y + 9.0, 18, 13) == 0
  expect lettering_in(tab, disc.x - 30.0, disc.y + 38.0, 81, 18) > 10
}

test "a caption moves out from under the list of sights, while its ring is beside the list" {
  set_time_limit(120s)
  (tab, outing) = paused_on_night_42(4)
  drag_round(tab, 0.285)
  wait(500ms)
  list = tab.bounding_box(css(".itinerary"))
  edge = list.x + list.width
  balloon = camera_of(outing, gaze: Gaze { bearing: 0.285 }).project(outing.fliers(0.0)[0].place)
  expect edge < balloon.x < edge + 20.0
  expect lettering_in(tab, edge - 30.0, 205.0, 30, 60) == 0
  expect lettering_in(tab, edge, 205.0, 90, 75) > 10
}
