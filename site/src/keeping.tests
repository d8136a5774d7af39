// Coming back to a flight in one tab. two_tabs.tests has the rest.
import test_tabs { BrowserTab, css, wait }
import ./balloon { Height }
import ./night { Night }
import ./pose { Pose }
import ./testing/tabs {
  cast_off, drag_round, flight_key, height, instruments, is_on, land, layers, offer,
  offer_of_night_42, open, open_small, wait_for_log,
}
import ./testing/voyages { kept_of, set_off }

with test_tabs

// The view, at enough pixels to show a balloon or a puff of smoke that's out of place.
fn picture(tab: BrowserTab) -> List<Int> {
  wait(500ms)
  List.filled_by(300, i => {
    color = tab.color_at(css(".scene"), 300.0 + 12.0 * F64(i % 60), 60.0 + 30.0 * F64(i / 60))
    color.r + color.g + color.b
  })
}

test "a ride that's paused at 21:20 comes back as it was, and ends in a log that's kept too" {
  set_time_limit(10m)
  tab = open("/?night=42")
  tab.click("Ride the trial flight")
  tab.click("Hurry")
  wait(30s)
  tab.click("Pause")
  left = instruments(tab)
  tab.reload()
  wait(3s)
  expect instruments(tab) == left and is_on(tab, "Pause") and tab.is_visible("21:20")
  expect tab.texts(css(".itinerary li.seen .name")) == ["Kingsstow Stones", "Penley Greenhouses"]

  tab.click("Pause")
  expect tab.has_text(css(".advice"), "repeating the trial flight")
  wait_for_log(tab)
  expect tab.texts(css("dd")) == ["1 h 19 min", "15.1 km", "656 m", "6 of 6"]
  expect tab.texts(css(".entries .title")).last() == "Home again"
  expect tab.texts(css(".dateline")).last() == "22:19"
  expect tab.texts(css(".track > svg > text")) == ["1 km", "N"]

  log = tab.texts(css("article"))
  tab.reload()
  expect tab.texts(css("article")) == log

  tab.click("Another night")
  expect offer(tab) == offer_of_night_42
  tab.click("Back to your last flight")
  expect tab.texts(css("article")) == log and tab.address() == "/?night=42&winds=steady"

  tab.click("Fly this night again")
  expect offer(tab) == offer_of_night_42
  tab.click("Cast off")
  wait(1s)
  tab.click("Pause")
  afresh = instruments(tab)
  tab.reload()
  expect instruments(tab) == afresh and tab.is_visible("21:00")
}

test "a wind that another balloon showed her is kept, and so are the balloons" {
  set_time_limit(5m)
  tab = open("/?night=42")
  wait(30s)
  tab.click("Cast off")
  wait(2s)
  tab.click("Pause")
  known = layers(tab)
  for _ in 0..25 {
    if layers(tab) != known { break }
    drag_round(tab, -0.25)
    wait(500ms)
  }

  shown = layers(tab).first_where(layer => not known.has(layer)) else panic("nothing was charted")
  facing_it = picture(tab)
  drag_round(tab, 2.0)
  wait(500ms)
  left = instruments(tab)
  tab.reload()
  wait(1s)
  expect instruments(tab) == left
  drag_round(tab, -2.0)
  expect picture(tab) == facing_it

  tab.click("Pause")
  land(tab)
  expect tab.texts(css(".winds tr", showing: shown))[0].ends_with("Shown by another balloon")
}

test "if she hadn't paused, she comes back paused, no more than two real seconds earlier" {
  set_time_limit(5m)
  tab = cast_off(open("/?night=42"))
  var heights: List<Int> = [height(tab)]
  for _ in 0..each(0, 3, 7, 10) {
    wait(500ms)
    heights.push(height(tab))
  }

  known = layers(tab)
  tab.reload()
  expect is_on(tab, "Pause") and heights[max(0, heights.size - 5)..].has(height(tab))
  expect layers(tab) == known
}

test "a wind that was charted a moment before a reload isn't lost" {
  tab = cast_off(open("/?night=42"))
  wait(6s)
  tab.set_frame_rate(8)
  known = layers(tab)
  drag_round(tab, 2.4)
  wait(125ms)
  expect layers(tab).size > known.size
  grown = layers(tab)
  tab.reload()
  expect layers(tab) == grown
}

test "an order or a turn that she gives while paused is kept" {
  tab = cast_off(open("/?night=42"))
  wait(2s)
  tab.click("Pause")
  match each(0..3) {
    0 => tab.type("Height to fly at", "520")
    1 => tab.click("Land")
    else => drag_round(tab, 0.3)
  }

  left = instruments(tab)
  tab.reload()
  expect instruments(tab) == left
}

test "a ride goes on after a reload just as it would have, turning and charting the same" {
  set_time_limit(5m)
  screens = [false, true].map(is_reloaded => {
    tab = open("/?night=7")
    tab.store(:local, flight_key, none)
    tab.visit("/?night=42")
    tab.click("Ride the trial flight")
    wait(2s)
    if is_reloaded {
      tab.click("Pause")
      tab.reload()
      wait(5s)
      tab.click("Pause")
    }

    wait(8s)
    screen = instruments(tab)
    tab.close()
    screen
  })

  expect screens[0] == screens[1]
}

test "coming back doesn't chart a balloon that the list of sights had hidden, until she moves" {
  tab = cast_off(open_small(1))
  wait(1s)
  tab.click("Pause")
  expect layers(tab) == ["Low drift", "Hilltop breeze", "Valley air"]
  tab.visit("/?night=2")
  tab.resize(1280, 720, pixel_ratio: 0.25)
  tab.visit("/?night=1")
  wait(2s)
  expect layers(tab) == ["Low drift", "Hilltop breeze", "Valley air"]
  if each(false, true) { tab.click("Pause") } else { drag_round(tab, -0.1) }
  wait(500ms)
  expect layers(tab).has("Middle drift")
}

test "with storage full, she's told once, and flies on to her log" {
  tab = open("/?night=42")
  tab.set_storage_full(true)
  tab.click("Cast off")
  wait(3s)
  expect tab.count(css(".toast")) == 1 and tab.has_text(css(".toast"), "can't be kept")
  wait(9s)
  expect tab.count(css(".toast")) == 0
  land(tab)
  expect tab.count(css(".toast")) == 0 and tab.is_visible("The log of night 42")
}

test "a flight is kept from when there's room for it again" {
  tab = open("/?night=42")
  tab.store(:local, flight_key, "nonsense")
  tab.set_storage_full(true)
  tab.click("Cast off")
  wait(1s)
  tab.set_storage_full(false)
  wait(1s)
  tab.click("Pause")
  left = instruments(tab)
  tab.reload()
  expect instruments(tab) == left
}

test "another night offers her flight, and the next day returns to it unless it has landed" {
  set_time_limit(5m)
  has_landed = each(false, true)
  tab = cast_off(open("/?night=42"))
  wait(2s)
  if has_landed { land(tab) } else { tab.click("Pause") }
  left = tab.texts(css("main"))
  tab.visit("/?night=7")
  expect tab.is_visible("Night 7") and offer(tab) == offer_of_night_42
  tab.close()

  wait(24h)
  later = open("/")
  if has_landed {
    expect later.is_visible("Cast off") and not later.is_visible("Night 42")
    expect offer(later)[1] == "It's on night 42 in steady winds, and casting off replaces it."
    expect later.address() == "/"
    later.click("Back to your last flight")
  }

  expect later.texts(css("main")) == left and later.address() == "/?night=42&winds=steady"
}

test "an address that names no night returns to the log of tonight's flight" {
  tab = open("/")
  expect tab.count(css(".last-flight")) == 0
  tab.click("Cast off")
  land(tab)
  tab.reload()
  expect tab.count(css(".entries")) == 1 and tab.address() == "/"
}

test "if what's kept is damaged, the welcome screen says so, and casting off replaces it" {
  set_time_limit(5m)
  tab = cast_off(open("/?night=42"))
  wait(1s)
  :flight(flight) = kept.read(tab.stored(:local, flight_key)) else panic("nothing is kept")
  elsewhere = Kept { ..flight, night: 7 }
  tab.store(:local, flight_key, each("nonsense", "", "\{}", flight.text()[..900], elsewhere.text()))
  tab.visit("/")
  expect tab.texts(css(".last-flight")) == ["Your last flight couldn't be read."]
  tab.click("Cast off")
  tab.reload()
  expect is_on(tab, "Pause")
}

test "the longest flight, with a new order every second, comes back and is kept to its end" {
  set_time_limit(5m)
  var voyage = set_off(Night(42))
  for second in 0..10_790 {
    voyage.advance(:hold(Height(40 + second / 3 % 600 + second % 2 * 9)))
  }

  pose = Pose { ..Pose(10_790.0), helm: :own(:land), is_hurrying: true }
  flight = kept_of(voyage, pose)
  tab = open("/?night=7")
  tab.store(:local, flight_key, flight.text())
  tab.click("Back to your last flight")
  expect tab.is_visible("23:59") and flight.diary.steps.size == 10_790
  tab.click("Pause")
  wait_for_log(tab)
  log = tab.texts(css("article"))
  tab.reload()
  expect tab.texts(css("article")) == log
}

// A ride on night 42's trial flight, as the page kept it at 21:20 before the winds could turn.
const kept_before_turning: [u8] = embed "kept_before_turning.txt"

test "a flight that was kept before the winds could turn comes back steady, and ends as it would have" {
  set_time_limit(10m)
  tab = open("/?night=42&winds=turning")
  tab.store(:local, flight_key, kept_before_turning.utf8())
  tab.reload()
  expect offer(tab)[1] == "It's on night 42 in steady winds, and casting off replaces it."
  tab.visit("/?night=42")
  expect is_on(tab, "Pause") and tab.is_visible("21:20") and layers(tab).size == 6
  tab.visit("/")
  expect tab.address() == "/?night=42&winds=steady"
  tab.click("Pause")
  wait_for_log(tab)
  expect tab.texts(css("dd")) == ["1 h 19 min", "15.1 km", "656 m", "6 of 6"]
}

test "tonight's steady flight comes back from an address that names nothing, which then says so" {
  tab = open("/")
  tab.click("Steady winds")
  address = tab.address()
  tab.click("Cast off")
  tab.visit("/")
  expect is_on(tab, "Pause") and tab.address() == address
}

test "a flight that's paused during a change comes back as it was, but not in the other winds" {
  set_time_limit(10m)
  tab = open("/?night=42&winds=turning")
  wait(3s)
  tab.click("Cast off")
  tab.click("Hurry")
  wait(16_500ms)
  tab.click("Pause")
  wait(6s)
  drag_round(tab, 2.5)
  (view, left) = (picture(tab), instruments(tab))
  tab.reload()
  expect tab.is_visible("21:11") and instruments(tab) == left and picture(tab) == view

  tab.visit("/?night=42")
  expect tab.attribute("Steady winds", "aria-pressed") == "true"
  expect offer(tab)[1] == "It's on night 42 in turning winds, and casting off replaces it."
  tab.click("Back to your last flight")
  expect tab.address() == "/?night=42&winds=turning" and instruments(tab) == left
}
