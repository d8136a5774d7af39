import test_tabs { BrowserTab, becomes_true, css, wait }
import ./visits { drag_round, height, land, open_at_720p, wait_for_log }

with test_tabs

fn cast_off() -> BrowserTab {
  tab = open_at_720p("/?night=42")
  tab.click("Cast off")
  tab
}

fn is_paused(tab: BrowserTab) -> Bool { tab.attribute("Pause", "aria-pressed") == "true" }
fn layers(tab: BrowserTab) -> List<Text> { tab.texts(css(".gauge li b")) }

// What the instruments show, including her order, her track and the way that she's facing.
fn instruments(tab: BrowserTab) -> List<Text> {
  tab.texts(css(".itinerary, .gauge")) + [
    tab.value("Height to fly at"),
    tab.attribute("Hurry", "aria-pressed") else "",
    tab.attribute(css(".dial .country"), "transform") else "",
    tab.attribute(css(".dial .leg:last-child"), "points") else "",
  ]
}

// The view, at enough pixels to show a balloon or a puff of smoke that's out of place.
fn picture(tab: BrowserTab) -> List<Int> {
  wait(500ms)
  List.filled_by(300, i => {
    color = tab.color_at(css(".scene"), 300.0 + 12.0 * F64(i % 60), 60.0 + 30.0 * F64(i / 60))
    color.r + color.g + color.b
  })
}

test "a ride that's paused at 21:20 comes back as it was, and the pilot finishes it" {
  set_time_limit(10m)
  tab = open_at_720p("/?night=42")
  tab.click("Ride the trial flight")
  tab.click("Hurry")
  wait(30s)
  tab.click("Pause")
  left = instruments(tab)
  tab.reload()
  wait(3s)
  expect instruments(tab) == left and is_paused(tab) and tab.is_visible("21:20")
  expect tab.texts(css(".itinerary li.seen .name")) == ["Kingsstow Stones", "Penley Greenhouses"]

  tab.click("Pause")
  expect tab.has_text(css(".advice"), "repeating the trial flight")
  wait_for_log(tab)
  expect tab.texts(css("dd")) == ["1 h 19 min", "15.1 km", "656 m", "6 of 6"]
  expect tab.texts(css(".entries .title")).last() == "Home again"
  expect tab.texts(css(".dateline")).last() == "22:19"

  log = tab.texts(css("article"))
  tab.reload()
  expect tab.texts(css("article")) == log
}

test "a wind that another balloon showed her is kept, and so are the balloons" {
  set_time_limit(5m)
  tab = open_at_720p("/?night=42")
  wait(30s)
  tab.click("Cast off")
  wait(2s)
  tab.click("Pause")
  known = layers(tab)
  for _ in 0..25 {
    if layers(tab) != known { break }
    drag_round(tab, -0.25)
    wait(500ms)
  }

  shown = layers(tab).first_where(layer => not known.has(layer)) else panic("nothing was charted")
  facing_it = picture(tab)
  drag_round(tab, 2.0)
  wait(500ms)
  left = instruments(tab)
  tab.reload()
  wait(1s)
  expect instruments(tab) == left
  drag_round(tab, -2.0)
  expect picture(tab) == facing_it

  tab.click("Pause")
  land(tab)
  expect tab.texts(css(".winds tr", showing: shown))[0].ends_with("Shown by another balloon")
}

test "if she hadn't paused, she comes back paused, no more than two real seconds earlier" {
  set_time_limit(5m)
  tab = cast_off()
  var heights: List<Int> = [height(tab)]
  for _ in 0..each(0, 3, 7, 10) {
    wait(500ms)
    heights.push(height(tab))
  }

  known = layers(tab)
  tab.reload()
  expect is_paused(tab) and heights[max(0, heights.size - 5)..].has(height(tab))
  expect layers(tab) == known
}

test "a wind that was charted a moment before a reload isn't lost" {
  tab = cast_off()
  wait(6s)
  tab.set_frame_rate(8)
  known = layers(tab)
  drag_round(tab, 2.4)
  wait(125ms)
  expect layers(tab).size > known.size
  grown = layers(tab)
  tab.reload()
  expect layers(tab) == grown
}

test "an order or a turn that she gives while paused is kept" {
  tab = cast_off()
  wait(2s)
  tab.click("Pause")
  match each(0..3) {
    0 => tab.type("Height to fly at", "520")
    1 => tab.click("Land")
    else => drag_round(tab, 0.3)
  }

  left = instruments(tab)
  tab.reload()
  expect instruments(tab) == left
}

test "a ride goes on after a reload just as it would have, turning and charting the same" {
  set_time_limit(5m)
  screens = [false, true].map(is_reloaded => {
    tab = open_at_720p("/?night=7")
    tab.store(:local, storage_key, none)
    tab.visit("/?night=42")
    tab.click("Ride the trial flight")
    wait(2s)
    if is_reloaded {
      tab.click("Pause")
      tab.reload()
      wait(5s)
      tab.click("Pause")
    }

    wait(8s)
    screen = instruments(tab)
    tab.close()
    screen
  })

  expect screens[0] == screens[1]
}

test "coming back doesn't chart a balloon that the list of sights had hidden, until she moves" {
  tab = visits.cast_off(1)
  wait(1s)
  tab.click("Pause")
  expect layers(tab) == ["Low drift", "Hilltop breeze", "Valley air"]
  tab.visit("/?night=2")
  tab.resize(1280, 720, pixel_ratio: 0.25)
  tab.visit("/?night=1")
  wait(2s)
  expect layers(tab) == ["Low drift", "Hilltop breeze", "Valley air"]
  if each(false, true) { tab.click("Pause") } else { drag_round(tab, -0.1) }
  wait(500ms)
  expect layers(tab).has("Middle drift")
}

test "with storage full, she's told once, and flies on to her log" {
  tab = open_at_720p("/?night=42")
  tab.set_storage_full(true)
  tab.click("Cast off")
  wait(3s)
  expect tab.count(css(".toast")) == 1 and tab.has_text(css(".toast"), "can't be kept")
  wait(9s)
  expect tab.count(css(".toast")) == 0
  land(tab)
  expect tab.count(css(".toast")) == 0 and tab.is_visible("The log of night 42")
}

test "a flight is kept from when there's room for it again" {
  tab = open_at_720p("/?night=42")
  tab.store(:local, storage_key, "nonsense")
  tab.set_storage_full(true)
  tab.click("Cast off")
  wait(1s)
  tab.set_storage_full(false)
  wait(1s)
  tab.click("Pause")
  left = instruments(tab)
  tab.reload()
  expect instruments(tab) == left
}
