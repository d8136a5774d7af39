// Which flight keeping.stet keeps when the page is open more than once.
import random
import test_tabs { BrowserTab, css, wait }
import ./balloon { Height }
import ./testing/tabs {
  cast_off, choose, drag_round, flight_key, height, instruments, is_on, land, offer,
  offer_of_night_42, open, wait_for_log, wait_until,
}
import ./testing/voyages { fly }

with test_tabs

test "two tabs fly on undisturbed, and what's kept is the one that cast off last" {
  set_time_limit(5m)
  second = open("/?night=7")
  first = cast_off(open("/?night=42"))
  first.type("Height to fly at", "80")
  wait(2s)
  expect offer(second) == offer_of_night_42
  second.click("Ride the trial flight")
  wait(4s)
  second.click("Pause")

  // The pilot would go on turning her.
  drag_round(second, 0.1)
  left = instruments(second)

  expect not is_on(first, "Pause")
    and first.value("Height to fly at") == "80"
    and height(first) > 75
  first.click("Land")
  second.hide()
  wait_for_log(first)
  expect first.is_visible("The log of night 42")
  second.show()
  second.reload()
  expect instruments(second) == left
  first.reload()
  expect first.is_visible("Cast off") and first.has_text(css(".last-flight"), "night 7,")
}

test "a second tab on the same flight neither sets it back nor loses its log" {
  set_time_limit(5m)
  first = cast_off(open("/?night=42"))
  wait(1s)
  second = open("/?night=42")
  behind = height(second)
  wait(3s)
  expect not is_on(first, "Pause") and is_on(second, "Pause") and height(second) == behind
  first.click("Pause")
  left = instruments(first)
  drag_round(second, 1.0)
  wait(1s)
  first.reload()
  expect instruments(first) == left

  first.click("Pause")
  land(first)
  second.click("Pause")
  wait(2s)
  expect height(second) > behind
  second.reload()
  expect second.is_visible("The log of night 42")
}

test "if she goes on with a flight in a second tab, that's the one that's kept" {
  set_time_limit(5m)
  first = cast_off(open("/?night=42"))
  second = open("/?night=42")
  wait(6s)
  first.hide()
  second.type("Height to fly at", "60")
  second.click("Pause")
  wait(2s)
  second.click("Pause")
  left = instruments(second)
  wait(3s)
  second.reload()
  expect instruments(second) == left
}

test "a log is kept though the same flight is further on in another window, and still flying" {
  set_time_limit(5m)
  first = cast_off(open("/?night=42"))
  first.click(css(".gauge li button", showing: "Valley air"))
  second = open("/?night=42")

  // These decide which window has saved last when she lands.
  wait(each(3s, 3500ms))
  second.click("Pause")
  land(second)
  log = second.texts(css("article"))
  wait(5s)
  first.close()
  second.reload()
  expect second.texts(css("article")) == log
}

fn fly_to(tab: BrowserTab, clock: Str) {
  wait_until(tab, clock)
  tab.click("Pause")
}

test "looking around in a paused window doesn't replace what she has flown since, but going on does" {
  set_time_limit(10m)
  first = cast_off(open("/?night=42"))
  second = open("/?night=42")
  first.click("Hurry")
  fly_to(first, "21:20")
  second.type("Height to fly at", "545")
  second.click("Hurry")
  second.click("Pause")
  fly_to(second, "21:10")

  drag_round(first, 0.03)
  choose(first, "Brambleley Castle")
  wait(1s)
  second.reload()
  expect second.is_visible("21:10") and height(second) == 545

  first.click("Pause")
  wait(3s)
  first.click("Pause")
  second.reload()
  expect second.is_visible("21:22") and height(second) == 240
}

test "a log is put back if another window saved over it before hearing of it" {
  tab = cast_off(open("/?night=42"))
  wait(1s)
  aloft = tab.stored(:local, flight_key)
  land(tab)
  log = tab.texts(css("article"))
  tab.store(:local, flight_key, aloft)
  tab.reload()
  expect tab.texts(css("article")) == log
}

type Side = left | right
type Move = fly(is_long: Bool) | look | ask(Height) | land | reload

fn shown(tab: BrowserTab) -> List<Text> {
  if tab.count(css("article")) == 1 { tab.texts(css("article")) } else { instruments(tab) }
}

// Each move ends with the window paused or landed.
fn make(tab: BrowserTab, move: Move) {
  match move {
    :fly(is_long) => {
      tab.click("Pause")
      wait(if is_long { 1500ms } else { 500ms })
      tab.click("Pause")
    }
    :look => {
      choose(tab, "Brambleley Castle")
      drag_round(tab, 0.3)
    }
    :ask(wanted) => tab.type("Height to fly at", "{wanted}")
    :land => {
      tab.click("Pause")
      tab.click("Hurry")
      land(tab)
    }
    :reload => tab.reload()
  }

  wait(500ms)
}

// A window is behind once she has flown on in the other, until she flies on in it or reloads it.
fn check_what_is_kept(moves: [(Side, Move)]) {
  first = cast_off(open("/?night=42"))
  wait(500ms)
  first.click("Pause")
  wait(500ms)
  tabs = [first, open("/?night=42")]
  var owed = shown(first), behind: Side? = none, has_landed = false
  for (side, move) in moves {
    tab = tabs[Int(side)]
    if tab.count(css("article")) == 1 and move != :reload { continue }
    before = tab.stored(:local, flight_key)
    make(tab, move)
    if move == :reload {
      expect shown(tab) == owed
      if behind == side { behind = none }
    } else if has_landed or (behind == side and move is :look | :ask(_)) {
      expect tab.stored(:local, flight_key) == before
    } else {
      owed = shown(tab)
      has_landed = move == :land
      if move is :fly(_) {
        behind = if side == :left { :right } else { :left }
      }
    }
  }

  first.reload()
  expect shown(first) == owed
}

// A run takes many seconds, so it's a few long ones, in which both windows land near the end.
test "whatever she does in two windows, she comes back to the one that she last flew, or the first log" {
  set_time_limit(10m)
  var rng = random.new(each(1..=3))
  check_what_is_kept(List.filled_by(30, i => {
    wanted = Height(40 + rng.below(100))
    moves: List<Move> = [:fly(false), :fly(true), :look, :ask(wanted), :reload]
    if i == 22 or i == 24 {
      (Side.all[i / 2 % 2], Move.land)
    } else {
      (Side.all[rng.below(2)], moves[rng.below(5)])
    }
  }))
}

test "a paused window is behind the one that she has flown since, whichever clock is later" {
  set_time_limit(5m)
  (is_left_long, is_right_long) = each((true, false), (false, false), (false, true))
  check_what_is_kept([
    (:left, :fly(is_left_long)), (:right, :ask(60)), (:right, :fly(is_right_long)), (:left, :look),
    (:left, :reload), (:right, :look), (:left, :ask(500)),
  ])
}
