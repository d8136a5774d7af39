import ./camera { Gaze, Turning }
import ./testing/voyages { Deed, do, kept_of, set_off }

fn flown(waited: F64, deeds: [Deed], winds: Winds = :steady) -> Voyage {
  var voyage = set_off(Night(42, winds: winds), waited: waited)
  do(edit voyage, deeds)
  voyage
}

fn kept_mid_turn(voyage: Voyage, time: F64 = 100.0 / 3.0) -> Kept {
  turning = Turning { bearing: -0.1, briskness: 0.25 }
  kept_of(voyage, Pose { time, helm: :trial, gaze: Gaze {}, turning, is_hurrying: true })
}

test "a flight that's written down and read back is the same, and goes on the same" (
  winds: Winds,
  waited: u8,
  before: [Deed; 6],
  after: [Deed; 2],
) {
  set_time_limit(120s)
  var left = flown(F64(waited) / 7.0, before, winds: winds)
  :flight(kept) = read(kept_mid_turn(left).text()) else panic("it wasn't read")
  expect kept == kept_mid_turn(left)
  var back = kept.voyage(left.outing.night) else panic("it wasn't retraced")
  expect back == left
  do(edit left, after)
  do(edit back, after)
  expect back == left
}

test "any character that's changed or cut off is noticed" {
  text = kept_mid_turn(flown(0.0, [:glance(0, 0), :fly(:hold(240), 9)])).text()
  for at in 0..text.size {
    expect read(text[..at]) == :damaged
    expect read("{text[..at]}{if text[at] == '1' { 2 } else { 1 }}{text[at + 1..]}") == :damaged
  }

  expect read("{checksum("[]")} []") == :damaged and read(none) == :nothing
}

test "a diary that doesn't lead to the flight that she left is refused" {
  kept = kept_mid_turn(flown(0.0, [:glance(0, 0), :fly(:hold(240), 9)]))
  expect kept.voyage(Night(42)) is not none
  for steps in [kept.diary.steps[..1], kept.diary.steps[1..]] {
    expect Kept { ..kept, diary: Diary { ..kept.diary, steps } }.voyage(Night(42)) is none
  }
}

test "the page opens on a flight of its own night, or on one aloft if no night is named" {
  (aloft, landed) = (kept_mid_turn(flown(0.0, [])), kept_mid_turn(flown(0.0, [:fly(:land, 9)])))
  for kept in [aloft, landed] {
    expect kept.is_opened(42, :steady, 7) and kept.is_opened(none, :turning, 42)
    expect not kept.is_opened(7, :steady, 42) and not kept.is_opened(42, :turning, 42)
  }

  expect aloft.is_opened(none, :turning, 7) and not landed.is_opened(none, :turning, 7)
}

test "a tab saves its own flight as it goes on, and only a new flight replaces a damaged one" {
  voyage = flown(0.0, [])
  (earlier_time, later_time) = each((1.0, 2.0), (2.0, 2.0), (2.0, 1.0))
  earlier = Kept { ..kept_mid_turn(voyage, time: earlier_time), stint: 7 }
  later = Kept { ..kept_mid_turn(voyage, time: later_time), stint: 8 }
  is_new = each(false, true)
  expect later.may_replace(:flight(earlier), is_new) and later.may_replace(:flight(later), is_new)
  expect later.may_replace(:flight(Kept { ..later, serial: later.serial - 1, stint: 9 }), is_new)
  expect later.may_replace(:nothing, is_new)
  expect not earlier.may_replace(:flight(later), is_new)
  expect later.may_replace(:damaged, is_new) == is_new
}

// A flight on night 42, as the page kept it at 21:15 before any field had been renamed.
const kept_in_turning_winds: [u8] = embed "kept_in_turning_winds.txt"

test "a flight that was kept under the older names is read whole, and written just as it was" {
  text = kept_in_turning_winds.utf8() else panic("it's text")
  :flight(kept) = read(text) else panic("it wasn't read")
  voyage = kept.voyage(Night(42, winds: :turning)) else panic("it wasn't retraced")

  // That page showed each line aloft as read "now", but for the High drift's "11 min ago".
  expect voyage.chart().filter_map(line => (900 - try line.second) / 60) == [0, 0, 0, 11, 0]
  expect kept.text() == text
}
