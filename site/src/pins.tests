import ./atlas { Frame }
import ./county { County }
import ./dice { NightNumber }
import ./land { Land }

test "from anywhere, H, N and the pins of up to twelve unseen sights are apart, and on the dial" (
  night: NightNumber,
  east: i8,
  north: i8,
  turn: u8,
  seen_count: u8,
) {
  land = Land(night)
  middle = Vector { x: 60.0 * F64(east), y: 60.0 * F64(north) + 2600.0 }
  frame = Frame { middle, bearing: F64(turn), scale: 100.0 / 2600.0, width: 200.0, height: 200.0 }
  spots = [land.home()] + County(night, land).sights[..12].map(sight => sight.spot)
  all = List.filled_by(13, i => Label {
    text: "{i}",
    at: frame.offset_of(spots[i]),
    is_done: false,
  })

  needed_count = 13 - Int(seen_count) % 13
  n = frame.offset_of(middle + Vector { y: 2400.0 })
  labels = on_dial(n, all[..needed_count], all[needed_count..])

  for wanted in all[..needed_count] {
    label = labels.first_where(label => label.text == wanted.text) else panic("a pin is missing")
    expect label.at.length().is_near(min(wanted.at.length(), 90.0), 1e-6)
    if wanted.at.length() < 70.0 { expect label.at.distance_to(wanted.at) < 1e-6 }
  }

  for i, label in labels {
    expect label.at.distance_to(n) >= 15.0
    for other in labels[..i] { expect label.at.distance_to(other.at) >= 15.0 }
  }
}

test "a seen sight has its pin while it's well inside the dial" {
  near = Label { text: "1", at: Vector { x: 40.0 }, is_done: true }
  far = Label { text: "2", at: Vector { x: 95.0 }, is_done: true }
  expect on_dial(Vector { y: -92.0 }, [], [near, far]) == [near]
}

test "on the log's map no pin covers another, and one that has room stays put" (
  spots: [(i8, i8); 8],
) {
  offsets = spots.map(((x, y)) => Vector { x: F64(x / 3), y: F64(y / 3) })
  placed = spread(offsets)
  for i, at in placed {
    for other in placed[..i] { expect at.distance_to(other) >= 15.0 }
    if placed[..i].all(other => other.distance_to(offsets[i]) > 17.0) { expect at == offsets[i] }
  }
}

expect spread([Vector {}, Vector { x: 6.0 }])[1].distance_to(Vector { x: 16.5 }) < 0.6
