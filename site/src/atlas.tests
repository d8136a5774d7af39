import math { pi }

test "the way that the frame faces is at its top" {
  frame = Frame {
    middle: Vector { x: 100.0 },
    bearing: 0.0,
    scale: 0.1,
    width: 200.0,
    height: 200.0,
  }

  expect frame.offset_of(Vector { x: 300.0, y: 500.0 }) == Vector { x: 20.0, y: -50.0 }

  facing_east = Frame { ..frame, bearing: pi / 2.0 }
  expect facing_east.offset_of(Vector { x: 300.0, y: 500.0 })
      .distance_to(Vector { x: -50.0, y: -20.0 })
    < 1e-9
  expect facing_east.transform().starts_with("rotate(-90.0) scale(0.1 -0.1) translate(-100 ")
}

test "a frame that's fitted round some spots has them all inside it" (corners: List<(i16, i16)>) {
  spots = corners.map(((x, y)) => Vector { x: F64(x), y: F64(y) })
  frame = Frame.around(spots, 400.0, 300.0)
  for spot in spots {
    offset = frame.offset_of(spot)
    expect offset.x.abs() < 190.0 and offset.y.abs() < 140.0
  }
}

test "a track is split where it changes layer, with no gap between the legs" {
  heights = [30.0, 100.0, 140.0, 200.0, 120.0, 110.0]
  track = List.filled_by(6, i => Place { spot: Vector { x: F64(i) }, height: heights[i] })
  expect legs(track).map(leg => (leg.layer, points(leg.spots)))
    == [(:valley, "0,0 2,0"), (:hilltop, "2,0 4,0"), (:valley, "4,0 5,0")]
  expect legs(track[..1]).is_empty()
}
