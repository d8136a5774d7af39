import ./vector { Place, Vector }

fn box_of(shape: (u8, u8, u8, u8)) -> Cover {
  box_around(F64(shape.0), F64(shape.1), F64(shape.2 / 4), F64(shape.3 / 4))
}

test "a caption keeps its size, and moves no further than it has to" (
  shape: (u8, u8, u8, u8),
  shapes: List<(u8, u8, u8, u8)>,
  shift: (i8, i8),
) {
  (wanted, obstacles) = (box_of(shape), shapes.map(box_of))
  box = nearest_room(wanted, obstacles) else panic("there's always room further out")
  moved = Vector { x: box.left - wanted.left, y: box.top - wanted.top }
  expect (box.right - wanted.right, box.bottom - wanted.bottom) == (moved.x, moved.y)

  // No place with a margin all round it is nearer.
  (x, y) = (F64(shift.0), F64(shift.1))
  rival = Cover {
    left: wanted.left + x - 2.0,
    top: wanted.top + y - 2.0,
    right: wanted.right + x + 2.0,
    bottom: wanted.bottom + y + 2.0,
  }

  if is_clear(rival, obstacles) { expect moved.length() <= Vector { x, y }.length() }
}

test "a caption keeps off the instruments and inside the window while its marker does" {
  camera = Camera {
    eye: Place { spot: Vector {}, height: 0.0 },
    forward: Vector { y: 1.0 },
    width: 400.0,
    height: 800.0,
    focal: 500.0,
    horizon: 300.0,
    covers: [Cover { left: 300.0, top: 100.0, right: 390.0, bottom: 400.0 }],
  }

  for (x, left) in [(150.0, 110.0), (290.0, 218.0), (10.0, 2.0), (310.0, 270.0), (-5.0, -45.0)] {
    bounds = bounds_for(camera, Point { x, y: 200.0, scale: 1.0, depth: 500.0 })
    expect nearest_room(box_around(x, 260.0, 40.0, 17.0), bounds)?.left == left
  }
}
