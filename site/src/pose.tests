test "she turns the shorter way to face something, and stops with it a little to her right" {
  var pose = Pose(0.0)
  pose.face(Vector { x: -1.0 }, 3.5)
  pose.keep_turning(0.1)
  expect 5.0 < pose.gaze.bearing < tau
  for _ in 0..30 { pose.keep_turning(0.1) }

  expect pose.turning is none and pose.gaze.bearing.is_near(1.5 * pi - 0.22, 0.002)
}

test "a turn of her own stops one that was going on by itself" {
  var pose = Pose(0.0)
  pose.face(Vector { x: -1.0 }, 3.5)
  pose.turn(0.5, 0.0)
  pose.keep_turning(1.0)
  expect pose.gaze.bearing == 0.5
}
