// Paints the sights that aren't built of houses or tents.
import browser
import math { pi, tau }
import ../camera { Point }
import ../vector { Place, Vector }
import ./amusements { paint_person }
import ./color { rgb }
import ./lights { brightness, flatness, paint_lamp }
import ./painter { Painter }
import ./scatter { scatter }

// Turns meters to the right of a point, and meters above it, into points on the screen.
fn upright(foot: Point, corners: [(F64, F64)]) -> List<Point> {
  corners.map(((across, up)) => Point {
    ..foot,
    x: foot.x + across * foot.scale,
    y: foot.y - up * foot.scale,
  })
}

fn box(foot: Point, left: F64, right: F64, bottom: F64, top: F64) -> List<Point> {
  upright(foot, [(left, bottom), (right, bottom), (right, top), (left, top)])
}

// The ferry goes to and fro across the lake. It's the same at both ends, so it never has to turn.
pub fn paint_ferry(painter: Painter, middle: Place, seed: Int) {
  crossing = Vector { x: 62.0 * (painter.time * 0.016 + F64(seed)).sin() }
  place = Place { ..middle, spot: middle.spot + crossing }
  (foot, strength) = (painter.camera.project(place), brightness(painter, place))
  for i in 0..7 {
    across = 7.0 * F64(i - 3) + (painter.time * 0.3 + F64(i)).sin()
    point = upright(foot, [(across, -13.0)])[0]
    painter.glow(point.x, point.y, 5.0 * foot.scale, :lamp, 0.6 * strength, squash: 4.5)
  }

  hull = upright(foot, [(-32.0, 0.0), (32.0, 0.0), (40.0, 8.0), (-40.0, 8.0)])
  painter.polygon(hull, painter.hazed(rgb(26.0, 24.0, 42.0), place.spot))
  painter.line(hull[2..], painter.hazed(rgb(226.0, 84.0, 70.0), place.spot), 1.6 * foot.scale)
  paint = painter.hazed(rgb(214.0, 200.0, 184.0), place.spot)
  painter.polygon(box(foot, -25.0, 25.0, 8.5, 18.0), paint)
  painter.polygon(box(foot, -9.0, 9.0, 18.0, 26.0), paint)
  painter.line(upright(foot, [(0.0, 26.0), (0.0, 40.0)]), paint, 0.9 * foot.scale)
  window = rgb(255.0, 176.0, 64.0).faded(strength)
  for i in -3..=3 {
    painter.polygon(box(foot, 7.0 * F64(i) - 2.2, 7.0 * F64(i) + 2.2, 11.0, 15.5), window)
  }

  painter.polygon(box(foot, -6.5, 6.5, 20.5, 24.0), window)
  for i in -6..=6 {
    spot = place.spot + painter.camera.right() * (6.4 * F64(i))
    up = 40.0 - 31.0 * (F64(i.abs()) / 6.0).pow(0.75)
    paint_lamp(
      painter,
      Place { spot, height: place.height + up },
      if i == 0 { :white } else { :lamp },
      5.0,
    )
  }
}

// A standing stone, which is reddened by the fire.
pub fn paint_stone(painter: Painter, base: Place, seed: Int) {
  foot = painter.camera.project(base)
  (tall, lean) = (17.0 + 9.0 * scatter(seed, 0, 1), 4.0 * scatter(seed, 0, 2) - 2.0)
  outline = upright(foot, [
    (5.5, 0.0),
    (-5.5, 0.0),
    (lean - 4.5, tall - 3.0),
    (lean, tall),
    (lean + 4.0, tall - 1.5),
  ])
  painter.polygon(outline, painter.hazed(rgb(150.0, 102.0, 84.0), base.spot))
  shadow = upright(foot, [(5.5, 0.0), (1.5, 0.0), (lean, tall), (lean + 4.0, tall - 1.5)])
  painter.polygon(shadow, painter.hazed(rgb(70.0, 60.0, 78.0), base.spot))
}

pub fn paint_fire(painter: Painter, base: Place) {
  (foot, strength) = (painter.camera.project(base), brightness(painter, base))
  flicker = 0.85 + 0.15 * (painter.time * 1.3).sin() * (painter.time * 0.7).sin()
  painter.glow(
    foot.x,
    foot.y - 10.0 * foot.scale,
    85.0 * foot.scale + 6.0,
    :fire,
    strength * flicker,
  )
  for i, color in [rgb(255.0, 120.0, 40.0), rgb(255.0, 190.0, 70.0), rgb(255.0, 246.0, 200.0)] {
    size = 1.0 - 0.28 * F64(i)
    for tongue in -1..=1 {
      leap = (if tongue == 0 { 27.0 } else { 17.0 })
        + 4.0 * (painter.time * 0.9 + F64(2 * tongue + i)).sin()
      root = 4.0 * F64(tongue) * size
      flame = [
        (root - 5.0 * size, 0.0),
        (root + 5.0 * size, 0.0),
        (root + 5.5 * size, 6.0),
        (1.3 * root, leap * size),
        (root - 5.5 * size, 6.0),
      ]
      painter.polygon(upright(foot, flame), color.faded(strength))
    }
  }
}

// The dome's shutter is open, and a green beam points out the star that they're watching.
pub fn paint_dome(painter: Painter, base: Place) {
  (pen, foot) = (painter.pen, painter.camera.project(base))
  strength = brightness(painter, base)
  beam = upright(foot, [(6.0, 20.0), (110.0 + 40.0 * (painter.time * 0.004).sin(), 520.0)])
  fade = pen.create_linear_gradient(beam[0].x, beam[0].y, beam[1].x, beam[1].y)
  fade.add_color_stop(0, rgb(130.0, 255.0, 170.0).faded(0.8 * strength))
  fade.add_color_stop(1, rgb(130.0, 255.0, 170.0).faded(0.0))
  painter.trace(beam)
  pen.stroke_style = fade
  pen.line_width = 1.2 * foot.scale + 0.4
  pen.stroke()

  arch =
    List.filled_by(13, i => (29.0 * (pi * F64(i) / 12.0).cos(), 29.0 * (pi * F64(i) / 12.0).sin()))
  skirt = arch.map(((across, up)) => (-across, -up * flatness(painter, base)))
  painter.polygon(upright(foot, arch + skirt), painter.hazed(rgb(176.0, 190.0, 224.0), base.spot))
  shaded = arch[6..] + arch[6..].reversed().map(((across, up)) => (0.45 * across, up))
  painter.polygon(upright(foot, shaded), painter.hazed(rgb(126.0, 140.0, 186.0), base.spot))
  slit =
    upright(foot, [(5.0, -2.0), (14.0, -1.0), (12.5, 15.0), (7.0, 27.5), (1.0, 28.5), (4.0, 15.0)])
  painter.polygon(slit, rgb(255.0, 96.0, 70.0).faded(strength))
  painter.glow(slit[2].x, slit[2].y, 40.0 * foot.scale + 4.0, :fire, 0.5 * strength)
}

// Turns meters east and north of the center spot into points on the screen.
fn on_pitch(painter: Painter, middle: Place, corners: [(F64, F64)]) -> List<Point> {
  corners.map(((x, y)) => painter.camera.project(Place {
    ..middle,
    spot: middle.spot + Vector { x, y },
  }))
}

fn outline_of(west: F64, east: F64, half_width: F64) -> List<(F64, F64)> {
  [
    (west, -half_width),
    (east, -half_width),
    (east, half_width),
    (west, half_width),
    (west, -half_width),
  ]
}

pub fn paint_pitch(painter: Painter, middle: Place) {
  for stripe in 0..10 {
    grass = if stripe % 2 == 0 { rgb(62.0, 150.0, 84.0) } else { rgb(52.0, 132.0, 76.0) }
    west = 18.0 * F64(stripe - 5)
    painter.polygon(
      on_pitch(painter, middle, outline_of(west, west + 18.5, 60.0)),
      painter.hazed(grass, middle.spot),
    )
  }

  scale = painter.camera.project(middle).scale
  circle = List.filled_by(
    17,
    i => (15.0 * (tau * F64(i) / 16.0).cos(), 15.0 * (tau * F64(i) / 16.0).sin()),
  )
  chalk = rgb(235.0, 250.0, 240.0).faded(0.8 * brightness(painter, middle))
  for marking in [
    outline_of(-82.0, 0.0, 53.0),
    outline_of(0.0, 82.0, 53.0),
    outline_of(-82.0, -58.0, 27.0),
    outline_of(58.0, 82.0, 27.0),
    circle,
  ] {
    painter.line(on_pitch(painter, middle, marking), chalk, 0.7 * scale)
  }

  if scale > 0.35 { paint_players(painter, middle) }
}

// Each keeps a position, and is drawn some way toward the ball.
fn paint_players(painter: Painter, middle: Place) {
  ball = Vector { x: 60.0 * (painter.time * 0.021).sin(), y: 36.0 * (painter.time * 0.047).sin() }
  for i in 0..16 {
    position = Vector { x: 150.0 * scatter(i, 0, 1) - 75.0, y: 92.0 * scatter(i, 0, 2) - 46.0 }
    spot = position + (ball - position) * (0.5 * scatter(i, 0, 3))
    feet = on_pitch(painter, middle, [(spot.x, spot.y)])[0]
    paint_person(painter, feet, if i % 2 == 0 { "#d8323c" } else { "#f4f6ff" })
  }

  point = on_pitch(painter, middle, [(ball.x, ball.y)])[0]
  painter.disc(point.x, point.y, 1.2 * point.scale, "#ffffff")
}

pub fn paint_floodlight(painter: Painter, base: Place) {
  foot = painter.camera.project(base)
  mast = painter.hazed(rgb(130.0, 144.0, 170.0), base.spot)
  painter.line(upright(foot, [(0.0, 0.0), (0.0, 56.0)]), mast, 1.3 * foot.scale)
  painter.polygon(
    box(foot, -6.0, 6.0, 53.0, 60.0),
    rgb(250.0, 252.0, 255.0).faded(brightness(painter, base)),
  )
  paint_lamp(painter, Place { ..base, height: base.height + 56.5 }, :white, 38.0)
}
