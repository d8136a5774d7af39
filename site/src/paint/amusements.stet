// Paints what stands and moves at a fair, and the people who are out tonight.
import browser
import math { pi, tau }
import ../camera { Point }
import ../vector { Place, Vector, mix }
import ./color { Color, Light, rgb }
import ./lights { brightness, flatness, paint_lamp }
import ./painter { Painter }
import ./scatter { scatter }

const bulb_colors: List<Light> = [:lamp, :rose, :white, :lamp, :leaf]

fn beside(place: Place, offset: Vector, up: F64) -> Place {
  Place { spot: place.spot + offset, height: place.height + up }
}

// The wheel is turned toward her, since it would be only a line from the side.
pub fn paint_wheel(painter: Painter, base: Place) {
  camera = painter.camera
  (right, radius) = (camera.right(), 54.0)
  hub = beside(base, Vector {}, radius + 14.0)
  middle = camera.project(hub)
  iron = rgb(255.0, 214.0, 170.0).faded(0.75 * brightness(painter, base))
  feet = [-24.0, 24.0].map(across => camera.project(beside(base, right * across, 0.0)))
  painter.glow(
    middle.x,
    middle.y,
    2.0 * radius * middle.scale,
    :rose,
    0.3 * brightness(painter, base),
  )
  painter.line(
    [feet[0], middle, feet[1]],
    painter.hazed(rgb(170.0, 130.0, 120.0), base.spot),
    2.6 * middle.scale,
  )

  cars = List.filled_by(15, i => {
    around = Vector.along(tau * F64(i) / 14.0 + painter.time * 0.018) * radius
    beside(hub, right * around.x, around.y)
  })

  painter.line(cars.map(car => camera.project(car)), iron, 1.1 * middle.scale)
  painter.line(cars.map(car => camera.project(hub.toward(car, 0.6))), iron, 0.5 * middle.scale)
  for i, car in cars[1..] {
    point = camera.project(car)
    painter.line([middle, point], iron, 0.5 * middle.scale)
    seat = painter.hazed(bulb_colors[i % 2].color * 0.8, base.spot)
    painter.oval(point.x, point.y + 5.0 * point.scale, 4.0 * point.scale, 3.0 * point.scale, seat)
    paint_lamp(painter, car, bulb_colors[i % 2], 12.0)
  }

  paint_lamp(painter, hub, :white, 22.0)
}

const canvas_colors = [rgb(232.0, 76.0, 72.0), rgb(60.0, 150.0, 190.0), rgb(236.0, 160.0, 50.0)]
const cream = rgb(255.0, 230.0, 184.0)

// A round striped tent, which is open at the sides. One that spins is a carousel.
pub fn paint_tent(painter: Painter, base: Place, radius: F64, spin: F64, seed: Int) {
  camera = painter.camera
  (foot, eaves) = (camera.project(base), 6.0 + 0.25 * radius)
  across = radius * foot.scale
  floor = painter.hazed(rgb(255.0, 190.0, 104.0), base.spot)
  painter.oval(foot.x, foot.y, across, across * flatness(painter, base), floor)

  peak = camera.project(beside(base, Vector {}, eaves + 0.8 * radius))
  edge = List.filled_by(15, i => Vector.along(tau * F64(i) / 14.0 + spin * painter.time) * radius)
  for i in List.filled_by(14, i => i).sorted_by(i => -(edge[i] + edge[i + 1]).dot(camera.forward)) {
    (from, to) = (
      camera.project(beside(base, edge[i], eaves)),
      camera.project(beside(base, edge[i + 1], eaves)),
    )
    if edge[i].dot(camera.forward) < 0.0 {
      painter.line([from, camera.project(beside(base, edge[i], 0.0))], "#5a3028", 0.9 * foot.scale)
    }

    cloth = if i % 2 == 0 { cream } else { canvas_colors[seed.floor_mod(canvas_colors.size)] }
    painter.polygon([from, to, peak], painter.hazed(cloth * 0.86, base.spot))
  }

  painter.glow(
    foot.x,
    foot.y - eaves * foot.scale,
    2.0 * across,
    :lamp,
    0.35 * brightness(painter, base),
  )
}

// A string of bulbs, which sags between two poles.
pub fn paint_garland(painter: Painter, from: Place, to: Place, is_colored: Bool) {
  top = painter.camera.project(from)
  if top.scale > 0.5 {
    foot = painter.camera.project(beside(from, Vector {}, -18.0))
    painter.line([top, foot], "#3a2c30", 0.8 * top.scale)
  }

  count = if top.scale > 0.35 { 6 } else { 2 }
  for i in 0..count {
    share = F64(i) / F64(count)
    bulb = beside(from.toward(to, share), Vector {}, -6.0 * (pi * share).sin())
    paint_lamp(
      painter,
      bulb,
      if is_colored { bulb_colors[i % bulb_colors.size] } else { :lamp },
      5.0,
    )
  }
}

pub fn paint_lantern_tree(painter: Painter, base: Place, seed: Int) {
  foot = painter.camera.project(base)
  painter.stamps.tree(
    painter.pen,
    1 + seed % 3,
    painter.haziness(base.spot),
    foot.x,
    foot.y,
    34.0 * foot.scale,
  )
  for i in 0..(if foot.scale > 0.35 { 4 } else { 1 }) {
    lantern = beside(
      base,
      Vector.along(F64(i) * 1.6 + F64(seed)) * 9.0,
      mix(9.0, 24.0, scatter(seed, i, 1)),
    )
    paint_lamp(painter, lantern, bulb_colors[i % 2], 8.0)
  }
}

pub fn paint_person(painter: Painter, feet: Point, color: Str) {
  painter.oval(feet.x, feet.y - 2.8 * feet.scale, 1.4 * feet.scale, 3.0 * feet.scale, color)
  painter.disc(feet.x, feet.y - 6.7 * feet.scale, 1.1 * feet.scale, color)
}

// People walk round a middle, some one way and some the other.
pub fn paint_crowd(painter: Painter, middle: Place, radius: F64, seed: Int) {
  if painter.camera.project(middle).scale < 0.4 { return }
  for i in 0..18 {
    angle = tau * F64(i) / 18.0 + painter.time * (scatter(seed, i, 1) - 0.35) * 0.5 / radius
    offset = Vector.along(angle) * (radius * mix(0.6, 1.0, scatter(seed, i, 2)))
    paint_person(painter, painter.camera.project(beside(middle, offset, 0.0)), "#1a1426")
  }
}
