// The sky, and the ridges that are too far away to have fields.
import browser
import math { tau }
import extra/perlin
import ../vector { Place, Vector, ease }
import ./color { haze, rgb }
import ./painter { Painter, moon_bearing, toward_moon, view_distance }
import ./scatter { scatter }

// `rise` is how far above the horizon it is, in meters for each meter away.
data Star { way: Vector, rise: F64, size: F64 }

const stars = List.filled_by(1800, i => Star {
  way: Vector.along(tau * scatter(i, 0, 1)),
  rise: 0.03 + 0.8 * scatter(i, 0, 2),
  size: 0.7 + 1.7 * scatter(i, 0, 3).powi(6),
})

const moon_rise = 0.21

pub fn paint(painter: Painter) {
  (pen, camera) = (painter.pen, painter.camera)
  air = pen.create_linear_gradient(0, camera.horizon - 0.6 * camera.focal, 0, camera.horizon)
  air.add_color_stop(0, "#050818")
  air.add_color_stop(0.45, "#0d1636")
  air.add_color_stop(0.8, "#22325f")
  air.add_color_stop(1, "#4b5a8c")
  pen.fill_style = air
  pen.fill_rect(0, 0, camera.width, camera.height)
  paint_stars(painter)
  paint_moon(painter)
  for ridge in reverse 0..4 { paint_ridge(painter, ridge) }
}

// Where something infinitely far away is on the screen, or none if it's behind her.
fn in_sky(painter: Painter, way: Vector, rise: F64) -> (F64, F64)? {
  camera = painter.camera
  ahead = way.dot(camera.forward)
  if ahead < 0.2 { return none }
  scale = camera.focal / ahead
  (camera.width / 2.0 + way.dot(camera.right()) * scale, camera.horizon - rise * scale)
}

fn paint_stars(painter: Painter) {
  pen = painter.pen
  pen.fill_style = "#e6edff"
  for i, star in stars {
    (x, y) = in_sky(painter, star.way, star.rise) else continue
    if y < 0.0 or not (0.0 < x < painter.camera.width) { continue }
    twinkle = 0.8 + 0.2 * (painter.time * 0.2 + F64(i)).sin()
    pen.global_alpha = twinkle * ease(0.0, 0.25, star.rise) * min(1.0, star.size * 0.7)
    pen.fill_rect(x, y, star.size, star.size)
  }

  pen.global_alpha = 1
}

const moon_seas = [
  (-0.3, -0.3, 0.3), (0.2, -0.4, 0.2), (0.4, 0.0, 0.24), (-0.4, 0.3, 0.2), (0.0, 0.1, 0.14),
]

fn paint_moon(painter: Painter) {
  (x, y) = in_sky(painter, toward_moon, moon_rise) else return
  radius = 0.036 * painter.camera.focal
  painter.glow(x, y, radius * 20.0, :moon, 0.34)
  painter.glow(x, y, radius * 4.0, :white, 0.5)
  painter.disc(x, y, radius, "#f6f3e2")
  for (across, down, size) in moon_seas {
    painter.disc(x + across * radius, y + down * radius, size * radius, "rgba(160,168,190,0.22)")
  }
}

const far_hills = perlin.Noise { grid_spacing: 4200.0, octaves: 3, gain: 0.42 }

// Each ridge is darkest along its crest, and sinks into the haze at its foot.
fn paint_ridge(painter: Painter, ridge: Int) {
  (pen, camera) = (painter.pen, painter.camera)
  distance = view_distance * 1.15 * 1.45.powi(ridge)
  tallest = 330.0 * 1.55.powi(ridge)
  pen.begin_path()
  pen.move_to(-20, camera.height)
  for step in -1..=101 {
    across = (F64(step) / 100.0 - 0.5) * camera.width / camera.focal
    spot = camera.eye.spot + (camera.forward + camera.right() * across).with_length(distance)
    height = tallest * (0.66 + 0.34 * far_hills.sample(spot.x, spot.y))
    crest = camera.project(Place { spot, height })
    pen.line_to(crest.x, crest.y)
  }

  pen.line_to(camera.width + 20.0, camera.height)
  ahead = camera.eye.spot + camera.forward * distance
  top = camera.project(Place { spot: ahead, height: tallest }).y
  foot = camera.project(Place { spot: ahead, height: 0.25 * tallest }).y
  tone = haze.toward(rgb(70.0, 86.0, 136.0), F64(ridge) / 3.5)
  shade = pen.create_linear_gradient(0, top, 0, foot)
  shade.add_color_stop(0, (tone * 0.8).css())
  shade.add_color_stop(1, tone.css())
  pen.fill_style = shade
  pen.fill()
}
