// Paints a balloon, which glows like a lantern while its burner is lit.
import browser
import math { pi, tau }
import ../camera { Point }
import ../vector { Place, ease }
import ./color { Color, rgb }
import ./painter { Painter }

// An envelope is striped in two colors.
pub data Livery { first: Color, second: Color }

pub const her_livery = Livery { first: rgb(255.0, 96.0, 60.0), second: rgb(255.0, 226.0, 160.0) }

const liveries = [
  Livery { first: rgb(70.0, 200.0, 190.0), second: rgb(255.0, 240.0, 190.0) },
  Livery { first: rgb(255.0, 200.0, 60.0), second: rgb(255.0, 140.0, 50.0) },
  Livery { first: rgb(240.0, 110.0, 190.0), second: rgb(255.0, 220.0, 200.0) },
  Livery { first: rgb(140.0, 220.0, 100.0), second: rgb(255.0, 236.0, 130.0) },
  Livery { first: rgb(130.0, 140.0, 255.0), second: rgb(255.0, 214.0, 180.0) },
]

pub fn livery_of(index: Size) -> Livery { liveries[index % liveries.size] }

// From the floor of the basket to the crown, in meters.
pub const balloon_height = 78.0

// How fiercely the burner is going, from 0 to 1. Level flight takes a short burn now and then.
pub fn flame(climb: F64, time: F64) -> F64 {
  puff = 0.7 * ease(0.7, 0.95, (time * 0.11).sin()) * ease(-0.6, -0.1, climb)
  max(ease(0.1, 1.4, climb), puff) * (0.93 + 0.07 * (time * 2.3).sin() * (time * 0.9).sin())
}

// The envelope's outline from mouth to crown, as a radius and a height, in a balloon 1 tall.
const outline = [(0.055, 0.2), (0.12, 0.27), (0.19, 0.35), (0.255, 0.43)][..]
  + List.filled_by(13, step => {
    angle = -0.5 + (pi / 2.0 + 0.5) * F64(step) / 12.0
    (0.35 * angle.cos(), 0.68 + 0.32 * angle.sin())
  })

const gores = 16
const unlit = rgb(34.0, 30.0, 62.0)

// `size` is its height on the screen, in pixels.
pub fn paint(painter: Painter, place: Place, size: F64, livery: Livery, fire: F64) {
  (pen, foot) = (painter.pen, painter.camera.project(place))
  clearness = 1.0 - 0.8 * painter.haziness(place.spot)
  painter.glow(
    foot.x,
    foot.y - 0.5 * size,
    size * 1.25 + 9.0,
    :lamp,
    clearness * (0.14 + 0.3 * fire),
  )
  pen.save()
  pen.translate(foot.x, foot.y)
  pen.scale(size, -size)
  pen.global_alpha = min(1.0, 1.6 * clearness)
  paint_envelope(painter, livery, 0.74 + 0.26 * fire)
  paint_basket(painter, fire)
  pen.restore()
  painter.glow(foot.x, foot.y - 0.19 * size, size * 0.2, :lamp, clearness * (0.3 + 0.7 * fire))
}

// Until the pen is restored, it leaves her envelope as it is.
pub fn mask_her_envelope(painter: Painter, her: Place) {
  (pen, camera) = (painter.pen, painter.camera)
  (foot, size) = (camera.project(her), camera.her_size(her))
  pen.save()
  pen.translate(foot.x, foot.y)
  pen.scale(size, -size)
  trace_gore(pen, -pi / 2.0, pi / 2.0)
  pen.restore()
  pen.rect(0, 0, camera.width, camera.height)
  pen.clip(:evenodd)
}

// The stripes turn with the camera, which is what makes it look round.
fn paint_envelope(painter: Painter, livery: Livery, brightness: F64) {
  pen = painter.pen
  cloths = [livery.first, livery.second].map(color => lit_cloth(pen, color, brightness))
  trace_gore(pen, -pi / 2.0, pi / 2.0)
  pen.fill_style = cloths[0]
  pen.fill()

  gore_angle = tau / F64(gores)
  turn = (-painter.camera.forward.bearing()).floor_mod(2.0 * gore_angle)
  pen.fill_style = cloths[1]
  for gore in -2..gores / 2 by 2 {
    start = turn - pi / 2.0 + F64(gore) * gore_angle
    trace_gore(
      pen,
      start.clamp(-pi / 2.0, pi / 2.0),
      (start + gore_angle).clamp(-pi / 2.0, pi / 2.0),
    )
    pen.fill()
  }

  roundness = pen.create_radial_gradient(0, 0.5, 0.05, 0, 0.6, 0.44)
  roundness.add_color_stop(0, rgb(255.0, 236.0, 170.0).faded(0.5 * brightness * brightness))
  roundness.add_color_stop(0.5, "rgba(120,60,50,0.05)")
  roundness.add_color_stop(1, "rgba(16,14,48,0.55)")
  trace_gore(pen, -pi / 2.0, pi / 2.0)
  pen.fill_style = roundness
  pen.fill()
}

fn lit_cloth(pen: CanvasRenderingContext2D, color: Color, brightness: F64) -> CanvasGradient {
  cloth = pen.create_linear_gradient(0, 0.2, 0, 1)
  cloth.add_color_stop(0, unlit.toward(color, brightness * 1.1).css())
  cloth.add_color_stop(0.45, unlit.toward(color, brightness).css())
  cloth.add_color_stop(1, unlit.toward(color, brightness * 0.6).css())
  cloth
}

// Traces the cloth between two longitudes, where 0 faces the camera.
fn trace_gore(pen: CanvasRenderingContext2D, from: F64, to: F64) {
  pen.begin_path()
  for (radius, height) in outline { pen.line_to(radius * from.sin(), height) }
  for _, (radius, height) in reverse outline { pen.line_to(radius * to.sin(), height) }
}

fn shape(corners: [(F64, F64)]) -> List<Point> {
  corners.map(((x, y)) => Point { x, y, scale: 1.0, depth: 0.0 })
}

fn paint_basket(painter: Painter, fire: F64) {
  for side in [-1.0, 1.0] {
    painter.line(
      shape([(0.045 * side, 0.06), (0.03 * side, 0.15), (0.055 * side, 0.2)]),
      "#b98d5e",
      0.004,
    )
  }

  // The passenger stands at the rail in a wide hat.
  painter.oval(0.014, 0.066, 0.015, 0.026, "#1b1424")
  painter.disc(0.014, 0.1, 0.01, "#e9b384")
  painter.oval(0.014, 0.109, 0.02, 0.005, "#1b1424")
  painter.polygon(shape([(-0.04, 0.0), (0.04, 0.0), (0.048, 0.06), (-0.048, 0.06)]), "#5d3b26")
  painter.line(shape([(-0.048, 0.06), (0.048, 0.06)]), "#b07c46", 0.009)
  painter.line(shape([(-0.043, 0.03), (0.043, 0.03)]), "#3d2518", 0.004)
  painter.oval(0.0, 0.16 + 0.04 * fire, 0.005 + 0.011 * fire, 0.01 + 0.05 * fire, "#fff6d2")
}
