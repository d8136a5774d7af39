// A canvas's pen, with the strokes that every picture here is made of.
import browser
import math { tau }
import ../camera { Camera, Point, least_depth }
import ../vector { Vector, ease }
import ./color { Color, Light, haze }
import ./stamps { Stamps }

// Nothing further than this is drawn, apart from the far ridges.
pub const view_distance = 5000.0

// A tree or a building that's fewer meters ahead than this would fill the picture, so it's left
// out. A flag goes at the same depth, so that it's never painted without its tower.
pub const least_scenery_depth = least_depth(:flag)

// The moon stands a little east of north all night.
pub const moon_bearing = 0.3
pub const toward_moon = Vector.along(moon_bearing)

// `time` is in the flight's seconds, ten of which pass in each real one.
pub data Painter { pen: CanvasRenderingContext2D, stamps: Stamps, camera: Camera, time: F64 }

// How much of a thing at this spot is lost in the haze, from 0 to 1.
pub fn haziness_from(camera: Camera, spot: Vector) -> F64 {
  far = min(1.0, camera.eye.spot.distance_to(spot) / view_distance)
  0.5 * far * far * far + 0.5 * ease(0.15, 1.0, far)
}

pub fn Painter.haziness(self, spot: Vector) -> F64 { haziness_from(@camera, spot) }

pub fn Painter.hazed(self, color: Color, spot: Vector) -> Text {
  color.toward(haze, @haziness(spot)).css()
}

pub fn Painter.trace(self, points: [Point]) {
  @pen.begin_path()
  for point in points { @pen.line_to(point.x, point.y) }
}

pub fn Painter.polygon(self, points: [Point], color: Str) {
  @trace(points)
  @pen.fill_style = color
  @pen.fill()
}

pub fn Painter.line(self, points: [Point], color: Str, width: F64) {
  @trace(points)
  @pen.stroke_style = color
  @pen.line_width = width
  @pen.stroke()
}

pub fn Painter.oval(self, x: F64, y: F64, across: F64, down: F64, color: Str) {
  @pen.begin_path()
  @pen.ellipse(x, y, across, down, 0, 0, tau)
  @pen.fill_style = color
  @pen.fill()
}

pub fn Painter.disc(self, x: F64, y: F64, radius: F64, color: Str) {
  @oval(x, y, radius, radius, color)
}

// A soft patch that covers what's behind it, as smoke does. `squash` flattens it.
pub fn Painter.puff(
  self,
  x: F64,
  y: F64,
  radius: F64,
  light: Light,
  opacity: F64,
  squash: F64 = 1.0,
) {
  @pen.global_alpha = opacity.clamp(0.0, 1.0)
  down = radius * squash
  @pen.draw_image(@stamps.glow(light), x - radius, y - down, 2.0 * radius, 2.0 * down)
  @pen.global_alpha = 1
}

// A soft patch that adds to what's behind it, as lamplight does.
pub fn Painter.glow(
  self,
  x: F64,
  y: F64,
  radius: F64,
  light: Light,
  strength: F64,
  squash: F64 = 1.0,
) {
  @pen.global_composite_operation = :lighter
  @puff(x, y, radius, light, strength, squash: squash)
  @pen.global_composite_operation = :source_over
}
