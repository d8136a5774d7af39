// Paints lamps, and the light that they spill.
import browser
import ../vector { Place }
import ./color { Light, rgb }
import ./painter { Painter }

// A light carries through the haze much better than a wall does.
pub fn brightness(painter: Painter, place: Place) -> F64 {
  1.0 - 0.85 * painter.haziness(place.spot).powi(2)
}

// A bulb and its halo, which never shrink to nothing. `radius` is the halo's, in meters.
pub fn paint_lamp(painter: Painter, place: Place, light: Light, radius: F64) {
  point = painter.camera.project(place)
  strength = brightness(painter, place)
  painter.glow(point.x, point.y, radius * (point.scale + 0.18), light, 0.62 * strength)
  core = light.color.toward(rgb(255.0, 255.0, 255.0), 0.6).faded(strength)
  painter.disc(point.x, point.y, max(0.7, (0.35 + 0.06 * radius) * point.scale), core)
}

// A circle on the ground looks flatter the more nearly it's seen edge on.
pub fn flatness(painter: Painter, place: Place) -> F64 {
  ((painter.camera.eye.height - place.height) / painter.camera.depth_of(place.spot)).clamp(
    0.08,
    1.0,
  )
}

pub fn paint_pool(painter: Painter, place: Place, light: Light, radius: F64) {
  point = painter.camera.project(place)
  strength = 0.34 * brightness(painter, place)
  squash = max(0.3, flatness(painter, place))
  painter.glow(point.x, point.y, 1.3 * radius * point.scale, light, strength, squash: squash)
}
