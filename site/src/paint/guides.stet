// What's drawn over the view to help her: where she's heading, where the sights are, and what has
// just shown her a wind.
import browser
import math { tau }
import ../camera { Cover, Point }
import ../captions { bounds_for, box_around, nearest_room }
import ../county { reach }
import ../signs { Ring, Signpost, ring_seconds }
import ../vector { Place, Vector, ease }
import ../wind { Air, layer_at }
import ../words { heading }
import ./balloons { mask_her_envelope }
import ./lights { flatness }
import ./painter { Painter }

// Camera.project puts what's behind the camera just in front of it, and throws what's very near far
// across the screen. So each guide is left out unless it's at least this many meters ahead.

// The dots and the ring of reach lie flat and cover nothing, so they may come nearest. The dots
// fade as they do.
const least_ground_depth = 60.0
const full_dot_depth = 200.0

// A sighting's ring stays a little nearer than smoke or a balloon can be read, so those always
// start with one. A flag can be read from 90 meters.
const least_ring_depth = 100.0

// A signpost is solid, so it goes soonest, before it can sweep across the picture.
const least_signpost_depth = 150.0

// In meters above its sight.
const signpost_height = 120.0

// The spots that she'll pass over if she stays at this height, twenty seconds apart. They go by the
// wind as it is now, so they don't give a change away.
fn course(air: Air, now: Size, her: Place) -> List<Vector> {
  var place = her, spots = List<Vector>()
  for second in 1..=400 {
    place.spot = air.carry(place, now)
    if second % 20 == 0 { spots.push(place.spot) }
  }

  spots
}

// A plumb line to the ground beneath her, and a row of dots along her course from there.
pub fn paint_course(painter: Painter, air: Air, now: Size, her: Place) {
  (pen, camera, color) = (painter.pen, painter.camera, layer_at(her.height).color)
  below = air.land.place_at(her.spot)
  foot = camera.project(below)
  pen.global_alpha = 0.3
  painter.line([camera.project(her), foot], color, 1.0)
  pen.global_alpha = 0.8
  pen.begin_path()
  pen.ellipse(foot.x, foot.y, 9, 9.0 * max(0.3, flatness(painter, below)), 0, 0, tau)
  pen.stroke()
  spots = course(air, now, her)
  for i, spot in spots {
    point = camera.project(air.land.place_at(spot))
    pen.global_alpha = 0.85 * (1.0 - F64(i) / F64(spots.size))
      * ease(least_ground_depth, full_dot_depth, point.depth)
    painter.disc(point.x, point.y, (3.0 * point.scale).clamp(1.4, 3.0), color)
  }

  pen.global_alpha = 1
}

fn set_lettering(pen: CanvasRenderingContext2D, size: Int) {
  pen.font = "600 {size}px Helvetica, Arial, sans-serif"
  pen.text_align = :center
  pen.text_baseline = :middle
}

fn paint_caption(painter: Painter, x: F64, y: F64, text: Str, color: Str) {
  pen = painter.pen
  set_lettering(pen, 13)
  pen.line_width = 3
  pen.stroke_style = "rgba(8,12,32,0.55)"
  pen.stroke_text(text, x, y)
  pen.fill_style = color
  pen.fill_text(text, x, y)
}

// How far a caption reaches to each side of its middle.
fn half_width(pen: CanvasRenderingContext2D, text: Str) -> F64 {
  set_lettering(pen, 13)
  pen.measure_text(text).width / 2.0 + 2.0
}

// The signposts come first, so that the rings' captions can keep clear of them.
pub fn paint_signs(painter: Painter, air: Air, signposts: [Signpost], rings: [Ring]) {
  var taken = List<Cover>()
  for post in signposts {
    if post.is_near { paint_reach(painter, air, post.spot) }
    paint_signpost(painter, air, post, edit taken)
  }

  for ring in rings { paint_ring(painter, ring, edit taken) }
}

// A label that hangs over a sight. Her envelope hides it if it's further off than she is. This adds
// its boxes to `taken`.
fn paint_signpost(painter: Painter, air: Air, post: Signpost, edit taken: List<Cover>) {
  top = painter.camera.project(air.land.place_at(post.spot, up: signpost_height))
  if top.depth < least_signpost_depth { return }
  painter.pen.save()
  if painter.camera.her is some(her) and top.depth >= painter.camera.depth_of(her.spot) {
    mask_her_envelope(painter, her)
  }

  y = top.y - 22.0
  painter.line([top, Point { ..top, y }], "rgba(255,200,118,0.6)", 1.0)
  painter.disc(top.x, y, 9.0, "#ffc876")
  set_lettering(painter.pen, 12)
  painter.pen.fill_style = "#2a1600"
  painter.pen.fill_text("{post.number}", top.x, y + 1.0)
  taken.push(Cover { ..box_around(top.x, y, 9.0, 9.0), bottom: top.y })
  if post.is_near {
    paint_caption(painter, top.x, y - 20.0, post.name, "#ffdca6")
    taken.push(box_around(top.x, y - 20.0, half_width(painter.pen, post.name), 9.0))
  }

  painter.pen.restore()
}

// The ring on the ground that she has to drift over, to have seen a sight.
fn paint_reach(painter: Painter, air: Air, spot: Vector) {
  ring = List.filled_by(41, i => {
    painter.camera.project(air.land.place_at(spot + Vector.along(tau * F64(i) / 40.0) * reach))
  })

  if ring.any(point => point.depth < least_ground_depth) { return }
  painter.pen.set_line_dash([2.0, 6.0])
  painter.line(ring, "rgba(255,200,118,0.6)", 1.3)
  painter.pen.set_line_dash(List<F64>())
}

// A ring closes on the marker, and an arrow shows the wind that she has read from it. Its caption
// keeps clear of what's `taken`, and is added to that.
fn paint_ring(painter: Painter, ring: Ring, edit taken: List<Cover>) {
  Ring { place, layer, wind, age } = ring
  (pen, camera) = (painter.pen, painter.camera)
  point = camera.project(place)
  if point.depth < least_ring_depth { return }
  radius = 36.0 + 50.0 * (1.0 - ease(-3.0, 6.0, age))
  pen.global_alpha = 1.0 - ease(0.75 * ring_seconds, ring_seconds, age)
  pen.stroke_style = layer.color
  pen.line_width = 1.5
  pen.begin_path()
  pen.arc(point.x, point.y, radius, 0, tau)
  pen.stroke()

  pen.save()
  pen.translate(point.x, point.y)
  pen.rotate(wind.bearing() - camera.forward.bearing())
  pen.begin_path()
  for (x, y) in [(-7.0, 0.0), (0.0, 13.0), (7.0, 0.0)] { pen.line_to(x, -radius - y) }

  pen.fill_style = layer.color
  pen.fill()
  pen.restore()

  goes = "goes {heading(layer, wind)}"
  across = max(half_width(pen, layer.title), half_width(pen, goes))
  below = box_around(point.x, point.y + radius + 28.0, across, 17.0)
  circle = box_around(point.x, point.y, radius + 8.0, radius + 8.0)
  if nearest_room(below, taken + [circle] + bounds_for(camera, point)) is some(box) {
    paint_caption(painter, box.left + across, box.top + 9.0, layer.title, layer.color)
    paint_caption(painter, box.left + across, box.top + 25.0, goes, "#e9eeff")
    taken.push(box)
  }

  pen.global_alpha = 1
}
