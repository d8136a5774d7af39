// Paints houses and towers.
import browser
import math { pi }
import ../camera { Point }
import ../vector { Place, Vector }
import ./color { Color, rgb }
import ./landmarks { paint_dome }
import ./lights { brightness, flatness, paint_lamp }
import ./painter { Painter, toward_moon }
import ./props { Building, Style, Tower }
import ./scatter { scatter }

table wall_color(style: Style) -> Color {
  :cottage      => rgb(66.0, 66.0, 92.0)
  :stone        => rgb(132.0, 104.0, 98.0)
  :glass(light) => light.color * 0.85
}

table roof_color(style: Style) -> Color {
  :cottage      => rgb(44.0, 52.0, 84.0)
  :stone        => rgb(48.0, 58.0, 90.0)
  :glass(light) => light.color.toward(rgb(255.0, 244.0, 214.0), 0.5) * 0.85
}

const window_light = rgb(255.0, 206.0, 120.0)

// One side of a building. `out` reaches from the building's middle to the middle of that side, and
// `along` from there to its right-hand end.
data Side { base: Place, out: Vector, along: Vector }

// `inward` is 0 on the wall and 1 under the ridge, and `across` runs from -1 to 1.
fn Side.point(self, painter: Painter, across: F64, up: F64, inward: F64 = 0.0) -> Point {
  spot = @base.spot + @out * (1.0 - inward) + @along * across
  painter.camera.project(Place { spot, height: @base.height + up })
}

fn Side.facing(self, painter: Painter) -> F64 {
  (painter.camera.eye.spot - @base.spot - @out).dot(@out)
}

fn Side.shade(self, painter: Painter, color: Color) -> Text {
  painter.hazed(color * (1.0 + 0.3 * @out.with_length(1.0).dot(toward_moon)), @base.spot)
}

pub fn paint_building(painter: Painter, base: Place, building: Building, seed: Int) {
  foot = painter.camera.project(base)
  if building.length * foot.scale < 8.0 {
    paint_lamp(painter, Place { ..base, height: base.height + 8.0 }, :lamp, 12.0)
    return
  }

  long = Vector.along(building.bearing) * (building.length / 2.0)
  short = Vector.along(building.bearing + pi / 2.0) * (building.width / 2.0)
  flanks = [1.0, -1.0]
    .map(way => Side { base, out: short * way, along: long })
    .sorted_by(side => side.facing(painter))
  paint_roof(painter, flanks[0], building)
  for way in [1.0, -1.0] {
    paint_wall(painter, Side { base, out: long * way, along: short }, building, true, seed)
  }

  paint_wall(painter, flanks[1], building, false, seed)
  paint_roof(painter, flanks[1], building)
  if building.style is :glass(light) {
    (y, radius) = (foot.y - building.height * foot.scale, building.length * foot.scale)
    painter.glow(foot.x, y, radius, light, 0.42 * brightness(painter, base), squash: 0.8)
  }
}

fn ridge_height(building: Building) -> F64 { building.height + 0.55 * building.width }

fn paint_roof(painter: Painter, side: Side, building: Building) {
  (eaves, ridge) = (building.height, ridge_height(building))
  corners = [
    side.point(painter, -1.04, eaves, inward: -0.1),
    side.point(painter, 1.04, eaves, inward: -0.1),
    side.point(painter, 1.04, ridge, inward: 1.0),
    side.point(painter, -1.04, ridge, inward: 1.0),
  ]
  painter.polygon(corners, side.shade(painter, roof_color(building.style)))
  painter.line(corners[2..], painter.hazed(rgb(104.0, 124.0, 170.0), side.base.spot), 0.8)
  if building.style is :glass(_) {
    paint_glazing_bars(painter, side, (eaves, 0.0), (ridge, 1.0))
  }
}

// Each bar runs between two points of a side, which are given as a height and how far inward.
fn paint_glazing_bars(painter: Painter, side: Side, from: (F64, F64), to: (F64, F64)) {
  (pen, scale) = (painter.pen, painter.camera.project(side.base).scale)
  if scale < 0.4 { return }
  count = (side.along.length() / 7.0).to_int_clamped(1, 9)
  pen.begin_path()
  for i in -count..=count {
    across = F64(i) / F64(count)
    start = side.point(painter, across, from.0, inward: from.1)
    end = side.point(painter, across, to.0, inward: to.1)
    pen.move_to(start.x, start.y)
    pen.line_to(end.x, end.y)
  }

  pen.stroke_style = "rgba(40,26,30,0.7)"
  pen.line_width = 0.9 * scale
  pen.stroke()
}

fn paint_wall(painter: Painter, side: Side, building: Building, is_gable: Bool, seed: Int) {
  if side.facing(painter) <= 0.0 { return }
  peak = if is_gable { ridge_height(building) } else { building.height }
  outline = [(-1.0, 0.0), (1.0, 0.0), (1.0, building.height), (0.0, peak), (-1.0, building.height)]
  corners = outline.map(((across, up)) => side.point(painter, across, up))
  painter.polygon(corners, side.shade(painter, wall_color(building.style)))
  if building.style is :glass(_) {
    paint_glazing_bars(painter, side, (0.0, 0.0), (building.height, 0.0))
  } else {
    paint_windows(painter, side, building.height, seed)
  }
}

fn paint_windows(painter: Painter, side: Side, height: F64, seed: Int) {
  count = (side.along.length() / 4.2).to_int_clamped(1, 8)
  strength = brightness(painter, side.base)
  for i in 0..count {
    if scatter(seed, i, count) < 0.25 { continue }
    across = (2.0 * F64(i) + 1.0) / F64(count) - 1.0
    half = 0.42 / F64(count)
    pane = [(-half, 0.3), (half, 0.3), (half, 0.72), (-half, 0.72)].map(
      ((offset, up)) => side.point(painter, across + offset, up * height)
    )
    painter.polygon(pane, window_light.faded(strength))
    middle = side.point(painter, across, 0.5 * height)
    if middle.scale > 0.5 or i == 0 {
      painter.glow(middle.x, middle.y, 11.0 * middle.scale + 2.0, :lamp, 0.3 * strength)
    }
  }
}

// A round tower looks the same from every side. It's lit from below, and is moonlit at the top.
pub fn paint_tower(painter: Painter, base: Place, tower: Tower) {
  (pen, foot) = (painter.pen, painter.camera.project(base))
  (radius, top) = (tower.radius * foot.scale, foot.y - tower.height * foot.scale)
  rim = radius * flatness(painter, base)
  stone = pen.create_linear_gradient(foot.x - radius, foot.y, foot.x + radius, top)
  stone.add_color_stop(0, painter.hazed(rgb(206.0, 150.0, 100.0), base.spot))
  stone.add_color_stop(1, painter.hazed(rgb(72.0, 72.0, 104.0), base.spot))
  pen.fill_style = stone
  pen.begin_path()
  pen.ellipse(foot.x, foot.y, radius, rim, 0, 0, pi)
  pen.ellipse(foot.x, top, radius, rim, 0, pi, 2.0 * pi)
  pen.fill()

  pen.fill_style = window_light.faded(brightness(painter, base))
  for share in [0.35, 0.65] {
    y = foot.y + rim - share * tower.height * foot.scale
    pen.fill_rect(
      foot.x - 1.3 * foot.scale,
      y - 6.0 * foot.scale,
      2.6 * foot.scale,
      6.0 * foot.scale,
    )
  }

  paint_tower_top(painter, base, tower, Point { ..foot, y: top }, rim)
}

fn paint_tower_top(painter: Painter, base: Place, tower: Tower, top: Point, rim: F64) {
  radius = tower.radius * top.scale
  slate = painter.hazed(rgb(46.0, 56.0, 96.0), base.spot)
  match tower.top {
    :spire => {
      painter.oval(top.x, top.y, 1.2 * radius, 1.2 * rim, slate)
      cone = [(-1.2, 0.0), (1.2, 0.0), (0.0, 2.6)].map(((across, up)) => Point {
        ..top,
        x: top.x + across * radius,
        y: top.y - up * radius,
      })

      painter.polygon(cone, slate)
    }
    :dome => paint_dome(painter, Place { ..base, height: base.height + tower.height })
    :battlements => {
      painter.oval(top.x, top.y, radius, rim, slate)
      painter.pen.fill_style = painter.hazed(rgb(112.0, 108.0, 138.0), base.spot)
      for i in 0..10 {
        around = Vector.along(0.3 + F64(i) * pi / 5.0)
        (x, y) = (top.x + 0.88 * radius * around.x, top.y + 0.88 * rim * around.y)
        painter.pen.fill_rect(
          x - 0.14 * radius,
          y - 3.5 * top.scale,
          0.28 * radius,
          4.0 * top.scale,
        )
      }
    }
  }
}
