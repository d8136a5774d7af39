// Paints the fields, the trees and the water.
import browser
import math { tau }
import ../land { Land, SideValley, brook_length, floor_height, river_half_width }
import ../vector { Place, Vector, ease }
import ./color { Color, rgb }
import ./fields { Field, within }
import ./painter { Painter, least_scenery_depth, toward_moon }
import ./scatter { scatter }

// The river and the brooks are painted in stretches of this many meters.
pub const stretch = 40.0

// Further ahead than these, in meters, each is too fine to see.
const hedge_distance = 2400.0
const furrow_distance = 1700.0
const ripple_distance = 2600.0

pub fn paint_field(painter: Painter, field: Field) {
  (pen, camera) = (painter.pen, painter.camera)
  color = painter.hazed(field.color, field.middle.spot)
  painter.polygon(camera.outline(field.corners), color)

  middle = camera.project(field.middle)
  if middle.depth > hedge_distance { return }
  pen.close_path()
  pen.global_alpha = 0.42 * (1.0 - ease(300.0, hedge_distance, middle.depth))
  pen.stroke_style = "#040a18"
  pen.line_width = (2.4 * middle.scale).clamp(1.0, 4.0)
  pen.stroke()
  if field.has_furrows and middle.depth < furrow_distance {
    paint_furrows(painter, field, middle.depth)
  }

  pen.global_alpha = 1
}

fn paint_furrows(painter: Painter, field: Field, depth: F64) {
  pen = painter.pen
  pen.begin_path()
  for row in 1..8 {
    ends = [0.07, 0.93].map(up => within(field.corners, F64(row) / 8.0, up))
    [from, to] = painter.camera.outline(ends) else continue
    pen.move_to(from.x, from.y)
    pen.line_to(to.x, to.y)
  }

  pen.global_alpha = 0.18 * (1.0 - ease(700.0, furrow_distance, depth))
  pen.stroke()
}

pub fn paint_trees(painter: Painter, field: Field) {
  haziness = painter.haziness(field.middle.spot)
  if haziness > 0.7 { return }
  for tree in field.trees {
    foot = painter.camera.project(tree.foot)
    if foot.depth > least_scenery_depth {
      painter.stamps.tree(
        painter.pen,
        tree.shape,
        haziness,
        foot.x,
        foot.y,
        tree.height * foot.scale,
      )
    }
  }
}

// From 0 to 1, how nearly water at this spot lies under the moon.
fn shine(painter: Painter, spot: Vector) -> F64 {
  way = spot - painter.camera.eye.spot
  max(0.0, way.with_length(1.0).dot(toward_moon)).powi(8) * ease(0.0, 1200.0, way.length())
}

fn water_color(painter: Painter, spot: Vector) -> Color {
  rgb(62.0, 92.0, 146.0).toward(rgb(150.0, 176.0, 220.0), shine(painter, spot))
}

// A place on the river, from -1 at its west bank to 1 at its east bank.
fn on_river(land: Land, y: F64, across: F64) -> Place {
  spot = land.river_middle(y) + Vector { x: across * river_half_width(y) }
  Place { spot, height: floor_height(y) }
}

// Paints the stretch of the river that begins `index` stretches north of the launch field.
pub fn paint_river(painter: Painter, land: Land, index: Int) {
  (south, north) = (F64(index) * stretch, F64(index + 1) * stretch)
  spot = land.river_middle(south)
  color = painter.hazed(water_color(painter, spot), spot)
  corners = [(south, -1.0), (south, 1.0), (north, 1.0), (north, -1.0), (south, -1.0)]
  banks = painter.camera.outline(corners.map(((y, across)) => on_river(land, y, across)))
  painter.polygon(banks, color)
  painter.line(banks, color, 1.0)
  if painter.camera.depth_of(spot) < ripple_distance { paint_ripples(painter, land, index) }
}

fn paint_ripples(painter: Painter, land: Land, index: Int) {
  pen = painter.pen
  pen.fill_style = "#e4edff"
  for n in 0..(river_half_width(F64(index) * stretch) / 7.0).to_int_clamped(0, 20) {
    y = (F64(index) + scatter(index, n, 1)) * stretch
    place = on_river(land, y, 1.5 * scatter(index, n, 2) - 0.75)
    point = painter.camera.project(place)
    glint = max(0.0, (painter.time * 0.13 + tau * scatter(index, n, 3)).sin())
    pen.global_alpha = glint * (0.16 + 0.6 * shine(painter, place.spot))
    length = 12.0 * point.scale
    pen.fill_rect(point.x - length / 2.0, point.y, length, (0.8 * point.scale).clamp(0.6, 1.6))
  }

  pen.global_alpha = 1
}

pub const brook_stretches = (brook_length / stretch).to_int_clamped()

// In meters. It narrows toward its source.
fn brook_width(index: Int) -> F64 {
  0.45 * 11.0 * (1.0 - 0.85 * F64(index) / F64(brook_stretches))
}

pub fn paint_brook(painter: Painter, land: Land, valley: SideValley, index: Int) {
  spots = [index, index + 1].map(end => valley.middle(F64(end) * stretch))
  if (spots[0].x - land.river_middle(spots[0].y).x) * valley.side < -stretch / 2.0 { return }
  if painter.haziness(spots[0]) > 0.6 { return }
  ends = painter.camera.outline(spots.map(spot => land.place_at(spot)))
  if ends.is_empty() { return }
  color = painter.hazed(water_color(painter, spots[0]) * 0.85, spots[0])
  painter.line(ends, color, (brook_width(index) * ends[0].scale).clamp(0.5, 9.0))
}
