// Paints the whole view. It gathers what's in front of the camera, and paints the furthest first.
import browser
import ../camera { Camera }
import ../fleet { Flier }
import ../land { Land }
import ../markers { Flag, Markers, Trail }
import ../night { Night }
import ../vector { Vector }
import ./balloons { balloon_height, flame, her_livery, livery_of }
import ./buildings
import ./fields { Field, Patchwork, field_size }
import ./ground { brook_stretches, stretch }
import ./amusements
import ./landmarks
import ./layouts
import ./lights
import ./painter { Painter, least_scenery_depth, view_distance }
import ./props { Fixture }
import ./sky
import ./weather { Puff }

// The parts of a night's picture that stay where they are.
pub type Scenery { patchwork: Patchwork, fixtures: List<Frozen<Fixture>> }

pub fn Scenery.new(night: Night) -> Scenery {
  Scenery {
    patchwork: Patchwork(),
    fixtures: layouts.fixtures_of(night).map(fixture => Frozen.of(fixture)),
  }
}

type Piece =
  | field(Frozen<Field>)
  | trees(Frozen<Field>)
  | river(Int)
  | brook(Size, Int)
  | fixture(Frozen<Fixture>)
  | smoke(Size)
  | wisp(Puff)
  | flag(Flag)
  | balloon(Flier)

// A piece is painted as if it were this many meters nearer than it is, so that the ground round it
// doesn't cover it. Of pieces at one spot, the one with the longer lead is painted later. So a flag
// or smoke goes over its own building, and a pool of light over all that it lights.
fn lead(piece: Piece) -> F64 {
  match piece {
    :field(_) => 0.0
    :river(_) | :brook(_, _) => 150.0
    :fixture(fixture) if fixture.prop is :pool(_, _) => 340.0
    :fixture(fixture) if fixture.prop is :pitch => 160.0
    :flag(_) | :smoke(_) => 265.0
    else => 260.0
  }
}

type Pile { camera: Camera, pieces: List<(F64, Piece)> = [] }

// Whether any of a thing might show, if it reaches `radius` meters from its spot.
fn Pile.might_show(self, spot: Vector, radius: F64) -> Bool {
  depth = @camera.depth_of(spot)
  offset = spot - @camera.eye.spot
  half_view = (depth + radius) * @camera.width / (2.0 * @camera.focal)
  is_ahead = depth > -radius / 2.0 and offset.length() < view_distance
  is_ahead and offset.dot(@camera.right()).abs() < half_view + radius
}

fn Pile.put(edit self, take piece: Piece, spot: Vector) {
  @pieces.push((lead(piece) - @camera.depth_of(spot), piece))
}

fn Pile.add(edit self, take piece: Piece, spot: Vector, radius: F64) {
  if @might_show(spot, radius) { @put(piece, spot) }
}

fn Pile.add_fields(edit self, night: Night, edit patchwork: Patchwork) {
  for tile in patchwork.tiles_in_view(night, @camera.eye.spot, @camera.forward) {
    for field in tile.seen_from(@camera.eye.spot) {
      @add(:field(field), field.middle.spot, 2.0 * field_size)
      if not field.trees.is_empty() { @add(:trees(field), field.middle.spot, field_size) }
      if field.farm is some(farm) { @add(:fixture(farm), farm.place.spot, field_size) }
    }
  }
}

fn Pile.add_water(edit self, land: Land) {
  first = ((@camera.eye.spot.y - view_distance) / stretch).to_int_clamped()
  for index in first..first + (2.0 * view_distance / stretch).to_int_clamped() {
    @add(:river(index), land.river_middle(F64(index) * stretch), 130.0)
  }

  for i, valley in land.side_valleys {
    for index in 0..brook_stretches {
      @add(:brook(i, index), valley.middle(F64(index) * stretch), stretch)
    }
  }
}

fn Pile.add_markers(edit self, markers: Markers) {
  // Smoke can reach into the picture from a chimney that's well behind the camera.
  for i, trail in markers.smoke {
    middle = trail.places[trail.places.size / 2]
    if @might_show(middle.spot, 600.0) { @put(:smoke(i), trail.places[0].spot) }
  }

  for flag in markers.flags {
    if @camera.is_far_enough(:flag, flag.top) { @add(:flag(flag), flag.top.spot, 40.0) }
  }
}

fn Pile.add_mist(edit self, mist: [Trail], time: F64) {
  for trail in mist {
    for wisp in weather.wisps(trail, time) { @add(:wisp(wisp), wisp.place.spot, 200.0) }
  }
}

fn Pile.add_fliers(edit self, fliers: [Flier]) {
  for flier in fliers {
    if flier.index is some(index) and not @camera.is_far_enough(:balloon(index), flier.place) {
      continue
    }

    @add(:balloon(flier), flier.place.spot, balloon_height)
  }
}

pub fn paint(
  painter: Painter,
  night: Night,
  edit scenery: Scenery,
  markers: Markers,
  fliers: [Flier],
) {
  var pile = Pile { camera: painter.camera }
  pile.add_fields(night, edit scenery.patchwork)
  pile.add_water(night.air.land)
  pile.add_markers(markers)
  pile.add_mist(night.mist, painter.time)
  for fixture in scenery.fixtures { pile.add(:fixture(fixture), fixture.place.spot, 200.0) }
  pile.add_fliers(fliers)

  pile.pieces.sort_by(((order, _)) => order)
  painter.pen.line_cap = :round
  painter.pen.line_join = :round
  sky.paint(painter)
  for (_, piece) in pile.pieces { paint_piece(painter, night, markers, piece) }
}

fn paint_piece(painter: Painter, night: Night, markers: Markers, piece: Piece) {
  land = night.air.land
  match piece {
    :field(field) => ground.paint_field(painter, field)
    :trees(field) => ground.paint_trees(painter, field)
    :river(index) => ground.paint_river(painter, land, index)
    :brook(valley, index) => ground.paint_brook(painter, land, land.side_valleys[valley], index)
    :fixture(fixture) => paint_fixture(painter, fixture)
    :smoke(index) => weather.paint_smoke(painter, markers.smoke[index])
    :wisp(wisp) => weather.paint_wisp(painter, wisp)
    :flag(flag) => weather.paint_flag(painter, flag)
    :balloon(flier) => paint_flier(painter, flier)
  }
}

fn paint_fixture(painter: Painter, fixture: Fixture) {
  place = fixture.place
  if painter.camera.depth_of(place.spot) < least_scenery_depth { return }
  match fixture.prop {
    :building(building) => buildings.paint_building(painter, place, building, fixture.seed)
    :tower(tower) => buildings.paint_tower(painter, place, tower)
    :lamp(light) => lights.paint_lamp(painter, place, light, 13.0)
    :pool(light, radius) => lights.paint_pool(painter, place, light, radius)
    :garland(to, is_colored) => amusements.paint_garland(painter, place, to, is_colored)
    :tent(radius, spin) => amusements.paint_tent(painter, place, radius, spin, fixture.seed)
    :crowd(radius) => amusements.paint_crowd(painter, place, radius, fixture.seed)
    :wheel => amusements.paint_wheel(painter, place)
    :lantern_tree => amusements.paint_lantern_tree(painter, place, fixture.seed)
    :ferry => landmarks.paint_ferry(painter, place, fixture.seed)
    :stone => landmarks.paint_stone(painter, place, fixture.seed)
    :fire => landmarks.paint_fire(painter, place)
    :pitch => landmarks.paint_pitch(painter, place)
    :floodlight => landmarks.paint_floodlight(painter, place)
  }
}

fn paint_flier(painter: Painter, flier: Flier) {
  camera = painter.camera
  point = camera.project(flier.place)
  if flier.index is some(index) {
    fire = flame(flier.climb, painter.time + 17.0 * F64(index))
    balloons.paint(painter, flier.place, balloon_height * point.scale, livery_of(index), fire)
  } else {
    size = camera.her_size(flier.place)
    balloons.paint(painter, flier.place, size, her_livery, flame(flier.climb, painter.time))
  }
}
