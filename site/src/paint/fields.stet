// The patchwork of fields and woods. It's worked out a tile at a time as she comes near, and kept.
import ../land { river_half_width }
import ../night { Night }
import ../vector { Place, Vector, ease, mix }
import ./color { Color, rgb }
import ./layouts { cottage }
import ./props { Fixture }
import ./painter { toward_moon, view_distance }
import ./scatter { scatter }
import ./stamps { tree_shapes }

pub const field_size = 115.0

const fields_across_tile = 8
const tile_size = field_size * F64(fields_across_tile)

// When this many tiles are kept, those that are out of sight are forgotten.
const most_tiles = 400

pub data Tree { foot: Place, height: F64, shape: Int }

pub data Field {
  corners: List<Place>,
  middle: Place,
  color: Color,
  trees: List<Tree>,
  has_furrows: Bool,
  farm: Frozen<Fixture>?,
}

// From far away a tile is painted in `blocks`, each of which stands for four fields.
pub data Tile { middle: Vector, fields: List<Frozen<Field>>, blocks: List<Frozen<Field>> }

pub fn Tile.seen_from(self, eye: Vector) -> [Frozen<Field>] {
  if @middle.distance_to(eye) < 2900.0 { @fields } else { @blocks }
}

pub type Patchwork { tiles: Map<(Int, Int), Frozen<Tile>> = Map() }

pub fn Patchwork.new() -> Patchwork { Patchwork {} }

// The tiles that reach into the view from this spot.
pub fn Patchwork.tiles_in_view(
  edit self,
  night: Night,
  eye: Vector,
  forward: Vector,
) -> List<Frozen<Tile>> {
  reach = view_distance + tile_size
  if @tiles.size > most_tiles {
    @tiles.retain((_, tile) => tile.middle.distance_to(eye) < reach)
  }

  var found = List<Frozen<Tile>>()
  for i in tile_at(eye.x - reach)..=tile_at(eye.x + reach) {
    for j in tile_at(eye.y - reach)..=tile_at(eye.y + reach) {
      middle = Vector { x: F64(i) + 0.5, y: F64(j) + 0.5 } * tile_size
      if middle.distance_to(eye) > reach or (middle - eye).dot(forward) < -tile_size { continue }
      if not @tiles.has((i, j)) {
        fields = fields_of(night, i, j)
        @tiles[(i, j)] = Frozen.of(Tile { middle, blocks: blocks_of(fields), fields })
      }

      if @tiles.get((i, j)) is some(tile) { found.push(tile) }
    }
  }

  found
}

fn tile_at(meters: F64) -> Int { (meters / tile_size).floor().to_int_clamped() }

fn fields_of(night: Night, tile_i: Int, tile_j: Int) -> List<Frozen<Field>> {
  (first_i, first_j) = (tile_i * fields_across_tile, tile_j * fields_across_tile)
  posts = List.filled_by(fields_across_tile + 1, i => {
    List.filled_by(fields_across_tile + 1, j => corner(night, first_i + i, first_j + j))
  })

  var fields = List<Frozen<Field>>()
  for i in 0..fields_across_tile {
    for j in 0..fields_across_tile {
      corners = [posts[i][j], posts[i + 1][j], posts[i + 1][j + 1], posts[i][j + 1]]
      fields.push(Frozen.of(field(night, first_i + i, first_j + j, corners)))
    }
  }

  fields
}

fn blocks_of(fields: [Frozen<Field>]) -> List<Frozen<Field>> {
  var blocks = List<Frozen<Field>>()
  for i in 0..fields_across_tile by 2 {
    for j in 0..fields_across_tile by 2 {
      four = [(i, j), (i + 1, j), (i + 1, j + 1), (i, j + 1)].map(
        ((across, up)) => fields[across * fields_across_tile + up]
      )
      blocks.push(Frozen.of(Field {
        corners: List.filled_by(4, n => four[n].corners[n]),
        middle: four[0].corners[2],
        color: (four[0].color + four[1].color + four[2].color + four[3].color) / 4.0,
        trees: four.flat_map(field => field.trees.filter(tree => tree.height > 29.0)),
        has_furrows: false,
        farm: four.filter_map(field => field.farm).first(),
      }))
    }
  }

  blocks
}

// The grid is bent and shaken, so that it looks as if it grew.
fn corner(night: Night, i: Int, j: Int) -> Place {
  bend = Vector { x: (F64(j) * 0.37).sin(), y: (F64(i) * 0.31).sin() } * 0.8
  shake = Vector { x: scatter(i, j, 1) - 0.5, y: scatter(i, j, 2) - 0.5 } * 0.42
  spot = (Vector { x: F64(i), y: F64(j) } + bend + shake) * field_size
  night.air.land.place_at(spot)
}

const crops = [
  rgb(26.0, 50.0, 62.0),
  rgb(30.0, 58.0, 66.0),
  rgb(24.0, 46.0, 64.0),
  rgb(34.0, 56.0, 74.0),
  rgb(44.0, 60.0, 76.0),
  rgb(30.0, 44.0, 64.0),
]

const wood_floor = rgb(15.0, 32.0, 46.0)
const valley_damp = rgb(50.0, 76.0, 108.0)

fn field(night: Night, i: Int, j: Int, corners: [Place]) -> Field {
  middle = within(corners, 0.5, 0.5)
  is_open = is_kept_clear(night, middle.spot)
  is_wood =
    not is_open and 0.6 * scatter(i.floor_div(3), j.floor_div(3), 3) + 0.4 * scatter(i, j, 4) > 0.73
  crop = if is_wood { wood_floor } else { crops[(scatter(i, j, 5) * 6.0).to_int_clamped(0, 5)] }
  dampness = 0.4 * (1.0 - ease(30.0, 120.0, middle.height))
  Field {
    corners,
    middle,
    color: (crop * moonlight(corners)).toward(valley_damp, dampness),
    trees: if is_open { [] } else { trees_of(i, j, corners, is_wood) },
    has_furrows: not is_wood and scatter(i, j, 6) < 0.22,
    farm: if is_open or is_wood or scatter(i, j, 7) > 0.018 { none } else { farm_at(middle, i, j) },
  }
}

fn farm_at(place: Place, i: Int, j: Int) -> Frozen<Fixture> {
  Frozen.of(Fixture { place, prop: :building(cottage(i, j)), seed: i + j })
}

// Nothing grows in the river or the launch field, or where it would hide something to see.
fn is_kept_clear(night: Night, spot: Vector) -> Bool {
  land = night.air.land
  (spot.x - land.river_middle(spot.y).x).abs() < 85.0 + river_half_width(spot.y)
    or spot.distance_to(land.home()) < 190.0
    or night.county.sights.any(sight => sight.spot.distance_to(spot) < 190.0)
    or night.county.villages.any(village => village.spot.distance_to(spot) < 140.0)
}

// A slope that faces the moon is brighter than 1, and one that faces away is darker.
fn moonlight(corners: [Place]) -> F64 {
  east = (corners[1].height + corners[2].height - corners[0].height - corners[3].height) / 2.0
  north = (corners[2].height + corners[3].height - corners[0].height - corners[1].height) / 2.0
  slope = Vector { x: east, y: north } / field_size
  (1.0 - 1.9 * slope.dot(toward_moon)).clamp(0.55, 1.45)
}

// A place in a field, given as shares of the way along its two sides.
pub fn within(corners: [Place], across: F64, up: F64) -> Place {
  corners[0].toward(corners[1], across).toward(corners[3].toward(corners[2], across), up)
}

// A wood is full of trees, and any other field may have a few along one hedge.
fn trees_of(i: Int, j: Int, corners: [Place], is_wood: Bool) -> List<Tree> {
  count = if is_wood { 9 } else { (scatter(i, j, 8).powi(4) * 4.0).to_int_clamped(0, 3) }
  List.filled_by(count, n => {
    (across, up) = (scatter(i, j, 20 + n), scatter(i, j, 40 + n))
    foot = if is_wood {
      within(corners, (F64(n % 3) + across) / 3.0, (F64(n / 3) + up) / 3.0)
    } else if (i + j) % 2 == 0 {
      within(corners, across, 0.0)
    } else {
      within(corners, 0.0, up)
    }

    height = mix(20.0, if is_wood { 40.0 } else { 30.0 }, scatter(i, j, 60 + n))
    Tree { foot, height, shape: (scatter(i, j, 80 + n) * F64(tree_shapes)).to_int_clamped() }
  })
}
