// The shape of the country, which has no edges. A river winds south down a broad valley, and side
// valleys join it from the hills. The launch field is on the valley's floor, where y is 0.
import math { tau }
import extra/perlin
import ./dice { Dice, NightNumber }
import ./vector { Place, Vector, ease, mix }

// Only the valleys are lower than this.
pub const upland_height = 135.0
pub const highest_hill = 235.0

// The river broadens into a lake this often, and is narrowest at the launch field.
pub const lake_spacing = 2800.0

// A brook runs from this far up each side valley.
pub const brook_length = 2800.0

// How far the flat floor of the main valley reaches to each side.
const floor_half_width = 220.0

// Cool air heads for the bottom of its valley this far downstream, so it gathers as it slides.
const aim_ahead = 260.0

// `side` is 1 for a valley that comes from the east, and -1 for one from the west.
pub data SideValley { mouth: Vector, side: F64, wiggle: F64 }

pub type Land {
  hills: perlin.Noise,
  short_bend: F64,
  long_bend: F64,
  pub readonly side_valleys: List<SideValley>,
}

pub fn Land.new(night: NightNumber) -> Land {
  var dice = Dice(night, :land)
  var land = Land {
    hills: perlin.Noise { grid_spacing: 1500.0, seed: u64(night), octaves: 2, gain: 0.4 },
    short_bend: dice.angle(),
    long_bend: dice.angle(),
    side_valleys: [],
  }

  var side = if dice.below(2) == 0 { 1.0 } else { -1.0 }
  for y in [600.0, 2100.0, 3300.0, 5000.0] {
    mouth = land.valley_middle(y + dice.between(-150.0, 150.0))
    land.side_valleys.push(SideValley { mouth, side, wiggle: dice.angle() })
    side = -side
  }

  land
}

pub fn Land.home(self) -> Vector { @valley_middle(0.0) }

pub fn Land.valley_middle(self, y: F64) -> Vector {
  Vector { x: 220.0 * (y / 830.0 + @short_bend).sin() + 380.0 * (y / 2100.0 + @long_bend).sin(), y }
}

// The river swings from side to side of its valley, so nothing that drifts is over it for long.
pub fn Land.river_middle(self, y: F64) -> Vector {
  @valley_middle(y) + Vector { x: 110.0 * (y / 250.0).cos() }
}

pub fn river_half_width(y: F64) -> F64 {
  30.0 + 85.0 * (0.5 - 0.5 * (tau * y / lake_spacing).cos()).powi(6)
}

pub fn Land.is_water(self, spot: Vector) -> Bool {
  (spot.x - @river_middle(spot.y).x).abs() < river_half_width(spot.y)
    or @side_valleys.any(valley => valley.is_brook(spot))
}

// The main valley's floor falls toward the south for ever, but never reaches the sea.
pub fn floor_height(y: F64) -> F64 { 30.0 + 25.0 * y / (y.abs() + 9000.0) }

// The bottom of a side valley, `out` meters east or west of its mouth.
pub fn SideValley.middle(self, out: F64) -> Vector {
  bend = 120.0 * ((out / 420.0 + @wiggle).sin() - @wiggle.sin())
  @mouth + Vector { x: @side * out, y: 0.4 * out + bend }
}

fn SideValley.how_far_out(self, spot: Vector) -> F64 { max(0.0, @side * (spot.x - @mouth.x)) }

// This takes in the brook's wet margins, and narrows toward its source as the brook does.
fn SideValley.is_brook(self, spot: Vector) -> Bool {
  out = min(@how_far_out(spot), brook_length)
  spot.distance_to(@middle(out)) < mix(3.5, 1.0, out / brook_length)
}

// What's left of the upland's height at a spot, once this valley has been cut into it.
fn SideValley.cut(self, spot: Vector, upland: F64) -> F64 {
  out = @how_far_out(spot)
  floor = min(upland, floor_height(@mouth.y) + 0.022 * max(0.0, out - floor_half_width))
  mix(floor, upland, ease(80.0, 460.0, spot.distance_to(@middle(out))))
}

fn Land.off_middle(self, spot: Vector) -> F64 { (spot.x - @valley_middle(spot.y).x).abs() }

fn Land.main_cut(self, spot: Vector, upland: F64) -> F64 {
  mix(floor_height(spot.y), upland, ease(floor_half_width, 700.0, @off_middle(spot)))
}

fn Land.upland(self, spot: Vector) -> F64 {
  mix(upland_height, highest_hill, 0.5 + 0.5 * @hills.sample(spot.x, spot.y))
}

pub fn Land.height_at(self, spot: Vector) -> F64 {
  upland = @upland(spot)
  var height = @main_cut(spot, upland)
  for valley in @side_valleys { height = min(height, valley.cut(spot, upland)) }

  height
}

// The place on the ground at a spot, or `up` meters above it.
pub fn Land.place_at(self, spot: Vector, up: F64 = 0.0) -> Place {
  Place { spot, height: @height_at(spot) + up }
}

// The way down whichever valley is deepest at this spot, as a vector one meter long.
pub fn Land.downstream(self, spot: Vector) -> Vector {
  var aim = @valley_middle(spot.y - aim_ahead)
  if @off_middle(spot) > floor_half_width + 80.0 {
    var deepest = @main_cut(spot, highest_hill)
    for valley in @side_valleys {
      depth = valley.cut(spot, highest_hill)
      if depth < deepest {
        deepest = depth
        aim = valley.middle(max(0.0, valley.how_far_out(spot) - aim_ahead))
      }
    }
  }

  (aim - spot).with_length(1.0)
}
