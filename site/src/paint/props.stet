// The pieces that villages and sights are built from. Sizes are in meters.
import ../vector { Place }
import ./color { Light }

pub type Style = cottage | stone | glass(Light)

// A building with a pitched roof, whose ridge runs along `bearing`.
pub data Building { style: Style, length: F64, width: F64, height: F64, bearing: F64 }

pub type Top = spire | battlements | dome
pub data Tower { top: Top, radius: F64, height: F64 }

pub type Prop =
  | building(Building)
  | tower(Tower)
  | lamp(Light)
  // Light that's spilled on the ground, out to this radius.
  | pool(Light, F64)
  // A string of bulbs, which reaches to another place and may be colored.
  | garland(Place, Bool)
  | tent(radius: F64, spin: F64)
  // People who walk about, within this radius.
  | crowd(F64)
  | wheel
  | ferry
  | stone
  | fire
  | lantern_tree
  | pitch
  | floodlight

// `seed` decides its small details, such as which windows are lit.
pub data Fixture { place: Place, prop: Prop, seed: Int }
