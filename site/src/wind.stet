// The one wind of a night. Whatever floats moves by `Air.carry`, and whatever flutters asks
// `Air.wind_at`. Each takes the second by her clock.
import json { Json }
import ./changes { Winds, changes_begun, is_change_under_way, last_change, share_turned, spell_at }
import ./dice { Dice, NightNumber }
import ./land { Land }
import ./vector { Place, Vector, mix }

// The layers of air, from the ground up. Only the valleys are deep enough to hold the first.
pub table Layer | title: Str       | bottom: F64 | top: F64 | color: Literal {
  valley        | "Valley air"     | 0.0         | 130.0    | "#7fe3d4"
  hilltop       | "Hilltop breeze" | 130.0       | 270.0    | "#b9e27c"
  low           | "Low drift"      | 270.0       | 380.0    | "#ffd966"
  middle        | "Middle drift"   | 380.0       | 490.0    | "#ff9d7a"
  high          | "High drift"     | 490.0       | 600.0    | "#f59ad6"
  moon          | "Moon road"      | 600.0       | 710.0    | "#b3b0ff"
}

pub Layer is Json

// A height that's on a boundary belongs to the layer above.
pub fn layer_at(height: F64) -> Layer {
  claim every layer: Layer {
    if layer.bottom <= height < layer.top { result == layer }
  }

  if height < 130.0 { return :valley }
  if height < 270.0 { return :hilltop }
  if height < 380.0 { return :low }
  if height < 490.0 { return :middle }
  if height < 600.0 { return :high }
  :moon
}

// The height to ask for, to be well inside a layer. The lowest two lean away from the hills.
pub table cruising_height(layer: Layer) -> Int {
  :valley  => 80
  :hilltop => 220
  :low     => 325
  :middle  => 435
  :high    => 545
  :moon    => 655
}

claim every layer: Layer { layer_at(F64(cruising_height(layer))) == layer }

// Speeds are in meters a second.
const valley_speed = 3.0

pub type Air {
  pub readonly land: Land,
  pub readonly winds: Winds,
  // For each calm spell, the wind in each layer above the valleys, from the lowest up. A steady
  // night has only the first spell's.
  spells: List<List<Vector>>,
}
  claim @spells.size == if @winds == :turning { 18 } else { 1 }
  claim every aloft in @spells { aloft.size == 5 }

// The winds aloft fan out from west through north to east, in any order. None of them is much use
// for going south, which leaves the valleys as the way back.
pub fn Air.new(night: NightNumber, winds: Winds = :steady) -> Air {
  claim result.winds == winds

  var dice = Dice(night, :winds)
  var aloft = List.filled(5, Vector {})
  for level, degrees in dice.shuffled([-100.0, -50.0, 0.0, 50.0, 100.0]) {
    bearing = (degrees + dice.between(-12.0, 12.0)).to_radians()
    aloft[level] = Vector.along(bearing) * (dice.between(2.3, 3.0) + 0.3 * F64(level))
  }

  spells = if winds == :turning { traded_all_night(night, aloft) } else { [aloft] }
  Air { land: Land(night), winds, spells }
}

// In each change, two layers trade directions and keep their own speeds.
fn traded_all_night(night: NightNumber, take aloft: List<Vector>) -> List<List<Vector>> {
  var dice = Dice(night, :changes)
  var spells: List<List<Vector>> = [aloft]
  for _ in 0..last_change {
    level = dice.below(5)
    partner = (level + 1 + dice.below(4)) % 5
    (one, other) = (aloft[level], aloft[partner])
    aloft[level] = other.with_length(one.length())
    aloft[partner] = one.with_length(other.length())
    spells.push(aloft)
  }

  spells
}

// These angles run from south through north to south again, so a turn never passes south.
fn turned(from: Vector, to: Vector, share: F64) -> Vector {
  if from == to { return from }
  Vector.along(mix(from.x.atan2(from.y), to.x.atan2(to.y), share)) * from.length()
}

fn Air.wind_aloft(self, level: Int, second: Size) -> Vector {
  if @winds == :steady { return @spells[0][level] }
  if spell_at(second) is some(spell) { return @spells[spell][level] }
  next = changes_begun(second)
  turned(@spells[next - 1][level], @spells[next][level], share_turned(second))
}

// How a layer blows over a spot. Only the valley air differs from one spot to the next.
pub fn Air.wind_in(self, layer: Layer, spot: Vector, second: Size) -> Vector {
  if layer == :valley {
    @land.downstream(spot) * valley_speed
  } else {
    @wind_aloft(Int(layer) - 1, second)
  }
}

pub fn Air.wind_at(self, place: Place, second: Size) -> Vector {
  // What carries a thing is the wind that the chart gives for the layer that it's in.
  claim every layer: Layer {
    if layer.bottom <= place.height < layer.top {
      identical(result, @wind_in(layer, place.spot, second))
    }
  }

  @wind_in(layer_at(place.height), place.spot, second)
}

// Where the wind takes anything that floats, in one second.
pub fn Air.carry(self, place: Place, second: Size) -> Vector {
  place.spot + @wind_at(place, second)
}

// So one look at a layer aloft, from anywhere, tells her how it blows everywhere.
pub proof fn a_layer_aloft_has_one_wind(air: Air, here: Place, there: Place, second: Size) {
  claim if layer_at(here.height) == layer_at(there.height) and layer_at(here.height) != :valley {
    identical(air.wind_at(here, second), air.wind_at(there, second))
  }
}

// A wind can differ from one second to the next only while a change is under way, and never in the
// valleys or on a steady night.
pub proof fn only_a_change_turns_a_wind(
  air: Air,
  layer: Layer,
  spot: Vector,
  second: Size,
  next: Size,
) {
  claim if next == second + 1
      and (layer == :valley
        or air.winds == :steady
        or not (is_change_under_way(second) or is_change_under_way(next))) {
    identical(air.wind_in(layer, spot, second), air.wind_in(layer, spot, next))
  }
}
