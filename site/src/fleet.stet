// The other balloons that are out tonight. Their pilots go from sight to sight as she does.
import json { Json }
import ./balloon { Balloon, Order, Share }
import ./county { Sight }
import ./dice { Dice, NightNumber }
import ./markers { Mark }
import ./pilot
import ./vector { Place, Vector }
import ./wind { Air, Layer, cruising_height }

const fleet_size = 10

// In seconds, how long a pilot holds one order, and how long one sight is the goal.
const holding_time = 120
const goal_time = 1080

pub data Companion is Json { balloon: Balloon, order: Order }

// A balloon as it's painted. `index` is its position in the fleet, or none for hers.
pub data Flier { place: Place, climb: F64, index: Size? }

pub type Fleet { pub readonly companions: List<Companion>, seconds: Int = 0 }
  // They stay in the air all night.
  claim every companion in @companions {
    not companion.balloon.has_landed and companion.order != :land
  }

pub Fleet is Json

// They start in each of the higher layers. The first few are all round the launch field, where she
// has to turn to find them, and the rest are up the county.
pub fn Fleet.new(night: NightNumber, air: Air) -> Fleet {
  var dice = Dice(night, :fleet)
  layers = dice.shuffled(Layer.all[2..])
  var companions = List<Companion>()
  for i in 0..fleet_size {
    layer = layers[i % layers.size]
    offset = if i < layers.size {
      Vector.along(F64(i) * 1.6 - 0.5) * dice.between(900.0, 1200.0)
    } else {
      Vector { x: dice.between(-2000.0, 2000.0), y: 520.0 * F64(i) }
    }

    place = Place { spot: air.land.home() + offset, height: F64(cruising_height(layer)) }
    companions.push(Companion { balloon: Balloon { place }, order: pilot.order_for(layer) })
  }

  Fleet { companions }
}

// Whether each balloon has gone just where a second of the wind at its own place blows, as hers
// does.
pub spec fn Fleet.has_drifted_from(self, earlier: Fleet, air: Air, second: Size) -> Bool {
  @companions.size == earlier.companions.size and every i, before in earlier.companions {
    place = before.balloon.place
    identical(@companions[i].balloon.place.spot, place.spot + air.wind_at(place, second))
  }
}

// Moves every balloon through this second of hers. Their own count began while she was waiting.
pub fn Fleet.advance(edit self, air: Air, second: Size, sights: [Sight]) {
  claim @has_drifted_from(old self, air, second)

  @seconds += 1
  for i in 0..@companions.size {
    order = @order_for(i, air, second, sights)
    @companions[i] = Companion { balloon: @companions[i].balloon.after(air, second, order), order }
  }
}

// The pilots take turns to think, so that they don't all light their burners at once.
fn Fleet.order_for(self, i: Size, air: Air, second: Size, sights: [Sight]) -> Order {
  companion = @companions[i]
  is_turn = @seconds > holding_time and (@seconds + 37 * i) % holding_time == 0
  if not is_turn { return companion.order }
  goal = sights[(3 * i + 5 * (@seconds / goal_time)) % sights.size]
  pilot.order_for(pilot.best_layer(air, second, companion.balloon.place, goal.spot))
}

pub fn Fleet.fliers(self, air: Air, second: Size, share: Share) -> List<Flier> {
  claim result.size == @companions.size
  claim every i, flier in result {
    flier.index == some(i) and @companions[i].balloon.is_painted_at(flier.place, air, second, share)
  }

  List.filled_by(@companions.size, i => {
    balloon = @companions[i].balloon
    Flier { place: balloon.place_after(air, second, share), climb: balloon.climb, index: i }
  })
}

// Each balloon marks the wind just where it's painted.
pub fn Fleet.marks(self, air: Air, second: Size, share: Share) -> List<Mark> {
  claim result.size == @companions.size
  claim every i, mark in result {
    mark.marker == :balloon(i)
      and @companions[i].balloon.is_painted_at(mark.place, air, second, share)
  }

  fliers = @fliers(air, second, share)
  List.filled_by(fliers.size, i => Mark { marker: :balloon(i), place: fliers[i].place })
}
