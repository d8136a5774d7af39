// The other balloons that are out tonight. Their pilots go from sight to sight as she does.
import ./balloon { Balloon, Order }
import ./county { Sight }
import ./dice { Dice, NightNumber }
import ./markers { Mark }
import ./pilot
import ./vector { Place, Vector }
import ./wind { Air, Layer, cruising_height }

const fleet_size = 10

// In seconds, how long a pilot holds one order, and how long one sight is the goal.
const holding_time = 120
const goal_time = 1080

pub data Companion { balloon: Balloon, order: Order }

pub type Fleet { pub readonly companions: List<Companion>, seconds: Int = 0 }

// They start in each of the higher layers. The first few are all round the launch field, where she
// has to turn to find them, and the rest are up the county.
pub fn Fleet.new(night: NightNumber, air: Air) -> Fleet {
  var dice = Dice(night, :fleet)
  layers = dice.shuffled(Layer.all[2..])
  var companions = List<Companion>()
  for i in 0..fleet_size {
    layer = layers[i % layers.size]
    offset = if i < layers.size {
      Vector.along(F64(i) * 1.6 - 0.5) * dice.between(900.0, 1200.0)
    } else {
      Vector { x: dice.between(-2000.0, 2000.0), y: 520.0 * F64(i) }
    }

    place = Place { spot: air.land.home() + offset, height: F64(cruising_height(layer)) }
    companions.push(Companion { balloon: Balloon { place }, order: pilot.order_for(layer) })
  }

  Fleet { companions }
}

// Moves every balloon on by a second.
pub fn Fleet.advance(edit self, air: Air, sights: [Sight]) {
  // Each goes just where the wind at its own place blows, as hers does.
  claim @companions.size == old @companions.size
  claim every i, before in old @companions {
    place = before.balloon.place
    before.balloon.has_landed
      or identical(@companions[i].balloon.place.spot, place.spot + air.wind_at(place))
  }

  @seconds += 1
  for i in 0..@companions.size {
    order = @order_for(i, air, sights)
    @companions[i] = Companion { balloon: @companions[i].balloon.after(air, order), order }
  }
}

// The pilots take turns to think, so that they don't all light their burners at once.
fn Fleet.order_for(self, i: Size, air: Air, sights: [Sight]) -> Order {
  companion = @companions[i]
  is_turn = @seconds > holding_time and (@seconds + 37 * i) % holding_time == 0
  if not is_turn { return companion.order }
  goal = sights[(3 * i + 5 * (@seconds / goal_time)) % sights.size]
  pilot.order_for(pilot.best_layer(air, companion.balloon.place, goal.spot))
}

pub fn Fleet.marks(self) -> List<Mark> {
  List.filled_by(@companions.size, i => {
    Mark { marker: :balloon(i), place: @companions[i].balloon.place }
  })
}
