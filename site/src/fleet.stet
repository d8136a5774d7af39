// The other balloons that are out tonight. Their pilots go from sight to sight as she does.
import ./balloon { Balloon, Order }
import ./county { Sight }
import ./dice { Dice, NightNumber }
import ./markers { Mark }
import ./pilot
import ./vector { Place, Vector }
import ./wind { Air, Layer, cruising_height }

const fleet_size = 10

// In seconds, how long a pilot holds one order, and how long one sight is the goal.
const holding_time = 120
const goal_time = 1080

pub data Companion { balloon: Balloon, order: Order }

pub type Fleet { pub readonly companions: List<Companion>, seconds: Int = 0 }

// They start in every layer aloft, and are spread up the county so that she meets them by turns.
pub fn Fleet.new(night: NightNumber, air: Air) -> Fleet {
  var dice = Dice(night, :fleet)
  layers = dice.shuffled(Layer.all[2..])
  var companions = List<Companion>()
  for i in 0..fleet_size {
    layer = layers[i % layers.size]
    side = if i % 2 == 0 { 1.0 } else { -1.0 }
    offset = Vector { x: side * dice.between(500.0, 1700.0), y: 500.0 + 420.0 * F64(i) }
    place = Place { spot: air.land.home() + offset, height: F64(cruising_height(layer)) }
    companions.push(Companion { balloon: Balloon { place }, order: pilot.order_for(layer) })
  }

  Fleet { companions }
}

// Moves every balloon on by a second.
pub fn Fleet.advance(edit self, air: Air, sights: [Sight]) {
  // Each goes just where the wind at its own place blows, as hers does.
  claim @companions.size == old @companions.size
  claim every i, before in old @companions {
    place = before.balloon.place
    before.balloon.has_landed
      or identical(@companions[i].balloon.place.spot, place.spot + air.wind_at(place))
  }

  @seconds += 1
  for i in 0..@companions.size {
    order = @order_for(i, air, sights)
    @companions[i] = Companion { balloon: @companions[i].balloon.after(air, order), order }
  }
}

// The pilots take turns to think, so that they don't all light their burners at once.
fn Fleet.order_for(self, i: Size, air: Air, sights: [Sight]) -> Order {
  companion = @companions[i]
  is_turn = @seconds > holding_time and (@seconds + 37 * i) % holding_time == 0
  if not is_turn { return companion.order }
  goal = sights[(3 * i + 5 * (@seconds / goal_time)) % sights.size]
  pilot.order_for(pilot.best_layer(air, companion.balloon.place, goal.spot))
}

pub fn Fleet.marks(self) -> List<Mark> {
  List.filled_by(@companions.size, i => {
    Mark { marker: :balloon(i), place: @companions[i].balloon.place }
  })
}
