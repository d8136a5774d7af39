// How a balloon flies. Hers, the other balloons and the trial flights all move by `Balloon.after`.
import json { Json }
import ./vector { Place, Vector }
import ./wind { Air }

pub const lowest_height = 40
pub const highest_height = 700

pub type Height = Int where lowest_height <= it <= highest_height

// All that a pilot can be asked to do. There's no way to ask for a direction.
pub type Order = hold(Height) | land
pub Order is Json

// The pilot stays this far above the ground until it's time to land.
pub const clearance = 28.0

pub const fastest_climb = 2.6

// A balloon is heavy, so each second it makes only this share of a change in its climb.
const agility = 0.2

// `climb` is in meters a second, and is negative while the balloon sinks.
pub data Balloon is Json { place: Place, climb: F64 = 0.0, has_landed: Bool = false }

pub fn Balloon.at_launch(air: Air) -> Balloon {
  Balloon { place: air.land.place_at(air.land.home()) }
}

// The balloon at the end of this second.
pub fn Balloon.after(self, air: Air, second: Size, order: Order) -> Balloon {
  // It can't be steered. Whatever the order, it goes just where the wind at its place blows.
  claim if not @has_landed {
    identical(result.place.spot, @place.spot + air.wind_at(@place, second))
  }

  claim if @has_landed { identical(result, self) }

  // It never goes through a hill, lands on water or in the air, or lands without being told to.
  claim if not @has_landed {
    not (result.place.height < air.land.height_at(result.place.spot))
  }

  claim if result.has_landed and not @has_landed {
    order == :land
      and not air.land.is_water(result.place.spot)
      and identical(result.place.height, air.land.height_at(result.place.spot))
  }

  if @has_landed { return self }
  spot = air.carry(@place, second)
  ground = air.land.height_at(spot)
  wanted_climb = (@height_to_seek(air, second, order) - @place.height) / 12.0
  climb = @climb + (wanted_climb.clamp(-fastest_climb, fastest_climb) - @climb) * agility
  height = @place.height + climb
  if height > ground { return Balloon { place: Place { spot, height }, climb } }

  has_landed = order == :land and not air.land.is_water(spot)
  Balloon { place: Place { spot, height: ground }, has_landed }
}

// The pilot looks ahead, to clear a rising slope and to wait for a dry bank.
fn Balloon.height_to_seek(self, air: Air, second: Size, order: Order) -> F64 {
  ahead = @place.spot + air.wind_at(@place, second) * 15.0
  ground = air.land.height_at(ahead)
  match order {
    :hold(height) => max(F64(height), ground + clearance)
    :land if air.land.is_water(ahead) or air.land.is_water(@place.spot) => ground + 12.0
    :land => min(ground, air.land.height_at(@place.spot)) - 10.0
  }
}

// How much of a second has gone.
pub type Share = F64 where 0.0 <= it <= 1.0

// Whether a place is that share of a second's wind and climb from the balloon's own.
pub spec fn Balloon.is_painted_at(self, place: Place, air: Air, second: Size, share: F64) -> Bool {
  identical(place.spot, @place.spot + air.wind_at(@place, second) * share)
    and identical(place.height, @place.height + @climb * share)
}

// Where it is part of the way through the coming second, for drawing between steps.
pub fn Balloon.place_after(self, air: Air, second: Size, share: Share) -> Place {
  claim if @has_landed {
    identical(result, @place)
  } else {
    @is_painted_at(result, air, second, share)
  }

  if @has_landed { return @place }
  Place {
    spot: @place.spot + air.wind_at(@place, second) * share,
    height: @place.height + @climb * share,
  }
}
