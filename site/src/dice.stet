// Random choices that a night's number repeats, so that a night can be shared and flown again.
import math { tau }
import random { Rng }
import ./vector { Vector, mix }

pub const last_night = 9999

pub type NightNumber = Int where 1 <= it <= last_night

// Each part of a night has dice of its own, so that changing one part leaves the others alone.
pub type Part = land | winds | county | trials | fleet | changes

pub type Dice { rng: Rng }

pub fn Dice.new(night: NightNumber, part: Part) -> Dice {
  Dice { rng: random.stream(night, Int(part)) }
}

pub fn Dice.between(edit self, low: F64, high: F64) -> F64 { mix(low, high, @rng.float()) }
pub fn Dice.below(edit self, limit: Int) -> Int { @rng.below(limit) }
pub fn Dice.angle(edit self) -> F64 { @between(0.0, tau) }

// A step in any direction, which is from `shortest` to `longest` meters long.
pub fn Dice.step(edit self, shortest: F64, longest: F64) -> Vector {
  Vector.along(@angle()) * @between(shortest, longest)
}

pub fn Dice.shuffled<T: Copy>(edit self, items: [T]) -> List<T> { @rng.sample(items, items.size) }
