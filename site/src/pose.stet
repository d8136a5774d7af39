// What the page knows about a flight that its diary doesn't.
import json { Json }
import math { pi, tau }
import ./balloon { Order }
import ./camera { Gaze, Turning }
import ./goal { Goal }
import ./helm { Helm }
import ./vector { Vector }

pub data Pose is Json {
  // The night's seconds that have gone by, which count on the welcome screen too. The world moves
  // in whole seconds, and is painted part of the way to the next.
  time: F64,
  helm: Helm,
  gaze: Gaze,
  turning: Turning?,
  is_hurrying: Bool,
  // Her choice stands until she makes another, or the sight goes in her log.
  chosen: Goal? = none,
}

// She first rises to just above the hills.
const first_order = Order.hold(240)

// How she waits on the ground.
pub fn Pose.new(time: F64) -> Pose {
  Pose { time, helm: :own(first_order), gaze: Gaze {}, turning: none, is_hurrying: false }
}

// A turn of her own stops any that was going on by itself.
pub fn Pose.turn(edit self, by: F64, down: F64) {
  @turning = none
  @gaze = @gaze.turned(by, down)
}

// What she turns to face ends up this many radians to the right, clear of the balloon.
const facing_aside = 0.22

// A turn is over once fewer radians than this are left.
const least_turn = 0.002

// Starts to turn her toward something that lies this way.
pub fn Pose.face(edit self, way: Vector, briskness: F64) {
  @turning = Turning { bearing: way.bearing() - facing_aside, briskness }
}

// Goes on with that turn for this many real seconds, the shorter way round.
pub fn Pose.keep_turning(edit self, seconds: F64) {
  Turning { bearing, briskness } = @turning else return
  left_to_turn = (bearing - @gaze.bearing + pi).floor_mod(tau) - pi
  @gaze = @gaze.turned(left_to_turn * (1.0 - (-briskness * seconds).exp()), 0.0)
  if left_to_turn.abs() < least_turn { @turning = none }
}
