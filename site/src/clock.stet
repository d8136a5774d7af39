// How the night's time follows real time.

// This many of the night's seconds pass in each real one.
pub const usual_pace = 10.0
const hurried_pace = 40.0

// She's `just_back` from when she comes back to a flight until she turns or goes on. It's a pause
// in which nothing moves and nothing is charted. The window may have changed, or a notice gone, and
// that mustn't add a wind to the chart that she left.
pub type Pause = off | on | just_back

// The night's time after this many more real seconds.
pub fn time_after(time: F64, seconds: F64, is_hurrying: Bool) -> F64 {
  time + seconds * (if is_hurrying { hurried_pace } else { usual_pace })
}

// How many of the night's whole seconds begin between two times.
pub fn ticks_between(earlier: F64, later: F64) -> Int {
  (later.floor() - earlier.floor()).to_int_clamped()
}

expect time_after(1.5, 0.5, false) == 6.5 and time_after(1.5, 0.5, true) == 21.5
expect ticks_between(0.9, 1.1) == 1 and ticks_between(1.0, 1.9) == 0
