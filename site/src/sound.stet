// The sounds of the night, which are off until she asks for them: the burner, the hush of the
// country below, and a chime for each thing that she finds.
import browser
import random
import ./paint/balloons { flame }
import ./session

data Band { context: AudioContext, burner: GainNode, hush: GainNode }

pub var is_on = false

// A browser allows sound only after a click or a key press, so this is made at the first.
var band: Band? = none

pub fn toggle() {
  if not window.supports("AudioContext") { return }
  if @band is none { @band = start_band() }
  @is_on = not @is_on
}

fn start_band() -> Band {
  context = AudioContext()
  length = (2.0 * context.sample_rate).to_int_clamped(1, 1_000_000)
  buffer = AudioBuffer(length: length, sample_rate: context.sample_rate)
  var rng = random.new(1)
  buffer.copy_to_channel(Float32Array(List.filled_by(length, _ => F32(2.0 * rng.float() - 1.0))), 0)
  noise = AudioBufferSourceNode(context, buffer: buffer, loop_value: true)
  noise.start()
  Band { burner: filtered(context, noise, 850.0), hush: filtered(context, noise, 220.0), context }
}

// Plays what's below a pitch in the noise, silently at first, and returns its volume.
fn filtered(context: AudioContext, noise: AudioBufferSourceNode, pitch: F64) -> GainNode {
  filter = BiquadFilterNode(context, frequency: pitch, type: :lowpass)
  volume = GainNode(context, gain: 0)
  noise.connect(filter)
  filter.connect(volume)
  volume.connect(context.destination)
  volume
}

fn chime(pitches: [F64]) {
  context = @band?.context else return
  if not @is_on or session.has_just_come_back { return }
  for i, pitch in pitches {
    start = context.current_time + 0.16 * F64(i)
    tone = OscillatorNode(context, frequency: pitch, type: :sine)
    volume = GainNode(context, gain: 0)
    volume.gain.set_value_at_time(0.0001, start)
    volume.gain.exponential_ramp_to_value_at_time(0.09, start + 0.02)
    volume.gain.exponential_ramp_to_value_at_time(0.0001, start + 2.2)
    tone.connect(volume)
    volume.connect(context.destination)
    tone.start(start)
    tone.stop(start + 2.2)
  }
}

task follow_the_burner {
  run while @band is not none

  loop {
    await sleep(100ms)
    playing = @band else return
    is_heard = @is_on and session.is_moving and Window.is_visible()
    fire = flame(session.flight.balloon.climb, session.time)
    now = playing.context.current_time
    playing.burner.gain.set_target_at_time(if is_heard { 0.16 * fire } else { 0.0 }, now, 0.12)
    playing.hush.gain.set_target_at_time(if is_heard { 0.1 } else { 0.0 }, now, 0.4)
  }
}

live sights_seen = session.flight.visits.size
live winds_seen = session.ringed.size

task chime_for_sights {
  restart on @sights_seen

  if @sights_seen > 0 { chime([523.25, 659.25, 783.99, 987.77]) }
}

task chime_for_winds {
  restart on @winds_seen

  if @winds_seen > 0 { chime([880.0]) }
}
