// The sounds of the street, which are all made up on the spot.
import browser
import storage

live muted = storage.slot("muted", false)
pub live is_muted = @muted.value

// A browser allows sound only after a click or a key press, so this is made for the first beat.
var audio: AudioContext? = none

pub fn toggle_sound() { @muted.set(not @is_muted) }

fn speaker() -> AudioContext? {
  if @is_muted { return none }
  if @audio is none and window.supports("AudioContext") { @audio = AudioContext() }
  @audio
}

// A drum's pitch drops as it dies away. `delay` is in seconds.
fn beat(pitch: F64, delay: F64 = 0.0) {
  context = speaker() else return
  start = context.current_time + delay
  tone = OscillatorNode(context, type: :triangle)
  tone.frequency.set_value_at_time(pitch, start)
  tone.frequency.exponential_ramp_to_value_at_time(pitch / 2.0, start + 0.2)
  volume = GainNode(context)
  volume.gain.set_value_at_time(0.25, start)
  volume.gain.exponential_ramp_to_value_at_time(0.001, start + 0.25)
  tone.connect(volume)
  volume.connect(context.destination)
  tone.start(start)
  tone.stop(start + 0.25)
}

// One person's rising "ohh". A dozen of them at different pitches make a crowd.
fn voice(pitch: F64, seconds: F64) {
  context = speaker() else return
  start = context.current_time + F64(Random.below(200)) / 1000.0
  tone = OscillatorNode(context, type: :sawtooth)
  tone.frequency.set_value_at_time(pitch, start)
  tone.frequency.linear_ramp_to_value_at_time(pitch * 1.4, start + 0.3)
  tone.frequency.linear_ramp_to_value_at_time(pitch * 1.1, start + seconds)
  vowel = BiquadFilterNode(context, type: :bandpass, frequency: 800.0)
  volume = GainNode(context)
  volume.gain.set_value_at_time(0.001, start)
  volume.gain.linear_ramp_to_value_at_time(0.02, start + 0.25)
  volume.gain.linear_ramp_to_value_at_time(0.0, start + seconds)
  tone.connect(vowel)
  vowel.connect(volume)
  volume.connect(context.destination)
  tone.start(start)
  tone.stop(start + seconds)
}

pub fn footstep() { beat(260.0) }

pub fn stumble() {
  beat(110.0)
  beat(90.0, delay: 0.12)
}

// A taller pyramid gets a longer drum roll and a longer roar.
pub fn cheer(tiers: Int) {
  for i in 0..=3 * tiers {
    beat(if i % 3 == 0 { 130.0 } else { 420.0 }, delay: F64(i) * 0.12)
  }

  for _ in 0..12 { voice(F64(150 + Random.below(250)), 0.7 + 0.3 * F64(tiers)) }
}
