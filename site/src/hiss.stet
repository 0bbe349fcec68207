// The sound of the water: a low rush from the nozzle, a high hiss from the leaks, and a pop
// when a blister bursts.
import browser
import random
import ./play
import ./plumbing { nozzle }

const noise_samples = 96_000

// Changes are smoothed over this many seconds, so that they don't click.
const glide = 0.04

type Voice { filter: BiquadFilterNode, volume: GainNode }

pub var is_on = false

// A browser allows sound only after a click, so this is made when it's first turned on.
var audio: AudioContext? = none

pub fn toggle() {
  if @audio is none and window.supports("AudioContext") { @audio = AudioContext() }
  @is_on = not @is_on and @audio is not none
}

task follow_the_water {
  run while @audio is not none

  context = @audio else return
  noise = start_noise(context)
  rush = Voice(context, noise)
  hiss = Voice(context, noise)
  var bursts_heard = play.scene.plumbing.bursts
  loop {
    // A hidden tab's water stands still, so it should be silent too.
    level = if @is_on and Window.is_visible() { 1.0 } else { 0.0 }
    water = play.scene.plumbing
    swing = play.scene.hose.velocity(nozzle).length()
    leaking = List.filled_by(nozzle, place => Int(water.outflow(place))).sum()
    rush.tune(
      500.0 + F64(water.pressures[nozzle]) / 250.0 + 0.5 * swing,
      level * F64(water.outflow(nozzle)) / 1800.0,
    )
    hiss.tune(3000.0 + F64(water.pressures[0]) / 120.0, level * F64(leaking).sqrt() / 160.0)
    if level > 0.0 and water.bursts > bursts_heard { pop(context) }
    bursts_heard = water.bursts
    await sleep(50ms)
  }
}

// A tone that drops steeply as it dies away.
fn pop(context: AudioContext) {
  (now, end) = (context.current_time, context.current_time + 0.18)
  tone = OscillatorNode(context, type: :triangle)
  tone.frequency.set_value_at_time(900, now)
  tone.frequency.exponential_ramp_to_value_at_time(60, end)
  volume = GainNode(context)
  volume.gain.set_value_at_time(0.7, now)
  volume.gain.exponential_ramp_to_value_at_time(0.001, end)
  tone.connect(volume)
  volume.connect(context.destination)
  tone.start(now)
  tone.stop(end)
}

fn start_noise(context: AudioContext) -> AudioBufferSourceNode {
  var rng = random.new(3)
  buffer = AudioBuffer(length: noise_samples, sample_rate: context.sample_rate)
  samples = List.filled_by(noise_samples, _ => F32(2.0 * rng.float() - 1.0))
  buffer.copy_to_channel(samples, 0)
  noise = AudioBufferSourceNode(context, buffer: buffer, loop_value: true)
  noise.start()
  noise
}

fn Voice.new(context: AudioContext, noise: AudioNode) -> Voice {
  filter = BiquadFilterNode(context, type: :bandpass, q: 0.8)
  volume = GainNode(context, gain: 0)
  noise.connect(filter)
  filter.connect(volume)
  volume.connect(context.destination)
  Voice { filter, volume }
}

fn Voice.tune(self, hertz: F64, loudness: F64) {
  now = @volume.context.current_time
  @filter.frequency.set_target_at_time(hertz, now, glide)
  @volume.gain.set_target_at_time(loudness, now, glide)
}
