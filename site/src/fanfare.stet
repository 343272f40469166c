// Marks the big moments with a flurry and a noise, and gives the wind its voice.
import browser
import random

import ./picture/flurry { Flurry, Occasion, flurry_seconds }
import ./rules/vector { Vector }

pub var showing: Flurry? = none
pub var is_sound_on = true

// A browser allows sound only after a click or a key press, so this is made for the first noise.
var audio: AudioContext? = none

// The wind is a loop of noise, which is silent unless it's turned up.
var wind_volume: GainNode? = none

pub fn toggle_sound() { @is_sound_on = not @is_sound_on }

pub fn mark(occasion: Occasion, center: Vector) {
  // The second clamp often slips just after the first, and shouldn't upstage the burst.
  if occasion != :slip or @showing is none { @showing = Flurry { occasion, center } }
  match occasion {
    :slip => play_tone(:triangle, 1900.0, 1500.0, 0.3, 0.12)
    :packed => play_tone(:sawtooth, 45.0, 420.0, 0.7, 0.15)
    :burst => {
      play_tone(:sine, 170.0, 35.0, 0.7, 0.6)
      play_tone(:triangle, 120.0, 520.0, 0.5, 0.15)
    }
  }
}

pub fn click() { play_tone(:square, 900.0, 300.0, 0.04, 0.06) }

pub fn tick(seconds: F64) {
  flurry = @showing else return
  age = flurry.age + seconds
  @showing = if age < flurry_seconds { Flurry { ..flurry, age } } else { none }
}

// This has to be called on every frame of a gust. Otherwise the sound dies away, as it should when
// the page is muted or hidden, or the bout ends.
pub fn howl(fury: F64) {
  context = speakers() else return
  volume = @wind_volume else start_wind(context)
  @wind_volume = volume
  volume.gain.cancel_scheduled_values(context.current_time)
  volume.gain.set_target_at_time(0.8 * fury, context.current_time, 0.03)
  volume.gain.set_target_at_time(0, context.current_time + 0.12, 0.06)
}

fn start_wind(context: AudioContext) -> GainNode {
  var dice = random.new(11)
  noise = AudioBuffer(length: 48_000, sample_rate: 24_000)
  noise.copy_to_channel(Float32Array(List.filled_by(48_000, _ => F32(2.0 * dice.float() - 1.0))), 0)
  source = AudioBufferSourceNode(context, buffer: noise, loop_value: true)
  muffler = BiquadFilterNode(context, type: :bandpass, frequency: 500, q: 1.2)
  volume = GainNode(context, gain: 0)
  source.connect(muffler)
  muffler.connect(volume)
  volume.connect(context.destination)
  source.start()
  volume
}

fn speakers() -> AudioContext? {
  if not @is_sound_on { return none }
  if @audio is none and window.supports("AudioContext") { @audio = AudioContext() }
  @audio
}

// The tone slides from one pitch to another as it dies away.
fn play_tone(wave: OscillatorType, from_hertz: F64, to_hertz: F64, seconds: F64, loudness: F64) {
  context = speakers() else return
  (start, end) = (context.current_time, context.current_time + seconds)

  tone = OscillatorNode(context, type: wave)
  tone.frequency.set_value_at_time(from_hertz, start)
  tone.frequency.exponential_ramp_to_value_at_time(to_hertz, end)
  volume = GainNode(context)
  volume.gain.set_value_at_time(loudness, start)
  volume.gain.exponential_ramp_to_value_at_time(0.002, end)
  tone.connect(volume)
  volume.connect(context.destination)
  tone.start(start)
  tone.stop(end)
}
