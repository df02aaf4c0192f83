// The flight's noises, made from tones and filtered hiss.
import browser
import random
import storage
import ./rules/noises { Noise }

live muting = storage.slot("is-muted", false)
pub live is_muted = @muting.value

// A browser allows sound only after a click or a key press, so this is made for the first noise.
var audio: AudioContext? = none

pub fn toggle() { @muting.set(not @is_muted) }

pub fn play(noise: Noise) {
  if @is_muted or not window.supports("AudioContext") { return }
  context = @audio else AudioContext()
  @audio = context
  match noise {
    :puff => hiss(context, 900, seconds: 0.12)
    :whoosh => hiss(context, 2200, seconds: 2.0)
    :pop => hiss(context, 300, seconds: 0.25)
    :ping => tone(context, 1318.5)
    :thud => tone(context, 98)
    :fanfare => {
      for i, pitch in [523.3, 659.3, 784.0, 1046.5] { tone(context, pitch, delay: F64(i) * 0.09) }
    }
  }
}

fn tone(context: AudioContext, pitch: F64, delay: F64 = 0.0) {
  start = context.current_time + delay
  source = OscillatorNode(context, frequency: pitch, type: :triangle)
  source.connect(fading(context, start, 0.5))
  source.start(start)
  source.stop(start + 0.5)
}

fn hiss(context: AudioContext, pitch: F64, seconds: F64) {
  rate = 22_050
  var rng = random.new(1)
  buffer = AudioBuffer(length: rate * 2, sample_rate: rate)
  buffer.copy_to_channel(List.filled_by(rate * 2, _ => F32(rng.float() * 2.0 - 1.0)), 0)
  source = AudioBufferSourceNode(context, buffer: buffer)
  filter = BiquadFilterNode(context, frequency: pitch, type: :bandpass)
  source.connect(filter)
  filter.connect(fading(context, context.current_time, seconds))
  source.start()
  source.stop(context.current_time + seconds)
}

// A way to the speakers that dies away.
fn fading(context: AudioContext, start: F64, seconds: F64) -> GainNode {
  volume = GainNode(context)
  volume.gain.set_value_at_time(0.2, start)
  volume.gain.exponential_ramp_to_value_at_time(0.001, start + seconds)
  volume.connect(context.destination)
  volume
}
