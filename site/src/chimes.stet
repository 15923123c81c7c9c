// Each new house rings a wind chime, and the smaller the house, the higher its note.
import browser
import storage
import ./rules/roofs { whole_allowance }

// These are the semitones of a pentatonic scale, in which any two notes sound well together.
const scale = [0, 2, 4, 7, 9]
const lowest_hertz = 196.0

live setting = storage.slot("square-houses.sound", true)
pub live is_on = @setting.value

// A browser allows sound only after a click or a key press, so this is made for the first note.
var audio: AudioContext? = none

pub fn toggle() { @setting.set(not @is_on) }

pub fn ring(allowances: [Int]) {
  if not @is_on { return }
  if @audio is none and window.supports("AudioContext") { @audio = AudioContext() }
  context = @audio else return
  for i, allowance in allowances {
    strike(context, pitch(allowance), context.current_time + 0.11 * F64(i))
  }
}

// As with a string, a house that's half as wide sounds an octave higher.
fn pitch(allowance: Int) -> F64 {
  octaves = (F64(whole_allowance) / F64(allowance)).sqrt().log2()
  step = (octaves * F64(scale.size)).round().to_int() else panic("a house has no tiles")
  lowest_hertz * (F64(step / scale.size) + F64(scale[step % scale.size]) / 12.0).exp2()
}

expect [10_000, 2500, 625].map(pitch) == [196.0, 392.0, 784.0]

fn strike(context: AudioContext, frequency: F64, time: F64) {
  tone = OscillatorNode(context, frequency: frequency, type: :sine)
  volume = GainNode(context, gain: 0.0)
  volume.gain.set_value_at_time(0.0, time)
  volume.gain.linear_ramp_to_value_at_time(0.1, time + 0.01)
  volume.gain.exponential_ramp_to_value_at_time(0.001, time + 1.2)
  tone.connect(volume)
  volume.connect(context.destination)
  tone.start(time)
  tone.stop(time + 1.2)
}
