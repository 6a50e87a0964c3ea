// The pieces ring like wind chimes, once someone asks for sound.
import browser

// These are the semitones of a pentatonic scale, in which any notes sound well together.
const scale = [0, 3, 5, 8, 10]
const highest_hertz = 2093.0

pub var is_on = false

// A browser allows sound only after a click, so this is made by the first one.
var audio: AudioContext? = none

pub fn toggle() {
  @is_on = not @is_on
  if @audio is none and window.supports("AudioContext") { @audio = AudioContext() }
}

// A heavier load has a lower note.
fn pitch_of(load: Int) -> F64 {
  step = (2.0 * F64(load).sqrt()).to_int_clamped(0, 19)
  semitones = 12 * (step / scale.size) + scale[step % scale.size]
  highest_hertz / (F64(semitones) / 12.0).exp2()
}

expect pitch_of(0) == 2093.0 and pitch_of(25) == 523.25
expect pitch_of(2) > pitch_of(3)

pub fn ring(load: Int) {
  if not @is_on { return }
  context = @audio else return
  now = context.current_time
  tone = OscillatorNode(context, frequency: pitch_of(load), type: :sine)
  volume = GainNode(context)
  volume.gain.set_value_at_time(0.0001, now)
  volume.gain.exponential_ramp_to_value_at_time(0.06, now + 0.01)
  volume.gain.exponential_ramp_to_value_at_time(0.0001, now + 2.5)
  tone.connect(volume)
  volume.connect(context.destination)
  tone.start(now)
  tone.stop(now + 2.5)
}
