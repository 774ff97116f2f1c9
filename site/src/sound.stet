// Each answer is a drop of water, whose note is higher when the fish is nearer.
import browser
import storage

live muted = storage.slot("muted", false)
pub live is_on = not @muted.value

// A browser allows sound only after a click or a key press, so this is made for the first note.
var audio: AudioContext? = none

pub fn toggle() { @muted.set(@is_on) }

pub fn play_answer(steps: Int) {
  if not @is_on { return }
  if steps > 0 {
    drip(pitch(steps), 0.0)
  } else {
    for at, note in [5, 3, 2, 0] { drip(pitch(note), 0.11 * F64(at)) }
  }
}

// The notes go down a pentatonic scale from a high C, so that any run of answers makes a tune.
fn pitch(steps: Int) -> F64 {
  semitones = steps / 5 * 12 + [0, 3, 5, 8, 10][steps % 5]
  1046.5 * (F64(-semitones) / 12.0).exp2()
}

expect pitch(0) == 1046.5 and pitch(5) == 523.25
expect every steps in 0..12 { pitch(steps + 1) < pitch(steps) }

fn drip(frequency: F64, delay: F64) {
  if @audio is none and window.supports("AudioContext") { @audio = AudioContext() }
  context = @audio else return
  start = context.current_time + delay
  tone = OscillatorNode(context, type: :sine)
  tone.frequency.set_value_at_time(frequency * 0.7, start)
  tone.frequency.exponential_ramp_to_value_at_time(frequency, start + 0.04)
  volume = GainNode(context)
  volume.gain.set_value_at_time(0.16, start)
  volume.gain.exponential_ramp_to_value_at_time(0.001, start + 0.7)
  tone.connect(volume)
  volume.connect(context.destination)
  tone.start(start)
  tone.stop(start + 0.7)
}
