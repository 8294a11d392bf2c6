// The yard's few sounds, which are made up on the spot from plain tones.
import browser
import storage
import ./scene { Run }
import ./words

live muted_slot = storage.slot("muted", false)
pub live is_muted = @muted_slot.value

// A browser allows sound only after a click or a key press, so this is made for the first note.
var audio: AudioContext? = none

pub fn toggle() { @muted_slot.set(not @is_muted) }

// The whistle blows as a whole train sets off.
pub fn set_off(run: Run) {
  if run.after.engine is not :away { return }
  for pitch in [587.0, 698.0, 880.0] {
    note(pitch, 0.3)
    note(pitch, 1.4, delay: 0.28)
  }
}

// Buffers thud as they meet. A compound rings too, and higher for a longer train.
pub fn arrive(run: Run) {
  :siding(siding) = run.after.engine else return
  note(98.0, 0.18)
  pulled = run.after.train.size
  if 0 < pulled < words.coupled_count(run.after.row(siding)) {
    pitch = 440.0 * 2.0.pow(F64(pulled) / 6.0)
    note(pitch, 0.5)
    note(pitch * 1.5, 0.8, delay: 0.09)
  }
}

fn note(frequency: F64, seconds: F64, delay: F64 = 0.0) {
  if @is_muted { return }
  if @audio is none and window.supports("AudioContext") { @audio = AudioContext() }
  context = @audio else return
  start = context.current_time + delay
  tone = OscillatorNode(context, frequency: frequency, type: :triangle)
  volume = GainNode(context)
  volume.gain.set_value_at_time(0.001, start)
  volume.gain.exponential_ramp_to_value_at_time(0.12, start + 0.015)
  volume.gain.exponential_ramp_to_value_at_time(0.001, start + seconds)
  tone.connect(volume)
  volume.connect(context.destination)
  tone.start(start)
  tone.stop(start + seconds)
}
