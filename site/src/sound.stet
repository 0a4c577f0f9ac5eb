// Each larva has a note, which it sings as it hatches, so a brood that hatches together is a chord.
import browser
import storage
import ./rules/day { Day }

const voices = [523.25, 659.25, 783.99, 392.0, 1046.5, 1174.66]

live muted = storage.slot("muted", true)
pub live is_on = not @muted.value

// A browser allows sound only after a click or a key press, so this is made for the first note.
var audio: AudioContext? = none

pub fn toggle() { @muted.set(@is_on) }

pub fn mark_turn(day: Day) {
  pluck(196.0 + 12.0 * F64(day.turn()), seconds: 0.18)
  for larva in 0..day.now().brood.size {
    if day.hatch_turn(larva) != day.turn() { continue }
    pluck(
      voices[larva],
      seconds: if day.is_won() { 2.5 } else { 0.5 },
      delay: 0.06 * F64(larva + 1),
    )
  }
}

fn pluck(frequency: F64, seconds: F64 = 1.0, delay: F64 = 0.0) {
  if not @is_on { return }
  if @audio is none and window.supports("AudioContext") { @audio = AudioContext() }
  context = @audio else return
  start = context.current_time + delay
  tone = OscillatorNode(context, frequency: frequency, type: :triangle)
  volume = GainNode(context)
  volume.gain.set_value_at_time(0.08, start)
  volume.gain.exponential_ramp_to_value_at_time(0.001, start + seconds)
  tone.connect(volume)
  volume.connect(context.destination)
  tone.start(start)
  tone.stop(start + seconds)
}
