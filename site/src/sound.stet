// Chimes for the ball's answers and for a sale.
import browser
import storage

// A failed save's notice would cover the main buttons on a phone, and only this choice is lost.
live setting = storage.slot("sound", true, shows_notice: false)
pub live is_on = @setting.value

// A browser allows sound only after a click or a key press, so this is made for the first note.
var audio: AudioContext? = none

pub fn toggle() { @setting.set(not @is_on) }

pub fn answer(is_yes: Bool) {
  ring(if is_yes { [659.0, 988.0] } else { [392.0, 330.0] })
}

pub fn coins() { ring([1319.0, 1568.0, 2093.0, 2637.0]) }

fn ring(frequencies: [F64]) {
  if not @is_on { return }
  if @audio is none and window.supports("AudioContext") { @audio = AudioContext() }
  context = @audio else return
  for index, frequency in frequencies {
    start = context.current_time + 0.07 * F64(index)
    tone = OscillatorNode(context, frequency: frequency, type: :sine)
    volume = GainNode(context)
    volume.gain.set_value_at_time(0.05, start)
    volume.gain.exponential_ramp_to_value_at_time(0.0005, start + 0.6)
    tone.connect(volume)
    volume.connect(context.destination)
    tone.start(start)
    tone.stop(start + 0.6)
  }
}
