// The stall's sounds, which are timed to match the transitions in scene.css.
import browser
import storage
import ./forecast { Roll }
import ./stall { Fate }

live setting = storage.slot("sound", true)
pub live is_on = @setting.value

// A browser allows sound only after a click or a key press, so this is made for the first note.
var audio: AudioContext? = none

pub fn toggle() { @setting.set(not @is_on) }

pub fn play_pull(fate: Fate, rolls: [Roll]) {
  if not @is_on { return }
  for roll in rolls {
    landing = 0.25 + 0.09 * F64(roll.row)

    // A heavier tomato lands with a deeper thud.
    note(330.0 - 20.0 * F64(roll.landed.weight), landing, seconds: 0.12, bend: 0.6)
    if roll.ripens { note(1568.0, landing + 0.1, seconds: 0.25, bend: 1.3) }
  }

  if not fate.is_bagged { note(150.0, 0.3, seconds: 0.18, bend: 3.0) }
  if fate == :fills_bag {
    note(1046.5, 0.7, seconds: 0.5)
    note(1318.5, 0.82, seconds: 0.8)
  }
}

// The note starts after `delay` seconds, and slides to `bend` times its frequency as it fades.
fn note(frequency: F64, delay: F64, seconds: F64 = 0.2, bend: F64 = 1.0) {
  if @audio is none and window.supports("AudioContext") { @audio = AudioContext() }
  context = @audio else return
  start = context.current_time + delay
  tone = OscillatorNode(context)
  tone.frequency.set_value_at_time(frequency, start)
  tone.frequency.exponential_ramp_to_value_at_time(frequency * bend, start + seconds)
  volume = GainNode(context)
  volume.gain.set_value_at_time(0.12, start)
  volume.gain.exponential_ramp_to_value_at_time(0.001, start + seconds)
  tone.connect(volume)
  volume.connect(context.destination)
  tone.start(start)
  tone.stop(start + seconds)
}
