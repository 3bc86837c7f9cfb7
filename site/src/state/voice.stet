// Sings a note for each beat, if the player has asked for sound.
import browser

// Playground chants rock between two notes a minor third apart. These are in hertz.
const high_note = 784.0
const low_note = 659.3
const last_note = 523.3

pub var is_on = false

// A browser allows sound only after a click, so this is made when the sound is first turned on.
var audio: AudioContext? = none

pub fn toggle() {
  @is_on = not @is_on
  if @audio is none and window.supports("AudioContext") { @audio = AudioContext() }
  sound(high_note, 0.2)
}

pub fn sing(beat: Int, is_last: Bool) {
  if is_last { return sound(last_note, 0.8) }
  sound(if beat % 2 == 1 { high_note } else { low_note }, 0.2)
}

fn sound(frequency: F64, seconds: F64) {
  if not @is_on { return }
  context = @audio else return
  now = context.current_time
  tone = OscillatorNode(context, frequency: frequency, type: :triangle)
  volume = GainNode(context)
  volume.gain.set_value_at_time(0.2, now)
  volume.gain.exponential_ramp_to_value_at_time(0.001, now + seconds)
  tone.connect(volume)
  volume.connect(context.destination)
  tone.start(now)
  tone.stop(now + seconds)
}
