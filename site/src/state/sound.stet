// The game's few noises.
import browser
import storage

live preference = storage.slot("lake-all-sound", true)
pub live is_on = @preference.value

// A browser allows sound only after a press, so this is made for the first noise.
var audio: AudioContext? = none

pub fn toggle() { @preference.set(not @is_on) }

pub fn plop() { glide(220.0, 720.0, 0.18, delay: 0.3) }
pub fn gurgle() { glide(520.0, 200.0, 0.3, delay: 0.5) }
pub fn clunk() { glide(170.0, 130.0, 0.12) }

// The surveyor's budget runs to three notes.
pub fn fanfare() {
  for i, pitch in [392.0, 493.9, 587.3] { glide(pitch, pitch, 0.8, delay: 1.1 + 0.18 * F64(i)) }
}

// Plays a tone that slides between two frequencies as it fades.
fn glide(from: F64, to: F64, seconds: F64, delay: F64 = 0.0) {
  if not @is_on { return }
  if @audio is none and window.supports("AudioContext") { @audio = AudioContext() }
  context = @audio else return

  start = context.current_time + delay
  tone = OscillatorNode(context)
  tone.frequency.set_value_at_time(from, start)
  tone.frequency.exponential_ramp_to_value_at_time(to, start + seconds)
  volume = GainNode(context)
  volume.gain.set_value_at_time(0.15, start)
  volume.gain.exponential_ramp_to_value_at_time(0.002, start + seconds)
  tone.connect(volume)
  volume.connect(context.destination)
  tone.start(start)
  tone.stop(start + seconds)
}
