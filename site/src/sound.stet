// Chimes that climb as shots line up, and the sounds of the balls.
import browser
import storage
import ./rules/board { Board }
import ./rules/roll

live muted = storage.slot("muted", false)
pub live is_muted = @muted.value

pub fn toggle() { @muted.set(not @muted.value) }

// A browser allows sound only after a click or a key press, so this is made for the first note.
var audio: AudioContext? = none

// Notes that came before the first click would pile up, and then all sound at once.
fn may_play() -> Bool {
  window.supports("AudioContext")
    and window.supports("UserActivation")
    and window.navigator.user_activation.has_been_active
}

fn ring(frequency: F64, loudness: F64, seconds: F64) {
  if @is_muted or not may_play() { return }
  if @audio is none { @audio = AudioContext() }
  context = @audio else return
  now = context.current_time
  tone = OscillatorNode(context, frequency: frequency, type: :sine)
  volume = GainNode(context)
  volume.gain.set_value_at_time(0.0, now)
  volume.gain.linear_ramp_to_value_at_time(loudness, now + 0.005)
  volume.gain.exponential_ramp_to_value_at_time(0.0001, now + seconds)
  tone.connect(volume)
  volume.connect(context.destination)
  tone.start(now)
  tone.stop(now + seconds)
}

// Two octaves of a pentatonic scale, in which any notes sound well together.
const semitones = [0, 2, 4, 7, 9, 12, 14, 16, 19, 21, 24]

fn pitch(step: Int, steps: Int) -> F64 {
  261.63 * (F64(semitones[step * (semitones.size - 1) / steps]) / 12.0).exp2()
}

pub fn chime(score: Int, shots: Int) { ring(pitch(score, shots), 0.06, 0.5) }

pub fn play_roll(board: Board, from: F64, to: F64) {
  if roll.has_bounce(board, from, to) { ring(150, 0.12, 0.12) }

  // Only a few notes sound at once, or a wide fan would be far louder than a narrow one.
  for i, shot in roll.pots(board, from, to) {
    if i < 3 { ring(pitch(shot + 1, board.shots.size), 0.05, 2.5) }
  }
}
