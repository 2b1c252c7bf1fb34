// A few soft notes for the moves.
import browser
import storage
import ./pool { Move }

live muted = storage.slot("muted", false)
pub live is_on = not @muted.value

// A browser allows sound only after a click or a key press, so this is made for the first note.
var audio: AudioContext? = none

pub fn toggle() { @muted.set(@is_on) }

pub fn play_cut() { play_notes([19, 12], gap: 0.04) }

pub fn play_move(move: Move) {
  match move {
    :snip(_) => play_notes([0, 4, 7])
    :join(_, _) => play_notes([-5, 7])
    :release(_) => play_notes([4, 0, -5])
  }
}

pub fn play_win() { play_notes([0, 4, 7, 12, 16, 19, 24]) }

// Each note is in semitones from middle G.
fn play_notes(notes: [Int], gap: F64 = 0.1) {
  if not @is_on { return }
  if @audio is none and window.supports("AudioContext") { @audio = AudioContext() }
  context = @audio else return
  for index, note in notes {
    pluck(
      context,
      392.0 * (F64(note) / 12.0).exp2(),
      context.current_time + F64(index) * gap,
      gap * 6.0,
    )
  }
}

// The pitch slides up at the start, as a drip's does.
fn pluck(context: AudioContext, frequency: F64, start: F64, seconds: F64) {
  tone = OscillatorNode(context, frequency: frequency)
  tone.frequency.set_value_at_time(frequency * 0.75, start)
  tone.frequency.exponential_ramp_to_value_at_time(frequency, start + 0.03)
  volume = GainNode(context)
  volume.gain.set_value_at_time(0.1, start)
  volume.gain.exponential_ramp_to_value_at_time(0.001, start + seconds)
  tone.connect(volume)
  volume.connect(context.destination)
  tone.start(start)
  tone.stop(start + seconds)
}
