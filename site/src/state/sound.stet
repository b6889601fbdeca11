// A few soft sounds, which are made on the spot.
import browser
import storage

pub type Sound = fold | trim | roll | refusal | applause

// A note slides from one pitch to another. Its times are in seconds.
data Note { from: F64, to: F64, delay: F64 = 0.0, length: F64 }

live muted = storage.slot("muted", false)
pub live is_on = not @muted.value

// A browser allows sound only after a click or a key press, so this is made for the first note.
var audio: AudioContext? = none

pub fn toggle() { @muted.set(@is_on) }

fn notes_of(sound: Sound) -> List<Note> {
  match sound {
    :fold => [Note { from: 190.0, to: 70.0, delay: 0.6, length: 0.2 }]
    :trim => [Note { from: 1100.0, to: 260.0, length: 0.09 }]
    :roll =>
      List.filled_by(6, i => Note { from: 120.0, to: 95.0, delay: 0.14 * F64(i), length: 0.25 })
    :refusal => [Note { from: 260.0, to: 200.0, length: 0.3 }]
    :applause => List.filled_by(4, i => {
      pitch = [523.25, 659.25, 784.0, 1046.5][i]
      Note { from: pitch, to: pitch, delay: 0.11 * F64(i), length: 0.9 }
    })
  }
}

pub fn play(sound: Sound) {
  if not @is_on { return }
  if @audio is none and window.supports("AudioContext") { @audio = AudioContext() }
  context = @audio else return
  for note in notes_of(sound) { strike(context, note) }
}

fn strike(context: AudioContext, note: Note) {
  start = context.current_time + note.delay
  end = start + note.length
  tone = OscillatorNode(context, type: :triangle)
  tone.frequency.set_value_at_time(note.from, start)
  tone.frequency.exponential_ramp_to_value_at_time(note.to, end)
  volume = GainNode(context)
  volume.gain.set_value_at_time(0.15, start)
  volume.gain.exponential_ramp_to_value_at_time(0.001, end)
  tone.connect(volume)
  volume.connect(context.destination)
  tone.start(start)
  tone.stop(end)
}
