// A few synthesized notes for each thing that happens.
import browser
import storage
import ./rules/season { Event }

pub live is_muted = storage.slot("muted", false)

// A browser allows sound only after a click or a key press, so this is made for the first note.
var audio: AudioContext? = none

// A note slides between two pitches, in hertz. Its times are in seconds.
data Note { from: F64, to: F64, length: F64, delay: F64 = 0.0, volume: F64 = 0.14 }

fn tune(event: Event) -> List<Note> {
  match event {
    :leaped => [Note { from: 220.0, to: 440.0, length: 0.16, volume: 0.07 }]
    :landed => [Note { from: 130.0, to: 55.0, length: 0.12 }]
    :sat => melody([294.0, 247.0, 196.0], 0.11)
    :ate(kind, _) => melody([440.0, 440.0 + 55.0 * F64(kind.hours)], 0.06)
    :cracked(_) => [Note { from: 1900.0, to: 140.0, length: 0.09, volume: 0.3 }]
    :hatched(_) => List.filled_by(3, i => Note {
      from: 1500.0,
      to: 2300.0,
      length: 0.09,
      delay: 0.13 * F64(i),
      volume: 0.08,
    })
    :lost(_) => [Note { from: 262.0, to: 165.0, length: 0.7, volume: 0.08 }]
    :thief_came => melody([147.0, 156.0, 147.0, 156.0], 0.15)
    :thief_fled => melody([330.0, 392.0, 494.0], 0.07)
    :rains_came => melody([523.0, 440.0, 392.0, 330.0, 262.0], 0.2)
  }
}

fn melody(pitches: [F64], beat: F64) -> List<Note> {
  List.filled_by(pitches.size, i => Note {
    from: pitches[i],
    to: pitches[i],
    length: beat * 2.5,
    delay: beat * F64(i),
  })
}

pub fn toggle() { @is_muted.set(not @is_muted.value) }

// Eggs often hatch or are lost together, and the same note for each would add up to a blast.
fn notes_for(events: [Event]) -> List<Note> {
  var notes = List<Note>()
  for note in events.flat_map(event => tune(event)) {
    if not notes.has(note) { notes.push(note) }
  }

  notes
}

// Starts the tunes of all these events at the same instant.
pub fn play(events: [Event]) {
  if @is_muted.value or events.is_empty() { return }
  if @audio is none and window.supports("AudioContext") { @audio = AudioContext() }
  context = @audio else return
  for note in notes_for(events) { sound_note(context, note) }
}

fn sound_note(context: AudioContext, note: Note) {
  start = context.current_time + note.delay
  end = start + note.length
  tone = OscillatorNode(context, type: :triangle)
  tone.frequency.set_value_at_time(note.from, start)
  tone.frequency.exponential_ramp_to_value_at_time(note.to, end)
  volume = GainNode(context)
  volume.gain.set_value_at_time(note.volume, start)
  volume.gain.exponential_ramp_to_value_at_time(0.001, end)
  tone.connect(volume)
  volume.connect(context.destination)
  tone.start(start)
  tone.stop(end)
}
