// What the band plays. Each throw is a note, and a higher throw is a higher note.
import ./act { beat_of, juggler_of }
import ./choreography { Score, catch_time }

pub type Voice = bass | pluck | horn | thud

// The time is in beats, and the pitch is in semitones above middle C.
pub data Note { time: F64, pitch: Int, voice: Voice }

// These are a pentatonic scale, so any two throws sound well together.
const throw_pitches = [0, 4, 7, 9, 12]

pub fn notes_for(score: Score, is_solved: Bool) -> List<Note> {
  var notes = oom_pah(score)
  for journey in score.journeys {
    for flight in journey.flights {
      octave = if juggler_of(flight.from) == :ida { 12 } else { 0 }
      pitch = throw_pitches[flight.throw.height - 1] + octave
      notes.push(Note { time: F64(beat_of(flight.from)), pitch, voice: :pluck })
    }

    if journey.ending != :bows {
      notes.push(Note { time: catch_time(journey.last_hand()), pitch: -17, voice: :thud })
    }
  }

  if is_solved { notes.extend(ta_da(score.last_catch() + 0.7)) }
  notes
}

fn oom_pah(score: Score) -> List<Note> {
  List
    .filled_by(score.act.hands() / 2, beat => Note {
      time: F64(beat),
      pitch: if beat % 2 == 0 { -12 } else { -17 },
      voice: :bass,
    })
    .filter(note => note.time < score.last_catch())
}

fn ta_da(time: F64) -> List<Note> {
  [-1, 2, 7].map(pitch => Note { time, pitch, voice: :pluck })
    + [0, 4, 7, 12].map(pitch => Note { time: time + 0.4, pitch, voice: :horn })
}

pub fn Note.hertz(self) -> F64 { 261.63 * 2.0.pow(F64(@pitch) / 12.0) }
