// What the band plays. Each throw makes a sound, and a higher throw has a higher pitch.
import ./act { beat_of, juggler_of }
import ./choreography { Score, catch_time }

pub type Voice = bass | pluck | horn | thud

// The time is in beats, and the pitch is in semitones above middle C.
pub data Sound { time: F64, pitch: Int, voice: Voice }

// These are a pentatonic scale, so any two throws sound well together.
const throw_pitches = [0, 4, 7, 9, 12]

pub fn sounds_for(score: Score, is_solved: Bool) -> List<Sound> {
  var sounds = oom_pah(score)
  for journey in score.journeys {
    for flight in journey.flights {
      octave = if juggler_of(flight.from) == :ida { 12 } else { 0 }
      pitch = throw_pitches[flight.throw.height - 1] + octave
      sounds.push(Sound { time: F64(beat_of(flight.from)), pitch, voice: :pluck })
    }

    if journey.ending != :bows {
      sounds.push(Sound { time: catch_time(journey.last_hand()), pitch: -17, voice: :thud })
    }
  }

  if is_solved { sounds.extend(ta_da(score.last_catch() + 0.7)) }
  sounds
}

fn oom_pah(score: Score) -> List<Sound> {
  List
    .filled_by(score.act.hands() / 2, beat => Sound {
      time: F64(beat),
      pitch: if beat % 2 == 0 { -12 } else { -17 },
      voice: :bass,
    })
    .filter(sound => sound.time < score.last_catch())
}

fn ta_da(time: F64) -> List<Sound> {
  [-1, 2, 7].map(pitch => Sound { time, pitch, voice: :pluck })
    + [0, 4, 7, 12].map(pitch => Sound { time: time + 0.4, pitch, voice: :horn })
}

pub fn Sound.hertz(self) -> F64 { 261.63 * 2.0.pow(F64(@pitch) / 12.0) }
