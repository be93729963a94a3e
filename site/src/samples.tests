// A small act that was worked out by hand, and a short way to write charts for it.
import random
import ./act { Act, Flight, Height, Throw }
import ./chart { Chart }
import ./journeys
import ./pencil { Note, Work }
import ./puzzle { Puzzle }

//  beat    1      2      3      4    | 5      6
//  Ida     ball   rests  relays relays| keeps  rests
//  Otto    club   relays hat    rests | keeps  keeps
pub fn small_act() -> Act {
  Act {
    beats: 4,
    highest: 3,
    roles: [
      :starts(:ball), :starts(:club),
      :rests, :relays,
      :relays, :receives(:hat),
      :relays, :rests,
      :keeps, :keeps,
      :rests, :keeps,
    ],
  }
}

// Each row has a word for each beat: "3" is a throw, "3p" is a pass, and "." is a blank.
pub fn written(ida: Str, otto: Str) -> Chart {
  lower_row = otto.words().list()
  var cells: Chart = []
  for beat, word in ida.words().list() {
    cells.push(read_throw(word))
    cells.push(read_throw(lower_row[beat]))
  }

  cells
}

fn read_throw(word: Str) -> Throw? {
  Throw { height: try Height.of(try word[..1].to_int()), is_pass: word.ends_with("p") }
}

pub fn strike(from: Size, word: Str) -> Note {
  :strike(Flight { from, throw: read_throw(word) else panic("{word} isn't a throw") })
}

// The ball goes 1p 2p 2p, the club 2p 2, and the hat 2.
pub fn small_chart() -> Chart { written("1p . 2 2p . .", "2p 2p 2 . . .") }

// Some of the solution's throws and some right notes. `slips` in a hundred are any at all instead.
pub fn scribbled(made: Puzzle, seed: Int, slips: Int) -> Work {
  var rng = random.new(seed), work = Work { throws: chart.blank(made.act) }
  (throws, entrances) = (made.act.throws(), made.act.entrances())
  true_journeys = journeys.all(made.act, made.solution)
  for _ in 0..rng.below(made.act.hands()) {
    hand = rng.below(made.act.hands())
    throw = throws[rng.below(throws.size)]
    is_slip = rng.below(100) < slips
    match rng.below(3) {
      0 => if made.act.must_throw(hand) {
        work = work.with_cell(hand, if is_slip { throw } else { made.solution[hand] })
      }
      1 => if is_slip or made.solution[hand] != throw {
        work = work.toggled(made.act, :strike(Flight { from: hand, throw }))
      }
      else => if journeys.prop_in(true_journeys, hand) is some(visitor) {
        prop = if is_slip { entrances[rng.below(entrances.size)].prop } else { visitor }
        work = work.toggled(made.act, :holds(hand, prop))
      }
    }
  }

  work
}
