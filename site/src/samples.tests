// A small act that was worked out by hand, and a short way to write charts for it.
import ./act { Act, Flight, Height, Throw }
import ./chart { Chart }
import ./pencil { Note }

//  beat    1      2      3      4    | 5      6
//  Ida     ball   rests  relays relays| keeps  rests
//  Otto    club   relays hat    rests | keeps  keeps
pub fn small_act() -> Act {
  Act {
    beats: 4,
    highest: 3,
    roles: [
      :starts(:ball), :starts(:club),
      :rests, :relays,
      :relays, :receives(:hat),
      :relays, :rests,
      :keeps, :keeps,
      :rests, :keeps,
    ],
  }
}

// Each row has a word for each beat: "3" is a throw, "3p" is a pass, and "." is a blank.
pub fn written(ida: Str, otto: Str) -> Chart {
  lower_row = otto.words().list()
  var cells: Chart = []
  for beat, word in ida.words().list() {
    cells.push(read_throw(word))
    cells.push(read_throw(lower_row[beat]))
  }

  cells
}

fn read_throw(word: Str) -> Throw? {
  Throw { height: try Height.of(try word[..1].to_int()), is_pass: word.ends_with("p") }
}

pub fn strike(from: Size, word: Str) -> Note {
  :strike(Flight { from, throw: read_throw(word) else panic("{word} isn't a throw") })
}

// The ball goes 1p 2p 2p, the club 2p 2, and the hat 2.
pub fn small_chart() -> Chart { written("1p . 2 2p . .", "2p 2p 2 . . .") }
