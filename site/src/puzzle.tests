import ./act { Role }
import ./composer
import ./props { Prop }

test "no puzzle has a clue about a prop that isn't in its act" {
  made = composer.compose(:street, 1)
  expect Puzzle.of(made.act, made.clues) is not none
  for times in [9, 0] {
    expect Puzzle.of(made.act, made.clues + [Clue { prop: :fish, kind: :crossing, times }]) is none
  }
}

test "no puzzle has two props of one name" {
  for second in [Prop.ball, :club] {
    roles: List<Role> = [:starts(:ball), :rests, :relays, :receives(second), :keeps, :keeps]
    given = [Clue { prop: second, kind: :crossing, times: 0 }]
    expect (Puzzle.of(Act { beats: 2, highest: 1, roles }, given) is none) == (second == :ball)
  }
}

test "no puzzle stops a prop before its finale, or throws one during it" {
  roles: List<Role> = [:starts(:ball), :rests, :keeps, :rests]
  for beats in 0..=2 {
    expect (Puzzle.of(Act { beats, highest: 1, roles }, []) is not none) == (beats == 1)
  }
}
