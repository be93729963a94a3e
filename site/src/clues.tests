import ./samples { small_act, small_chart, written }

// The ball goes from Ida on beat 1 to Otto on 2, to Ida on 4, and to Otto on 6.
fn ball_tally(kind: Kind) -> Int { tally(small_act(), kind, follow(small_chart(), 0)) }

test "each kind of clue counts its own throws" {
  expect ball_tally(:whatever) == 3 and ball_tally(:crossing) == 3
  expect tally(small_act(), :crossing, follow(small_chart(), 1)) == 1
  expect ball_tally(:above(1)) == 2 and ball_tally(:above(2)) == 0
  expect ball_tally(:below(2)) == 1 and ball_tally(:below(1)) == 0
  expect ball_tally(:exactly(2)) == 2 and ball_tally(:exactly(3)) == 0
  expect ball_tally(:thrown_by(:ida)) == 2 and ball_tally(:thrown_by(:otto)) == 1
  expect ball_tally(:landing_on(3)) == 1 and ball_tally(:landing_on(2)) == 0
  expect ball_tally(:landing_in(6)) == 1 and ball_tally(:landing_in(7)) == 0
  expect ball_tally(:ending_with(:otto)) == 1 and ball_tally(:ending_with(:ida)) == 0
  expect ball_tally(:ending_from(2)) == 1 and ball_tally(:ending_from(1)) == 0
}

test "a clue is about its own prop alone" {
  never_crossed = Clue { prop: :hat, kind: :crossing, times: 0 }
  expect are_all_true(small_act(), small_chart(), [never_crossed])
  expect not are_all_true(small_act(), small_chart(), [Clue { ..never_crossed, prop: :club }])
}

fn ball_standing(kind: Kind, times: Int, chart: Chart) -> Standing {
  Clue { prop: :ball, kind, times }.standing(small_act(), follow(chart, 0))
}

test "a clue is open until its prop's route settles it" {
  halfway = written("1p . . . . .", ". 2p . . . .")
  expect ball_standing(:crossing, 1, written(". . . . . .", ". . . . . .")) == :open
  expect ball_standing(:crossing, 1, halfway) == :broken
  expect ball_standing(:crossing, 2, halfway) == :open
  expect ball_standing(:crossing, 3, halfway) == :open
  expect ball_standing(:crossing, 3, small_chart()) == :kept
  expect ball_standing(:crossing, 4, small_chart()) == :broken
}

test "a clue about a beat is broken once its prop has flown past" {
  halfway = written("1p . . . . .", ". 2p . . . .")
  expect ball_standing(:landing_on(2), 1, halfway) == :broken
  expect ball_standing(:landing_in(7), 1, halfway) == :broken
  expect ball_standing(:landing_on(4), 1, halfway) == :open
  expect ball_standing(:landing_on(2), 0, halfway) == :open
}

test "a prop that falls keeps no clue" {
  expect ball_standing(:crossing, 0, written("3 . . 3 . .", ". . . . . .")) == :open
}

test "a clue about a prop that isn't in the act is false" {
  for times in [0, 9] {
    expect not are_all_true(small_act(), small_chart(), [
      Clue { prop: :fish, kind: :crossing, times },
    ])
  }
}
