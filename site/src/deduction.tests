import ./act { Throw }
import ./samples { small_act, small_chart, written }

const hat_stays = Clue { prop: :hat, kind: :crossing, times: 0 }

test "with no clues, nothing is forced on a blank chart" {
  expect next_step(small_act(), [], chart.blank(small_act())) is none
}

test "a throw with one free hand in reach is forced" {
  step = next_step(small_act(), [], written("1p . 2 . . .", "2p 2p 2 . . ."))
  expect step == Step {
    flight: Flight { from: 6, throw: Throw { height: 2, is_pass: true } },
    reason: :only_landing,
  }
}

test "a hand that only one throw can reach forces that throw" {
  step = next_step(small_act(), [], written("2 . . . . .", ". . . . . ."))
  expect step
    == Step { flight: Flight { from: 1, throw: Throw { height: 1 } }, reason: :only_thrower }
}

test "a prop's clues force the throw that all of its routes share" {
  low_hat = Clue { prop: :hat, kind: :above(2), times: 0 }
  step = next_step(small_act(), [hat_stays, low_hat], chart.blank(small_act()))
  expect step
    == Step { flight: Flight { from: 5, throw: Throw { height: 2 } }, reason: :only_route(5) }
}

test "deduction stops where a guess would be needed" {
  expect deduce(small_act(), [hat_stays], chart.blank(small_act())) == chart.blank(small_act())
}

test "enough clues give the whole chart" {
  given = [
    hat_stays,
    Clue { prop: :hat, kind: :above(2), times: 0 },
    Clue { prop: :ball, kind: :crossing, times: 3 },
    Clue { prop: :ball, kind: :exactly(2), times: 2 },
  ]
  expect deduce(small_act(), given, chart.blank(small_act())) == small_chart()
}
