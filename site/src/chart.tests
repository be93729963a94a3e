import ./samples { small_act, small_chart, written }

fn fate_of(chart: Chart, from: Hand) -> Fate? {
  fate(small_act(), chart, try flight_from(chart, from))
}

test "a throw comes down as many beats later as its number" {
  expect Flight { from: 0, throw: Throw { height: 3 } }.landing() == 6
  expect Flight { from: 0, throw: Throw { height: 3, is_pass: true } }.landing() == 7
  expect Flight { from: 3, throw: Throw { height: 1, is_pass: true } }.landing() == 4
}

test "a chart is flawless only when it's full and everything is caught" {
  expect is_flawless(small_act(), small_chart())
  expect not is_flawless(small_act(), blank(small_act()))
  expect not is_flawless(small_act(), written("1p . 2 . . .", "2p 2p 2 . . ."))
  expect not is_flawless(small_act(), written("1p . 2p 2p . .", "2p 2p 2 . . ."))
  expect not is_flawless(small_act(), [])
}

test "a throw above the act's highest is a flaw, though it's caught" {
  expect is_flawless(small_act(), written("3 . 2 2p . .", "1 1p 2 . . ."))
  expect not is_flawless(Act { ..small_act(), highest: 2 }, written("3 . 2 2p . .", "1 1p 2 . . ."))
}

test "both throws of a collision are marked, and no others" {
  chart = written("2 . . 1 . .", "2p . . . . .")
  expect fate_of(chart, 0) == :collides and fate_of(chart, 1) == :collides
  expect fate_of(chart, 6) == :caught
}

test "a throw collides with a spectator's toss" {
  expect fate_of(written("2p . . . . .", ". . . . . ."), 0) == :collides
}

test "a throw falls if its hand is resting, or if the act is over" {
  chart = written("1 . . 3 . .", ". . . . . .")
  expect fate_of(chart, 0) == :falls and fate_of(chart, 6) == :falls
}
