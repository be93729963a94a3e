import ./samples { small_chart, written }

fn landings(chart: Chart, start: Hand) -> List<Hand> {
  follow(chart, start).map(flight => flight.landing())
}

test "each prop is followed to the finale" {
  expect landings(small_chart(), 0) == [3, 6, 11]
  expect landings(small_chart(), 1) == [4, 8]
  expect landings(small_chart(), 5) == [9]
}

test "a route stops at a blank, or off the end of the chart" {
  expect landings(written("1p . 2 2p . .", "2p . 2 . . ."), 0) == [3]
  expect landings(written("3 . . 3 . .", ". . . . . ."), 0) == [6, 12]
  expect landings(written("3 . . 3 . .", ". . . . . ."), 1) == []
}
