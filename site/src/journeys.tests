import ./samples { small_act, small_chart, written }

// These are the ball's, the club's and the hat's.
fn endings(throws: Chart) -> List<Ending> {
  all(small_act(), throws).map(journey => journey.ending)
}

test "every prop takes a bow on a good chart, and waits on a blank one" {
  expect endings(small_chart()) == [:bows, :bows, :bows]
  expect endings(chart.blank(small_act())) == [:waits, :waits, :waits]
}

test "both props of a collision go no further" {
  throws = written("2 . 2 . . .", "2p . 2 . . .")
  expect endings(throws) == [:collides, :collides, :bows]
  expect all(small_act(), throws).map(journey => journey.flights.size) == [1, 1, 1]
  expect prop_in(all(small_act(), throws), 4) is none
  expect prop_in(all(small_act(), throws), 8) is none
}

test "a throw into a spectator's toss brings both props down" {
  expect endings(written("2p . . . . .", ". . 2 . . .")) == [:collides, :waits, :collides]
}

test "a prop falls at a resting hand" {
  expect endings(written("1 . . . . .", ". . . . . .")) == [:falls, :waits, :waits]
}

test "a hand's prop is known once throws lead there from an entrance" {
  journeys = all(small_act(), written("1p . 2 . . .", ". 2p . . . ."))
  expect [0, 3, 6].all(hand => prop_in(journeys, hand) == :ball)
  expect prop_in(journeys, 5) == :hat
  expect prop_in(journeys, 4) is none and prop_in(journeys, 8) is none
}
