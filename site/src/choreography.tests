import ./chart { Chart }
import ./samples { small_act, small_chart, written }
import ./composer

fn score_of(throws: Chart) -> Score {
  Score { act: small_act(), journeys: journeys.all(small_act(), throws) }
}

fn place_of(score: Score, prop: Int, time: F64) -> Point {
  score.pose(score.journeys[prop], time).at
}

test "a prop is in the hand that the chart says, on each of its beats" {
  score = score_of(small_chart())
  stops = [
    (0.0, Juggler.ida, Grip.right),
    (1.0, :otto, :left),
    (3.0, :ida, :left),
    (5.0, :otto, :left),
  ]
  for (time, juggler, grip) in stops {
    expect place_of(score, 0, time).distance_to(score.palm(juggler, grip, time)) < 16.0
  }
}

test "in the largest acts too, each prop is in the hand or on the head that the chart says" {
  set_time_limit(120s)
  for seed in 1..=3 {
    made = composer.compose(:circus, seed)
    score = Score { act: made.act, journeys: journeys.all(made.act, made.solution) }
    for prop, journey in score.journeys {
      for hand in [journey.entrance.hand] + journey.flights.map(flight => flight.landing()) {
        (beat, juggler) = (hand / 2, Juggler.all[hand % 2])
        grip = if beat == 12 { Grip.head } else { [Grip.right, :left][beat % 2] }
        time = F64(beat)
        expect place_of(score, prop, time).distance_to(score.palm(juggler, grip, time)) < 16.0
      }
    }
  }
}

test "a tossed prop starts in the audience" {
  score = score_of(small_chart())
  expect place_of(score, 2, curtain_up).y > floor
  expect place_of(score, 2, 2.0).distance_to(score.palm(:otto, :right, 2.0)) < 16.0
}

test "a greater number flies higher" {
  peaks = ["1p", "2", "3"].map(number => {
    flight = chart.flight_from(written("{number} . . . . .", ". . . . . ."), 0) else panic("blank")
    score_of(small_chart()).in_flight(flight, catch_time(flight.landing()) / 2.0).at.y
  })

  expect peaks[0] > peaks[1] > peaks[2]
}

test "what collides or falls ends up on the floor" {
  score = score_of(written("2 . . . . .", "2p . 3p . . ."))
  for prop in 0..3 {
    expect place_of(score, prop, score.curtain_down()).y == floor - 10.0
  }

  expect score.crashes(1.0).is_empty() and not score.crashes(1.7).is_empty()
  expect score.mood(1.0) == :ready and score.mood(2.0) == :dismayed
}

test "only a clean act ends in a flourish" {
  score = score_of(small_chart())
  expect score.mood(4.0) == :ready and score.mood(score.curtain_down()) == :beaming
}

fn expect_no_prop_to_jump_or_leave(score: Score) {
  for journey in score.journeys {
    var time = curtain_up, before = score.pose(journey, time).at
    while time < score.curtain_down() {
      time += 0.02
      now = score.pose(journey, time).at
      expect before.distance_to(now) < 15.0
      expect now.x.abs() < 260.0 and 15.0 < now.y < 280.0
      before = now
    }
  }
}

test "whatever is written, no prop jumps or leaves the stage" (numbers: [act.Throw?; 12]) {
  set_time_limit(120s)
  expect_no_prop_to_jump_or_leave(score_of(List.filled_by(12, hand => {
    if small_act().must_throw(hand) { numbers[hand] } else { none }
  })))
}

test "no prop jumps or leaves the stage in the largest acts" {
  for seed in 1..=5 {
    made = composer.compose(:circus, seed)
    expect_no_prop_to_jump_or_leave(Score {
      act: made.act,
      journeys: journeys.all(made.act, made.solution),
    })
  }
}
