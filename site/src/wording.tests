import ./act { Act }
import ./clues { Kind }
import ./props { Juggler }
import ./reader

fn said(kind: Kind, times: Int) -> Text { sentence(Clue { prop: :teapot, kind, times }) }

test "each kind of clue has its sentence" {
  expect said(:crossing, 2) == "The teapot crossed over twice."
  expect said(:crossing, 0) == "The teapot never crossed over."
  expect said(:above(3), 0) == "The teapot never flew higher than 3."
  expect said(:below(2), 0) == "The teapot never flew lower than 2."
  expect said(:whatever, 4) == "The teapot was thrown four times."
  expect said(:exactly(2), 1) == "The teapot flew a 2 just once."
  expect said(:thrown_by(:otto), 0) == "The teapot was never thrown by Otto."
  expect said(:ending_with(:ida), 1) == "The teapot was with Ida in the finale."
  expect said(:ending_from(4), 1) == "The teapot was sent into the finale with a 4."
}

test "beats are counted from 1" {
  expect said(:landing_on(4), 1) == "The teapot was caught on beat 5."
  expect said(:landing_in(5), 1) == "The teapot was caught by Otto on beat 3."
  expect throw_name(Flight { from: 2, throw: Throw { height: 3, is_pass: true } })
    == "Ida’s 3p on beat 2"
}

test "counts are spelled out up to ten" {
  expect [3, 4, 5, 6, 7, 8, 9, 10, 11].map(spelled)
    == ["three", "four", "five", "six", "seven", "eight", "nine", "ten", "11"]
}

type Throws = List<Throw> where 1 <= it.size <= 12

test "on any route, a sentence is true just when its clue is" (throws: Throws, first: Juggler) {
  var flights = List<Flight>(), from = Int(first)
  for throw in throws {
    flights.push(Flight { from, throw })
    from = Flight { from, throw }.landing()
  }

  // The finale begins with the last catch.
  act = Act { beats: beat_of(from), highest: 5, roles: [] }
  route = flights.map(flight => reader.Leg { from: flight.from, to: flight.landing() })
  for (kind, most) in kinds_up_to(from + 2) {
    for times in 0..=most {
      is_true = clues.tally(act, kind, flights) == times
      expect reader.is_true_of(said(kind, times), route) == is_true
    }
  }
}

// Each kind of clue, with the most times that it could happen in twelve throws.
fn kinds_up_to(last_hand: Hand) -> List<(Kind, Int)> {
  var kinds: List<(Kind, Int)> = [(:whatever, 12), (:crossing, 12)]
  for who in Juggler.all {
    kinds.extend([(:thrown_by(who), 12), (:ending_with(who), 1)])
  }

  for height in 1..=5 {
    kinds.extend([(:above(height), 12), (:below(height), 12), (:exactly(height), 12)])
    kinds.push((:ending_from(height), 1))
  }

  for hand in 0..=last_hand {
    kinds.extend([(:landing_in(hand), 1), (:landing_on(beat_of(hand)), 1)])
  }

  kinds
}

test "the clues that need a catch are those whose sentences speak of one" {
  for (kind, _) in kinds_up_to(1) {
    words = said(kind, 1)
    expect kind.is_about_a_catch() == (words.contains("caught") or words.contains("finale"))
  }
}
