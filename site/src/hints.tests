import random
import ./composer
import ./samples { written }
import ./venues { Venue }
import ./journeys

fn nudge_on(ida: Str, otto: Str) -> Text? {
  made = composer.compose(:street, 1)
  hint_for(made, written(ida, otto))?.nudge(made.act)
}

test "each reason has its own nudge" {
  expect nudge_on("1p . 2 . . .", "2p 3 1p . . .")
    == "Ida on beat 4 has just one free hand within reach."
  expect nudge_on(". . . . . .", "2p . . . . .") == "Just one throw can still reach Otto on beat 2."
  expect nudge_on(". . . . . .", ". . . . . .")
    == "Try each route for the teapot. All that fit have the same throw from Otto on beat 3."
  expect nudge_on("1p . 2p . . .", "2p . . . . .") == "Ida’s 2p on beat 3 isn’t part of this act."
  expect nudge_on("1p . 2 2 . .", "2p 3 1p . . .") is none
}

test "a nudge names the prop whose routes force the throw" {
  made = composer.compose(:street, 2)
  expect hint_for(made, chart.blank(made.act))?.nudge(made.act)
    == "Try each route for the ring. All that fit have the same throw from Ida on beat 4."
}

test "whatever right throws are written, there's a hint, and no clue shows as broken" {
  set_time_limit(120s)
  var rng = random.new(1)
  for venue in Venue.all {
    for seed in 1..=5 {
      made = composer.compose(venue, seed)
      for tenths in 0..=10 {
        var throws = copy made.solution
        for edit cell in throws {
          if rng.below(10) >= tenths { cell = none }
        }

        expect_encouragement(made, throws)
      }
    }
  }
}

fn expect_encouragement(made: Puzzle, throws: Chart) {
  expect (hint_for(made, throws) is some(:forced(_))) == (throws != made.solution)
  for journey in journeys.all(made.act, throws) {
    expect journey.ending is :waits | :bows
    for clue in made.clues.filter(clue => clue.prop == journey.entrance.prop) {
      expect clue.standing(made.act, journey.flights) != :broken
    }
  }
}
