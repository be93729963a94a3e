import random
import ./billing { Number }
import ./composer
import ./samples { scribbled, strike, written }
import ./venues { Venue }
import ./journeys

fn nudge_on(ida: Str, otto: Str) -> Text? {
  made = composer.compose(:street, 1)
  hint_for(made, Work { throws: written(ida, otto) })?.nudge(made.act)
}

test "each reason has its own nudge" {
  expect nudge_on("1p . 2 . . .", "2p 3 1p . . .")
    == "Ida on beat 4 has just one free hand within reach."
  expect nudge_on(". . . . . .", "2p . . . . .") == "Just one throw can still reach Otto on beat 2."
  expect nudge_on(". . . . . .", ". . . . . .")
    == "Try each route for the teapot. All that fit have the same throw from Otto on beat 3."
  expect nudge_on("1p . 2p . . .", "2p . . . . .") == "Ida’s 2p on beat 3 isn’t part of this act."
  expect nudge_on("1p . 2 2 . .", "2p 3 1p . . .") is none
}

test "a nudge names the prop whose routes force the throw" {
  made = composer.compose(:street, 2)
  expect hint_for(made, Work { throws: chart.blank(made.act) })?.nudge(made.act)
    == "Try each route for the ring. All that fit have the same throw from Ida on beat 4."
}

test "whatever right throws are written, there's a hint, and no clue shows as broken" {
  set_time_limit(120s)
  var rng = random.new(1)
  for venue in Venue.all {
    for seed in 1..=5 {
      made = composer.compose(venue, seed)
      for tenths in 0..=10 {
        var throws = copy made.solution
        for edit cell in throws {
          if rng.below(10) >= tenths { cell = none }
        }

        expect_encouragement(made, throws)
      }
    }
  }
}

fn expect_encouragement(made: Puzzle, throws: Chart) {
  expect (hint_for(made, Work { throws }) is some(:forced(_))) == (throws != made.solution)
  for journey in journeys.all(made.act, throws) {
    expect journey.ending is :waits | :bows
    for clue in made.clues.filter(clue => clue.prop == journey.entrance.prop) {
      expect clue.standing(made.act, journey.flights) != :broken
    }
  }
}

fn hint_on(ida: Str, otto: Str, notes: List<Note>) -> Hint? {
  hint_for(composer.compose(:street, 1), Work { throws: written(ida, otto), notes })
}

test "wrong throws come first, and then the earliest wrong note, whenever it was taken" {
  notes = [Note.holds(9, :club), :holds(4, :ring), strike(4, "2"), :holds(3, :ring), strike(0, "2")]
  expect hint_on(". . . 1 . .", ". . . . . .", notes) is some(:mistake(_))
  expect hint_on(". . . . . .", ". . . . . .", notes) == :wrong_note(strike(4, "2"))

  // The throw hides that strike.
  expect hint_on(". . 2 . . .", ". . . . . .", notes) == :wrong_note(:holds(4, :ring))
  expect hint_on("1p . 2 2 . .", "2p 3 1p . . .", notes) is none
}

test "following the hints solves the act whatever is on it, and removes no right note" (
  venue: Venue,
  number: Number,
  seed: u16,
) {
  set_time_limit(120s)
  made = composer.compose(venue, number)
  true_journeys = journeys.all(made.act, made.solution)
  sound = scribbled(made, seed, 0)
  expect hint_for(made, sound) == hint_for(made, Work { throws: sound.throws })

  var work = scribbled(made, seed, 50)
  right_notes = work.notes.filter(note => match note {
    :strike(flight) => made.solution[flight.from] != flight.throw
    :holds(hand, prop) => journeys.prop_in(true_journeys, hand) == prop
  })

  for _ in 0..2 * work.throws.size + work.notes.size {
    hint = hint_for(made, work) else break
    work = hint.carried_out(work)
  }

  expect work.throws == made.solution and right_notes.all(note => work.notes.has(note))
}

// The hand where the prop with the fewest routes enters, of those whose routes force a blank.
fn best_entrance(made: Puzzle, throws: Chart) -> Hand? {
  var best: Hand? = none, fewest = Int.max_value()
  for entrance in made.act.entrances() {
    fitting = routes_for(made, Work { throws }, entrance)
    is_forcing = chart.written_flights(made.solution).any(flight => {
      throws[flight.from] is none and fitting.all(route => route.has(flight))
    })

    if is_forcing and fitting.size < fewest {
      best = entrance.hand
      fewest = fitting.size
    }
  }

  best
}

test "routes are a hint's last resort, and then it takes the first prop that has the fewest" {
  set_time_limit(120s)
  for bill in billing.programme() {
    made = composer.compose(bill.venue, bill.number)
    var work = Work { throws: chart.blank(made.act) }
    while hint_for(made, work) is some(:forced(step)) {
      simplest = next_step(made.act, made.clues, work.throws) else panic("there's always a step")
      if simplest.reason is :only_route(_) {
        expect step.reason is :only_route(entrance) and entrance == best_entrance(made, work.throws)
      } else {
        expect step == simplest
      }

      work = Hint.forced(step).carried_out(work)
    }

    expect work.throws == made.solution
  }
}
