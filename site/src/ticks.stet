// The ticks, crosses and counts beside a puzzle's clues, and what a player may rely on from them.
import ./act { Act }
import ./chart { Chart, belongs_to, fate, is_juggleable }
import ./clues { Clue, Standing, is_true_from }
import ./journeys { Journey, is_faithful }
import ./puzzle { Puzzle }
import ./routes

// A collision in the finale may be the other throw's fault, so it holds back a tick, and gives no
// cross.
pub fn standing_of(act: Act, journey: Journey, clue: Clue) -> Standing {
  standing = clue.standing(act, journey.flights)
  if standing == :kept and journey.is_dropped() { :open } else { standing }
}

// How many of the prop's throws the clue has counted so far.
pub fn count_so_far(act: Act, journey: Journey, clue: Clue) -> Int {
  flights = journey.flights
  if clue.kind.is_about_a_catch() and journey.is_dropped() and not flights.is_empty() {
    return clues.tally(act, clue.kind, flights[..flights.size - 1])
  }

  clues.tally(act, clue.kind, flights)
}

// A prop that's dropped gets no tick, and a throw that's dropped doesn't count as a catch.
pub proof fn only_real_catches_count(act: Act, throws: Chart, journey: Journey, clue: Clue) {
  require is_faithful(act, throws, journey)

  claim if standing_of(act, journey, clue) == :kept {
    every flight in routes.flights_after(throws, journey.entrance.hand) {
      fate(act, throws, flight) == :caught
    }
  }

  claim count_so_far(act, journey, clue) == journey.flights.count(flight => {
    clue.kind.includes(act, flight)
      and (fate(act, throws, flight) == :caught or not clue.kind.is_about_a_catch())
  })
}

// Once a prop is safely home, none of its clues is left open.
pub proof fn a_bow_settles_every_clue(act: Act, throws: Chart, journey: Journey, clue: Clue) {
  require is_faithful(act, throws, journey) and act.entering(journey.entrance.hand) is not none

  claim if journey.ending == :bows { standing_of(act, journey, clue) != :open }
}

// A clue is never crossed while its own prop's throws are right, whatever else is on the chart.
pub proof fn right_throws_get_no_cross(
  puzzle: Puzzle,
  throws: Chart,
  journey: Journey,
  clue: Clue,
) {
  require puzzle.clues.has(clue) and puzzle.act.entering(journey.entrance.hand) == clue.prop
  require is_faithful(puzzle.act, throws, journey)
  require every flight in journey.flights {
    puzzle.solution.get(flight.from) == some(some(flight.throw))
  }

  claim standing_of(puzzle.act, journey, clue) != :broken

  routes.routes_are_unbroken(throws, journey.entrance.hand)
  routes.routes_are_unbroken(puzzle.solution, journey.entrance.hand)
  spec route = routes.flights_after(puzzle.solution, journey.entrance.hand)
  prove every i in 0..journey.flights.size { i < route.size and journey.flights[i] == route[i] }
  prove journey.flights.is_prefix_of(route)
  prove belongs_to(puzzle.solution, puzzle.act)
}

// A ticked clue is true, and a crossed one false, however the blanks are filled in.
pub proof fn ticks_and_crosses_are_true(
  act: Act,
  throws: Chart,
  full: Chart,
  journey: Journey,
  clue: Clue,
) {
  require is_faithful(act, throws, journey)
    and belongs_to(full, act)
    and chart.completes(full, throws)

  spec standing = standing_of(act, journey, clue)
  claim if standing == :kept { is_true_from(act, full, journey.entrance.hand, clue) }
  claim if standing == :broken { not is_true_from(act, full, journey.entrance.hand, clue) }

  routes.routes_only_grow(full, throws, journey.entrance.hand)
}

// On a chart that can be juggled, no clue is left open.
pub proof fn a_finished_chart_settles_every_clue(
  act: Act,
  throws: Chart,
  journey: Journey,
  clue: Clue,
) {
  require is_juggleable(act, throws) and is_faithful(act, throws, journey)
  require act.entering(journey.entrance.hand) is not none

  claim standing_of(act, journey, clue) != :open

  journeys.nothing_is_dropped(act, throws, throws, journey)
}
