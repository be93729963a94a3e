// What a player may rely on from the ticks and crosses beside a puzzle's clues.
import ./act { Act }
import ./chart { Chart, belongs_to, is_juggleable }
import ./clues { Clue, is_true_from }
import ./journeys { Journey, is_faithful }
import ./puzzle { Puzzle }
import ./routes

// A clue is never crossed while its own prop's throws are right, whatever else is on the chart.
pub proof fn right_throws_get_no_cross(
  puzzle: Puzzle,
  throws: Chart,
  journey: Journey,
  clue: Clue,
) {
  require puzzle.clues.has(clue) and puzzle.act.entering(journey.entrance.hand) == clue.prop
  require is_faithful(puzzle.act, throws, journey)
  require every flight in journey.flights {
    puzzle.solution.get(flight.from) == some(some(flight.throw))
  }

  claim clue.standing(puzzle.act, journey.flights) != :broken

  routes.routes_are_unbroken(throws, journey.entrance.hand)
  routes.routes_are_unbroken(puzzle.solution, journey.entrance.hand)
  spec route = routes.flights_after(puzzle.solution, journey.entrance.hand)
  prove every i in 0..journey.flights.size { i < route.size and journey.flights[i] == route[i] }
  prove journey.flights.is_prefix_of(route)
  prove belongs_to(puzzle.solution, puzzle.act)
}

// A ticked clue is true, and a crossed one false, however the blanks are filled in.
pub proof fn ticks_and_crosses_are_true(
  act: Act,
  throws: Chart,
  full: Chart,
  journey: Journey,
  clue: Clue,
) {
  require is_faithful(act, throws, journey)
    and belongs_to(full, act)
    and chart.completes(full, throws)

  spec standing = clue.standing(act, journey.flights)
  claim if standing == :kept { is_true_from(act, full, journey.entrance.hand, clue) }
  claim if standing == :broken { not is_true_from(act, full, journey.entrance.hand, clue) }

  routes.routes_only_grow(full, throws, journey.entrance.hand)
}

// On a chart that can be juggled, no clue is left open.
pub proof fn a_finished_chart_settles_every_clue(
  act: Act,
  throws: Chart,
  journey: Journey,
  clue: Clue,
) {
  require is_juggleable(act, throws) and is_faithful(act, throws, journey)
  require act.entering(journey.entrance.hand) is not none

  claim clue.standing(act, journey.flights) != :open

  journeys.nothing_is_dropped(act, throws, throws, journey)
}
