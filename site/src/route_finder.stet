// The routes that a prop could still take, given the player's throws and notes.
import ./act { Act, Entrance, Flight, Hand, Throw, are_rising, is_lower }
import ./chart { Chart, completes, fate, flight_from, lands_in }
import ./clues
import ./deduction { is_open_route }
import ./options { Options, has_no_repeats, is_route, offers }
import ./pencil { Work, is_wrong }
import ./puzzle { Puzzle }
import ./routes { Route, flights_after, visits }

// What it means for a route to fit.
pub spec fn fits(puzzle: Puzzle, work: Work, entrance: Entrance, route: [Flight]) -> Bool {
  act = puzzle.act
  is_route(act, entrance.hand, route)
    and (every flight in route { is_clear(act, work, flight) })
    and (every clue in puzzle.clues {
      if clue.prop == entrance.prop {
        route.count(flight => clue.kind.includes(act, flight)) == clue.times
      }
    })
    // It visits every hand that's pencilled with this prop, and none that's pencilled with another.
    and every note in work.notes {
      if note is :holds(hand, prop) {
        (prop == entrance.prop) == any flight in route { flight.landing() == hand }
      }
    }
}

// It's the written throw, or one that isn't struck out of a blank circle. It lands in a hand that
// catches, which a rest or an entrance doesn't, and where no other written throw lands.
pub spec fn is_clear(act: Act, work: Work, flight: Flight) -> Bool {
  is_allowed = match flight_from(work.throws, flight.from) {
    some(written) => flight == written
    none => not work.notes.has(:strike(flight))
  }

  is_allowed
    and act.has_room_for(flight)
    and act.must_catch(flight.landing())
    and every other in 0..work.throws.size {
      other == flight.from or not lands_in(work.throws, other, flight.landing())
    }
}

// Routes are ordered throw by throw.
pub spec fn comes_before(one: [Flight], other: [Flight]) -> Bool {
  claim if result { one != other }

  if one.is_empty() or other.is_empty() { return false }
  if one[0] == other[0] { return comes_before(one[1..], other[1..]) }
  is_lower(one[0].throw, other[0].throw)
}

pub spec fn are_in_order(listed: [Route]) -> Bool {
  every later in 0..listed.size {
    every earlier in 0..later { comes_before(listed[earlier], listed[later]) }
  }
}

pub fn routes_for(puzzle: Puzzle, work: Work, entrance: Entrance) -> List<Route> {
  claim every route: Route { result.has(route) == fits(puzzle, work, entrance, route) }
  claim has_no_repeats(result) and are_in_order(result)

  act = puzzle.act
  options = List.filled_by(act.hands(), from => clear_throws(act, work, from))
  about_it = puzzle.clues.filter(clue => clue.prop == entrance.prop)
  routes_from(act, options, entrance.hand).filter(route => {
    about_it.all(clue => clues.tally(act, clue.kind, route) == clue.times)
      and work.notes.all(note => match note {
        :strike(_) => true
        :holds(hand, prop) =>
          (prop == entrance.prop) == route.any(flight => flight.landing() == hand)
      })
  })
}

fn clear_throws(act: Act, work: Work, from: Size) -> List<Throw> {
  claim every throw: Throw {
    result.has(throw) == is_clear(act, work, Flight { from, throw })
  }

  claim are_rising(result)

  if not act.must_throw(from) { return [] }
  written = flight_from(work.throws, from)
  act.throws().filter(throw => {
    flight = Flight { from, throw }
    (written is none or written == flight)
      and not work.is_struck(flight)
      and fate(act, work.throws, flight) == :caught
  })
}

// Every way on from this hand, by these throws.
fn routes_from(act: Act, options: Options, from: Hand) -> List<Route> {
  require options.size == act.hands()
  proved require every throws in options { are_rising(throws) }
  decreases max(0, options.size - from)

  claim every route: Route { result.has(route) == is_way(act, options, from, route) }
  claim are_in_order(result)

  if not act.must_throw(from) { return [[]] }
  var found = List<Route>()
  for at, throw in options[from] {
    // What's found is every way that begins with an earlier throw, so the next ones come after it.
    invariant are_in_order(found)
    invariant every route: Route {
      found.has(route)
        == (is_way(act, options, from, route) and options[from][..at].has(route[0].throw))
    }

    flight = Flight { from, throw }
    found.append(led_by(flight, routes_from(act, options, flight.landing())))
  }

  found
}

spec fn is_way(act: Act, options: Options, from: Hand, route: [Flight]) -> Bool {
  is_route(act, from, route) and every flight in route { offers(options, flight) }
}

fn led_by(flight: Flight, rests: [Route]) -> List<Route> {
  claim every route: Route {
    result.has(route) == (route.first() == flight and rests.has(route[1..]))
  }

  claim if are_in_order(rests) { are_in_order(result) }

  rests.map(rest => [flight] + rest)
}

// While the throws and notes are right, the prop's true route is among those that fit.
pub proof fn the_true_route_fits(puzzle: Puzzle, work: Work, entrance: Entrance) {
  require puzzle.act.entering(entrance.hand) == entrance.prop
  require completes(puzzle.solution, work.throws) and pencil.are_in_place(work.notes, puzzle.act)
  require every note in work.notes { work.hides(note) or not is_wrong(puzzle, note) }

  claim fits(puzzle, work, entrance, flights_after(puzzle.solution, entrance.hand))

  spec (act, full) = (puzzle.act, puzzle.solution)
  spec route = flights_after(full, entrance.hand)
  options.solutions_have_routes(act, options.options_for(act, work.throws), full, entrance.hand)
  routes.routes_are_unbroken(full, entrance.hand)
  routes.visits_are_landings(full, entrance.hand)
  prove every flight in route { is_clear(act, work, flight) }
  prove every other in 0..act.hands() {
    every hand: Hand {
      if other != entrance.hand and act.entering(other) is not none {
        not (visits(full, entrance.hand, hand) and visits(full, other, hand))
      }
    }
  } by {
    routes.props_never_meet(act, full, entrance.hand, other, hand)
  }
}

// With right throws and no notes, these are the routes that the deduction goes by.
pub proof fn fitting_routes_are_open(puzzle: Puzzle, throws: Chart, entrance: Entrance) {
  require puzzle.act.entering(entrance.hand) == entrance.prop and completes(puzzle.solution, throws)

  claim every route: Route {
    fits(puzzle, Work { throws }, entrance, route)
      == is_open_route(puzzle.act, puzzle.clues, throws, entrance.hand, route)
  }

  prove every flight: Flight {
    is_clear(puzzle.act, Work { throws }, flight) == options.is_open(puzzle.act, throws, flight)
  }
}
