// The routes that a prop could still take, given the player's throws and notes.
import ./act { Act, Entrance, Flight, Hand, Throw }
import ./chart { fate, flight_from, lands_in }
import ./clues { Clue }
import ./options { Options, has_no_repeats, is_route, offers }
import ./pencil { Work }
import ./puzzle { Puzzle }

pub type Route = List<Flight>

// What it means for a route to fit.
pub spec fn fits(puzzle: Puzzle, work: Work, entrance: Entrance, route: [Flight]) -> Bool {
  act = puzzle.act
  is_route(act, entrance.hand, route)
    and (every flight in route { is_clear(act, work, flight) })
    and (every clue in puzzle.clues {
      if clue.prop == entrance.prop {
        route.count(flight => clue.kind.includes(act, flight)) == clue.times
      }
    })
    // It visits every hand that's pencilled with this prop, and none that's pencilled with another.
    and every note in work.notes {
      if note is :holds(hand, prop) {
        (prop == entrance.prop) == any flight in route { flight.landing() == hand }
      }
    }
}

// It's the written throw, or one that isn't struck out of a blank circle. It lands in a hand that
// catches, which a rest or an entrance doesn't, and where no other written throw lands.
pub spec fn is_clear(act: Act, work: Work, flight: Flight) -> Bool {
  is_allowed = match flight_from(work.throws, flight.from) {
    some(written) => flight == written
    none => not work.notes.has(:strike(flight))
  }

  is_allowed
    and act.has_room_for(flight)
    and act.must_catch(flight.landing())
    and every other in 0..work.throws.size {
      other == flight.from or not lands_in(work.throws, other, flight.landing())
    }
}

// They're in order throw by throw: lower first, and then plain before pass.
pub fn routes_for(puzzle: Puzzle, work: Work, entrance: Entrance) -> List<Route> {
  claim every route: Route { result.has(route) == fits(puzzle, work, entrance, route) }
  claim has_no_repeats(result)

  act = puzzle.act
  options = List.filled_by(act.hands(), from => clear_throws(act, work, from))
  about_it = puzzle.clues.filter(clue => clue.prop == entrance.prop)
  routes_from(act, options, entrance.hand).filter(route => {
    about_it.all(clue => clues.tally(act, clue.kind, route) == clue.times)
      and work.notes.all(note => match note {
        :strike(_) => true
        :holds(hand, prop) =>
          (prop == entrance.prop) == route.any(flight => flight.landing() == hand)
      })
  })
}

fn clear_throws(act: Act, work: Work, from: Size) -> List<Throw> {
  claim every throw: Throw {
    result.has(throw) == is_clear(act, work, Flight { from, throw })
  }

  claim has_no_repeats(result)

  if not act.must_throw(from) { return [] }
  written = flight_from(work.throws, from)
  act.throws().filter(throw => {
    flight = Flight { from, throw }
    (written is none or written == flight)
      and not work.is_struck(flight)
      and fate(act, work.throws, flight) == :caught
  })
}

// Every way on from this hand, by these throws.
fn routes_from(act: Act, options: Options, from: Hand) -> List<Route> {
  require options.size == act.hands()
  decreases max(0, options.size - from)

  claim every route: Route {
    result.has(route)
      == (is_route(act, from, route) and every flight in route { offers(options, flight) })
  }

  claim if every throws in options { has_no_repeats(throws) } { has_no_repeats(result) }

  if not act.must_throw(from) { return [[]] }
  var found = List<Route>()
  for throw in options[from] {
    flight = Flight { from, throw }
    for rest in routes_from(act, options, flight.landing()) { found.push([flight] + rest) }
  }

  found
}
