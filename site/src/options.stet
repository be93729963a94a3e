// The throws that are still possible in each cell, and searches among them. Each claim here says
// that a real solution is never overlooked, so a search that finds nothing is a true dead end.
import ./act { Act, Flight, Hand, Throw }
import ./chart { Chart, completes, is_juggleable, lands_in }
import ./clues { Clue, is_true_from }
import ./routes { flights_after }

// There's a list of throws for each hand.
pub type Options = List<List<Throw>>

pub spec fn allows(options: Options, chart: Chart) -> Bool {
  options.size == chart.size and every hand, cell in chart {
    if cell is some(throw) { options[hand].has(throw) }
  }
}

// A written throw is its cell's only option. A blank may throw to any hand that's still waiting.
pub spec fn is_open(act: Act, partial: Chart, flight: Flight) -> Bool {
  cell = partial.get(flight.from) else return false
  if cell is some(throw) { return throw == flight.throw }
  act.has_room_for(flight)
    and act.must_catch(flight.landing())
    and not chart.is_fed(partial, flight.landing())
}

pub spec fn offers(options: Options, flight: Flight) -> Bool {
  flight.from < options.size and options[flight.from].has(flight.throw)
}

pub spec fn has_no_repeats<T: Equal>(items: [T]) -> Bool {
  every later in 0..items.size {
    every earlier in 0..later { items[earlier] != items[later] }
  }
}

// Whether these are the open throws, each listed once.
pub spec fn are_options_for(act: Act, partial: Chart, options: Options) -> Bool {
  options.size == partial.size
    and (every throws in options { has_no_repeats(throws) })
    and every flight: Flight { offers(options, flight) == is_open(act, partial, flight) }
}

pub fn options_for(act: Act, partial: Chart) -> Options {
  claim are_options_for(act, partial, result)
  claim every full: Chart {
    if is_juggleable(act, full) and completes(full, partial) { allows(result, full) }
  }

  var options: Options = []
  for from, cell in partial {
    invariant options.size == from and every throws in options { has_no_repeats(throws) }
    invariant every flight: Flight {
      offers(options, flight) == (flight.from < from and is_open(act, partial, flight))
    }

    invariant every full: Chart {
      if is_juggleable(act, full) and completes(full, partial) { allows(options, full[..from]) }
    }

    options.push(if cell is some(throw) { [throw] } else { open_throws(act, partial, from) })
  }

  options
}

fn open_throws(act: Act, partial: Chart, from: Size) -> List<Throw> {
  require from < partial.size and partial[from] is none

  claim has_no_repeats(result)
  claim every throw: Throw {
    result.has(throw) == is_open(act, partial, Flight { from, throw })
  }

  claim every full: Chart {
    if is_juggleable(act, full) and completes(full, partial) and full[from] is some(throw) {
      result.has(throw)
    }
  }

  if not act.must_throw(from) { return [] }
  act.throws().filter(throw => {
    landing = Flight { from, throw }.landing()
    act.must_catch(landing) and not chart.is_fed(partial, landing)
  })
}

pub fn without(options: Options, flight: Flight) -> Options {
  require flight.from < options.size

  claim result.size == options.size
  claim every other: Flight {
    offers(result, other) == (offers(options, other) and other != flight)
  }

  claim every full: Chart {
    if allows(options, full) and full[flight.from] != flight.throw { allows(result, full) }
  }

  var fewer = options
  fewer[flight.from].retain(throw => throw != flight.throw)
  fewer
}

// The options that come down in this hand.
pub fn flights_into(options: Options, hand: Hand) -> List<Flight> {
  claim every flight: Flight {
    result.has(flight) == (offers(options, flight) and flight.landing() == hand)
  }

  claim if every throws in options { has_no_repeats(throws) } { has_no_repeats(result) }

  claim every from, throws in options {
    every throw in throws {
      if Flight { from, throw }.landing() == hand { not result.is_empty() }
    }
  }

  var flights = List<Flight>()
  for from, throws in options {
    invariant are_gathered(options, hand, from, [], flights)

    for at, throw in throws {
      invariant are_gathered(options, hand, from, throws[..at], flights)

      if Flight { from, throw }.landing() == hand { flights.push(Flight { from, throw }) }
    }
  }

  flights
}

// Whether these are the options into the hand from every cell before `from`, and from that one's
// `tried` throws.
spec fn are_gathered(
  options: Options,
  hand: Hand,
  from: Int,
  tried: [Throw],
  flights: [Flight],
) -> Bool {
  (every flight: Flight {
    flights.has(flight)
      == (offers(options, flight)
        and flight.landing() == hand
        and (flight.from < from or (flight.from == from and tried.has(flight.throw))))
  }) and if every throws in options { has_no_repeats(throws) } { has_no_repeats(flights) }
}

// Finds some way for the object in `hand` to reach the finale, such that its throws from here on
// add up to what each clue says.
pub fn find_route(act: Act, options: Options, hand: Hand, owed: [Clue]) -> List<Flight>? {
  decreases max(0, options.size - hand)

  claim if options.size == act.hands() and result is some(route) {
    is_fitting_route(act, options, hand, owed, route)
  }

  claim every route: List<Flight> {
    if is_fitting_route(act, options, hand, owed, route) { result is not none }
  }

  claim every full: Chart {
    if is_way_on(act, options, full, hand, owed) { result is not none }
  }

  prove every full: Chart {
    if is_way_on(act, options, full, hand, owed) {
      is_fitting_route(act, options, hand, owed, flights_after(full, hand))
    }
  } by {
    solutions_have_routes(act, options, full, hand)
  }

  if owed.any(clue => clue.times < 0) { return none }
  if hand >= options.size or not act.must_throw(hand) {
    return if owed.all(clue => clue.times == 0) { [] } else { none }
  }

  for at, throw in options[hand] {
    invariant every route: List<Flight> {
      if is_fitting_route(act, options, hand, owed, route) {
        not options[hand][..at].has(route[0].throw)
      }
    }

    flight = Flight { from: hand, throw }
    rest = owed.map(clue => left_after(act, clue, flight))
    prove every route: List<Flight> {
      if is_fitting_route(act, options, hand, owed, route) and route[0].throw == throw {
        is_fitting_route(act, options, flight.landing(), rest, route[1..])
      }
    } by {
      prove route == [flight] + route[1..]
    }

    if find_route(act, options, flight.landing(), rest) is some(route) { return [flight] + route }
  }

  none
}

// Whether these throws carry an object from this hand to one that doesn't throw it on.
pub spec fn is_route(act: Act, hand: Hand, route: [Flight]) -> Bool {
  first = route.first() else return not act.must_throw(hand)
  act.must_throw(hand) and first.from == hand and is_route(act, first.landing(), route[1..])
}

pub spec fn is_fitting_route(
  act: Act,
  options: Options,
  hand: Hand,
  owed: [Clue],
  route: [Flight],
) -> Bool {
  is_route(act, hand, route)
    and (every flight in route { offers(options, flight) })
    and every clue in owed {
      route.count(flight => clue.kind.includes(act, flight)) == clue.times
    }
}

pub spec fn is_way_on(act: Act, options: Options, full: Chart, hand: Hand, owed: [Clue]) -> Bool {
  is_juggleable(act, full)
    and allows(options, full)
    and every clue in owed { is_true_from(act, full, hand, clue) }
}

// What a clue still asks for, once this throw has been made.
fn left_after(act: Act, clue: Clue, flight: Flight) -> Clue {
  if clue.kind.includes(act, flight) { Clue { ..clue, times: clue.times - 1 } } else { clue }
}

pub proof fn solutions_have_routes(act: Act, options: Options, full: Chart, hand: Hand) {
  require is_juggleable(act, full) and allows(options, full)
  decreases max(0, full.size - hand)

  claim is_route(act, hand, flights_after(full, hand))
  claim flights_after(full, hand).size <= max(0, full.size - hand)
  claim every flight in flights_after(full, hand) { offers(options, flight) }

  if chart.flight_from(full, hand) is some(flight) {
    solutions_have_routes(act, options, full, flight.landing())
  }
}
