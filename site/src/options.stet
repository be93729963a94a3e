// The throws that are still possible in each cell, and searches among them. Each claim here says
// that a real solution is never overlooked, so a search that finds nothing is a true dead end.
import ./act { Act, Flight, Hand, Throw }
import ./chart { Chart, completes, is_juggleable, lands_in }
import ./clues { Clue, is_true_from }

// There's a list of throws for each hand.
pub type Options = List<List<Throw>>

pub spec fn allows(options: Options, chart: Chart) -> Bool {
  options.size == chart.size and every hand, cell in chart {
    if cell is some(throw) { options[hand].has(throw) }
  }
}

// A written throw is its cell's only option. A blank may throw to any hand that's still waiting.
pub fn options_for(act: Act, partial: Chart) -> Options {
  claim every full: Chart {
    if is_juggleable(act, full) and completes(full, partial) { allows(result, full) }
  }

  var options: Options = []
  for from, cell in partial {
    invariant every full: Chart {
      if is_juggleable(act, full) and completes(full, partial) { allows(options, full[..from]) }
    }

    options.push(if cell is some(throw) { [throw] } else { open_throws(act, partial, from) })
  }

  options
}

fn open_throws(act: Act, partial: Chart, from: Size) -> List<Throw> {
  require from < partial.size and partial[from] is none

  claim every full: Chart {
    if is_juggleable(act, full) and completes(full, partial) and full[from] is some(throw) {
      result.has(throw)
    }
  }

  if not act.must_throw(from) { return [] }
  act.throws().filter(throw => {
    landing = Flight { from, throw }.landing()
    act.must_catch(landing) and not chart.is_fed(partial, landing)
  })
}

pub fn without(options: Options, flight: Flight) -> Options {
  require flight.from < options.size

  claim every full: Chart {
    if allows(options, full) and full[flight.from] != flight.throw { allows(result, full) }
  }

  var fewer = options
  fewer[flight.from].retain(throw => throw != flight.throw)
  fewer
}

// The options that come down in this hand.
pub fn flights_into(options: Options, hand: Hand) -> List<Flight> {
  claim every from, throws in options {
    every throw in throws {
      if Flight { from, throw }.landing() == hand { not result.is_empty() }
    }
  }

  var flights = List<Flight>()
  for from, throws in options {
    for throw in throws {
      if Flight { from, throw }.landing() == hand { flights.push(Flight { from, throw }) }
    }
  }

  flights
}

// Finds some way for the object in `hand` to reach the finale, such that its throws from here on
// add up to what each clue says. The flights are listed from last to first.
pub fn find_route(act: Act, options: Options, hand: Hand, owed: [Clue]) -> List<Flight>? {
  decreases max(0, options.size - hand)

  claim every full: Chart {
    if is_way_on(act, options, full, hand, owed) { result is not none }
  }

  if owed.any(clue => clue.times < 0) { return none }
  if hand >= options.size or not act.must_throw(hand) {
    return if owed.all(clue => clue.times == 0) { [] } else { none }
  }

  for throw in options[hand] {
    flight = Flight { from: hand, throw }
    rest = owed.map(clue => left_after(act, clue, flight))
    if find_route(act, options, flight.landing(), rest) is some(route) { return route + [flight] }
  }

  none
}

pub spec fn is_way_on(act: Act, options: Options, full: Chart, hand: Hand, owed: [Clue]) -> Bool {
  is_juggleable(act, full)
    and allows(options, full)
    and every clue in owed { is_true_from(act, full, hand, clue) }
}

// What a clue still asks for, once this throw has been made.
fn left_after(act: Act, clue: Clue, flight: Flight) -> Clue {
  if clue.kind.includes(act, flight) { Clue { ..clue, times: clue.times - 1 } } else { clue }
}
