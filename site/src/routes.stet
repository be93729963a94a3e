// Following one object through a chart, from throw to throw.
import ./act { Act, Flight, Hand, beat_of, is_well_formed }
import ./chart { Chart, completes, flight_from, is_juggleable, lands_in }

// The throws that carry one object, in order of time.
pub type Route = List<Flight>

pub spec fn flights_after(chart: Chart, hand: Hand) -> [Flight] {
  decreases max(0, chart.size - hand)

  flight = flight_from(chart, hand) else return []
  [flight] + flights_after(chart, flight.landing())
}

// The throws that carry an object on from this hand, as far as they've been written.
pub fn follow(chart: Chart, start: Hand) -> Route {
  claim result == flights_after(chart, start)
  claim every hand: Hand {
    visits(chart, start, hand) == (hand == start or result.any(flight => flight.landing() == hand))
  }

  proof visits_are_landings(chart, start)
  var flights = List<Flight>(), hand = start
  loop {
    invariant flights + flights_after(chart, hand) == flights_after(chart, start)

    flight = flight_from(chart, hand) else return flights
    flights.push(flight)
    hand = flight.landing()
  }
}

// Whether the object that's in `start` is ever in `hand`.
pub spec fn visits(chart: Chart, start: Hand, hand: Hand) -> Bool {
  decreases max(0, chart.size - start)

  if start == hand { return true }
  flight = flight_from(chart, start) else return false
  visits(chart, flight.landing(), hand)
}

// No object vanishes: whatever is thrown ends the act in a hand that holds it for the bow.
pub proof fn nothing_vanishes(act: Act, chart: Chart, start: Hand) {
  require is_juggleable(act, chart) and act.must_throw(start)
  decreases chart.size - start

  claim flights_after(chart, start).last() is some(last) and act.roles.get(last.landing()) == :keeps
  claim if is_well_formed(act) {
    flights_after(chart, start).last() is some(last) and act.is_finale(last.landing())
  }

  if flight_from(chart, start) is some(flight) and act.must_throw(flight.landing()) {
    nothing_vanishes(act, chart, flight.landing())
  }
}

// Two props are never in one hand on the same beat.
pub proof fn props_never_meet(act: Act, chart: Chart, one: Hand, other: Hand, hand: Hand) {
  require is_juggleable(act, chart) and one != other
  require act.entering(one) is not none and act.entering(other) is not none
  decreases hand

  claim not (visits(chart, one, hand) and visits(chart, other, hand))

  arrives_by_a_throw(chart, one, hand)
  arrives_by_a_throw(chart, other, hand)
  prove every from in 0..hand {
    not (visits(chart, one, from) and visits(chart, other, from))
  } by {
    props_never_meet(act, chart, one, other, from)
  }
}

proof fn arrives_by_a_throw(chart: Chart, start: Hand, hand: Hand) {
  decreases max(0, chart.size - start)

  claim if start != hand and visits(chart, start, hand) {
    any from in 0..hand { visits(chart, start, from) and lands_in(chart, from, hand) }
  }

  if flight_from(chart, start) is some(flight) { arrives_by_a_throw(chart, flight.landing(), hand) }
}

pub proof fn visits_are_landings(chart: Chart, start: Hand) {
  decreases max(0, chart.size - start)

  claim every hand: Hand {
    visits(chart, start, hand)
      == (hand == start or any flight in flights_after(chart, start) { flight.landing() == hand })
  }

  if flight_from(chart, start) is some(flight) { visits_are_landings(chart, flight.landing()) }
}

// Writing more throws only carries an object further along the route that it had.
pub proof fn routes_only_grow(full: Chart, partial: Chart, start: Hand) {
  require completes(full, partial)
  decreases max(0, partial.size - start)

  claim flights_after(partial, start).is_prefix_of(flights_after(full, start))
  claim every hand: Hand {
    if visits(partial, start, hand) { visits(full, start, hand) }
  }

  if flight_from(partial, start) is some(flight) {
    routes_only_grow(full, partial, flight.landing())
  }
}

// A route is made of written throws, each from the hand that the last came down in.
pub proof fn routes_are_unbroken(chart: Chart, start: Hand) {
  decreases max(0, chart.size - start)

  spec route = flights_after(chart, start)
  claim every i, flight in route {
    flight_from(chart, flight.from) == flight
      and flight.from == if i == 0 { start } else { route[i - 1].landing() }
  }

  claim flight_from(chart, route.last()?.landing() else start) is none

  if flight_from(chart, start) is some(flight) { routes_are_unbroken(chart, flight.landing()) }
}

// What's left of a route is the route from the hand that it has got to.
pub proof fn routes_go_on(chart: Chart, start: Hand, flown: [Flight]) {
  decreases flown.size

  claim if flown.is_prefix_of(flights_after(chart, start)) and flown.last() is some(last) {
    flights_after(chart, start) == flown + flights_after(chart, last.landing())
  }

  if flown.size > 1 { routes_go_on(chart, flown[0].landing(), flown[1..]) }
}

pub proof fn routes_go_forward(chart: Chart, start: Hand) {
  decreases max(0, chart.size - start)

  claim every flight in flights_after(chart, start) { beat_of(flight.landing()) > beat_of(start) }

  if flight_from(chart, start) is some(flight) { routes_go_forward(chart, flight.landing()) }
}

pub proof fn routes_are_short(chart: Chart, start: Hand) {
  decreases max(0, chart.size - start)

  claim flights_after(chart, start).size <= max(0, chart.size - start)

  if flight_from(chart, start) is some(flight) { routes_are_short(chart, flight.landing()) }
}

// No object appears from nowhere: each throw is on the route of a prop that entered the act.
pub proof fn every_throw_has_a_prop(act: Act, chart: Chart, flight: Flight) {
  require is_juggleable(act, chart) and flight_from(chart, flight.from) == flight
  decreases flight.from

  claim any start in 0..act.hands() {
    act.entering(start) is not none and flights_after(chart, start).has(flight)
  }

  if act.entering(flight.from) is not none { return }

  // Otherwise an earlier throw came down here, and this one carries its prop on.
  prove every from in 0..flight.from {
    if lands_in(chart, from, flight.from) {
      any start in 0..act.hands() {
        act.entering(start) is not none and flights_after(chart, start).has(flight)
      }
    }
  } by {
    if flight_from(chart, from) is some(earlier) {
      every_throw_has_a_prop(act, chart, earlier)
      prove every start in 0..act.hands() {
        if flights_after(chart, start).has(earlier) { flights_after(chart, start).has(flight) }
      } by {
        routes_take_the_next_throw(chart, start, earlier, flight)
      }
    }
  }
}

proof fn routes_take_the_next_throw(chart: Chart, start: Hand, earlier: Flight, next: Flight) {
  require flight_from(chart, earlier.landing()) == next
  decreases max(0, chart.size - start)

  claim if flights_after(chart, start).has(earlier) { flights_after(chart, start).has(next) }

  if flight_from(chart, start) is some(flight) {
    routes_take_the_next_throw(chart, flight.landing(), earlier, next)
  }
}
