part of composer

// Why the composer never runs out of clues. Any blank is on the route of some prop. That prop's
// count of throws and its catches leave it one route, so the blank is forced once they're given.

// Whether some throw is still blank on the route of the prop that enters in this hand.
spec fn is_in_doubt(made: Routine, partial: Chart, entrance: Hand) -> Bool {
  any flight in flights_after(made.chart, entrance) { partial.get(flight.from) is some(none) }
}

// Whether this is the true count of that prop's throws, or of one of its catches.
spec fn gives_away(made: Routine, entrance: Hand, clue: Clue) -> Bool {
  route = flights_after(made.chart, entrance)
  made.act.entering(entrance) == clue.prop
    and not route.is_empty()
    and is_true_from(made.act, made.chart, entrance, clue)
    and (clue.kind == :whatever
      or any flight in route { clue.kind == :landing_in(flight.landing()) })
}

spec fn can_tell_the_rest(made: Routine, partial: Chart, given: [Clue], unused: [Clue]) -> Bool {
  every entrance in 0..made.act.hands() {
    every clue: Clue {
      if is_in_doubt(made, partial, entrance) and gives_away(made, entrance, clue) {
        given.has(clue) or unused.has(clue)
      }
    }
  }
}

proof fn a_clue_is_left(made: Routine, partial: Chart, given: [Clue], unused: [Clue]) {
  require completes(made.chart, partial) and partial != made.chart
  require can_tell_the_rest(made, partial, given, unused)
  require not has_a_step(made.act, given, partial)

  claim not unused.is_empty()

  prove every entrance in 0..made.act.hands() {
    if unused.is_empty() and made.act.entering(entrance) is not none {
      not is_in_doubt(made, partial, entrance)
    }
  } by {
    if flights_after(made.chart, entrance)
          .first_where(flight => partial.get(flight.from) is some(none))
        is some(blank) {
      a_route_is_given_away(made, partial, given, entrance, blank)
    }
  }

  prove every from in 0..partial.size {
    if unused.is_empty() { partial[from] == made.chart[from] }
  } by {
    if chart.flight_from(made.chart, from) is some(flight) {
      routes.every_throw_has_a_prop(made.act, made.chart, flight)
    }
  }
}

proof fn a_route_is_given_away(
  made: Routine,
  partial: Chart,
  given: [Clue],
  entrance: Hand,
  blank: Flight,
) {
  require made.act.entering(entrance) is not none and flights_after(made.chart, entrance).has(blank)
  require every clue: Clue {
    if gives_away(made, entrance, clue) { given.has(clue) }
  }

  claim deduction.is_justified(made.act, given, partial, deduction.Step {
    flight: blank,
    reason: :only_route(entrance),
  })

  prove every route: List<Flight> {
    if deduction.is_open_route(made.act, given, partial, entrance, route) {
      route == flights_after(made.chart, entrance)
    }
  } by {
    one_route_fits(made, partial, given, entrance, route)
  }
}

proof fn one_route_fits(
  made: Routine,
  partial: Chart,
  given: [Clue],
  entrance: Hand,
  route: [Flight],
) {
  require made.act.entering(entrance) is not none
  require every clue: Clue {
    if gives_away(made, entrance, clue) { given.has(clue) }
  }

  require deduction.is_open_route(made.act, given, partial, entrance, route)

  claim route == flights_after(made.chart, entrance)

  prop = made.act.entering(entrance) else return
  real = flights_after(made.chart, entrance)
  routes.routes_are_short(made.chart, entrance)
  prove gives_away(made, entrance, Clue { prop, kind: :whatever, times: real.size })
  prove route.size == real.size
  prove every flight in real {
    any other in route { other.landing() == flight.landing() }
  } by {
    kind = Kind.landing_in(flight.landing())
    times = real.count(other => kind.includes(made.act, other))
    prove times > 0
    prove gives_away(made, entrance, Clue { prop, kind, times })
    prove route.count(other => kind.includes(made.act, other)) > 0
  }

  same_catches(made.act, made.chart, entrance, entrance, route)
}

// A route that makes all of another's catches is no shorter, and is the same if it's no longer.
proof fn same_catches(act: Act, full: Chart, start: Hand, hand: Hand, route: [Flight]) {
  require options.is_route(act, hand, route)
  require every flight in flights_after(full, start) {
    any other in route { other.landing() == flight.landing() }
  }

  decreases route.size

  claim route.size >= flights_after(full, start).size
  claim if route.size == flights_after(full, start).size and start == hand {
    route == flights_after(full, start)
  }

  real = chart.flight_from(full, start) else return
  first = route.first() else return
  routes.routes_go_forward(full, real.landing())
  catches_come_later(act, first.landing(), route[1..])
  if first.landing() == real.landing() {
    same_catches(act, full, real.landing(), first.landing(), route[1..])
  } else {
    same_catches(act, full, start, first.landing(), route[1..])
  }
}

proof fn catches_come_later(act: Act, hand: Hand, route: [Flight]) {
  require options.is_route(act, hand, route)
  decreases route.size

  claim every flight in route { beat_of(flight.landing()) > beat_of(hand) }

  if route.first() is some(first) { catches_come_later(act, first.landing(), route[1..]) }
}

proof fn fewer_clues_are_still_needed(made: Routine, more: [Clue], fewer: [Clue]) {
  require every clue in fewer { more.has(clue) }

  claim every clue in fewer {
    if is_needed(made.act, more, made.chart, clue) { is_needed(made.act, fewer, made.chart, clue) }
  } by {
    deduction.more_clues_spoil_nothing(
      made.act,
      fewer.filter(other => other != clue),
      more.filter(other => other != clue),
      made.chart,
      made.chart,
    )
  }
}
