// What becomes of each prop on a chart that may be half filled, or wrong.
import ./act { Act, Entrance, Flight, Hand }
import ./chart { Chart, completes, fate, is_juggleable }
import ./props { Prop }
import ./routes { flights_after, visits }

part proofs/journeys

pub type Ending =
  | bows   // It's held in the finale.
  | waits  // It has come to a cell that's still blank.
  | collides
  | falls

// A prop's throws, up to and including the first that goes wrong.
pub data Journey { entrance: Entrance, flights: List<Flight>, ending: Ending }

// Whether the journey says just what the chart does with its prop.
pub spec fn is_faithful(act: Act, throws: Chart, journey: Journey) -> Bool {
  (start, flights) = (journey.entrance.hand, journey.flights)
  if chart.is_fed(throws, start) { return flights.is_empty() and journey.ending == :collides }

  route = flights_after(throws, start)
  is_all_caught = every flight in flights { fate(act, throws, flight) == :caught }
  flights.is_prefix_of(route)
    and (every i in 0..flights.size - 1 { fate(act, throws, flights[i]) == :caught })
    and match journey.ending {
      :bows => flights == route and is_all_caught and act.roles.get(journey.last_hand()) == :keeps
      :waits => flights == route and is_all_caught and act.must_throw(journey.last_hand())
      :collides => flights.last() is some(last) and fate(act, throws, last) == :collides
      :falls => flights.last() is some(last) and fate(act, throws, last) == :falls
    }
}

// Whether there's a faithful journey for each prop of the act, and no other.
pub spec fn are_faithful(act: Act, throws: Chart, journeys: [Journey]) -> Bool {
  (every journey in journeys {
    act.entering(journey.entrance.hand) == journey.entrance.prop
      and is_faithful(act, throws, journey)
  })
    and every hand in 0..act.hands() {
      if act.entering(hand) is not none {
        any journey in journeys { journey.entrance.hand == hand }
      }
    }
}

pub fn all(act: Act, throws: Chart) -> List<Journey> {
  claim are_faithful(act, throws, result)
  claim result.map(journey => journey.entrance) == act.entrances()

  act.entrances().map(entrance => trace_from(act, throws, entrance))
}

fn trace_from(act: Act, throws: Chart, entrance: Entrance) -> Journey {
  claim result.entrance == entrance
  claim if act.entering(entrance.hand) is not none { is_faithful(act, throws, result) }

  var journey = Journey { entrance, flights: [], ending: :collides }
  if chart.is_fed(throws, entrance.hand) { return journey }

  for flight in routes.follow(throws, entrance.hand) {
    journey.flights.push(flight)
    match fate(act, throws, flight) {
      :caught => continue
      :collides => return Journey { ..journey, ending: :collides }
      :falls => return Journey { ..journey, ending: :falls }
    }
  }

  Journey { ..journey, ending: if act.must_throw(journey.last_hand()) { :waits } else { :bows } }
}

pub fn Journey.last_hand(self) -> Hand {
  if @flights.last() is some(flight) { flight.landing() } else { @entrance.hand }
}

pub fn Journey.is_dropped(self) -> Bool { @ending is :collides | :falls }

// Whether the prop is known to be safely in this hand.
fn Journey.reaches(self, hand: Hand) -> Bool {
  hand == @entrance.hand
    or @flights.any(flight => flight.from == hand)
    or (hand == @last_hand() and @ending is :bows | :waits)
}

pub fn prop_in(journeys: [Journey], hand: Hand) -> Prop? {
  journeys.first_where(journey => journey.reaches(hand))?.entrance.prop
}

// A prop is marked only in a hand that its written throws take it to.
pub proof fn marks_are_true(act: Act, throws: Chart, journeys: [Journey], hand: Hand) {
  require are_faithful(act, throws, journeys)

  claim if prop_in(journeys, hand) is some(prop) {
    any start in 0..act.hands() { act.entering(start) == prop and visits(throws, start, hand) }
  }

  if journeys.first_where(journey => journey.reaches(hand)) is some(journey) {
    reaches_only_its_route(act, throws, journey, hand)
  }
}

// While the chart can still be finished, nothing is dropped, and each prop is marked wherever it
// goes.
pub proof fn nothing_is_dropped(act: Act, full: Chart, throws: Chart, journey: Journey) {
  require is_juggleable(act, full) and completes(full, throws)
  require act.entering(journey.entrance.hand) is not none and is_faithful(act, throws, journey)

  claim journey.flights == flights_after(throws, journey.entrance.hand)
  claim journey.ending is :bows | :waits
  claim if throws == full { journey.ending == :bows }

  routes.routes_are_unbroken(throws, journey.entrance.hand)
}

pub proof fn no_mark_is_missing(
  act: Act,
  full: Chart,
  throws: Chart,
  journeys: [Journey],
  start: Hand,
  hand: Hand,
) {
  require is_juggleable(act, full)
    and completes(full, throws)
    and are_faithful(act, throws, journeys)
  require act.entering(start) is not none and visits(throws, start, hand)

  claim prop_in(journeys, hand) == act.entering(start)

  if journeys.first_where(journey => journey.entrance.hand == start) is some(own) {
    reaches_all_its_route(act, full, throws, own, hand)
  }

  // No other prop can have got there first.
  if journeys.first_where(journey => journey.reaches(hand)) is some(first)
      and first.entrance.hand != start {
    reaches_only_its_route(act, throws, first, hand)
    routes.routes_only_grow(full, throws, start)
    routes.routes_only_grow(full, throws, first.entrance.hand)
    routes.props_never_meet(act, full, start, first.entrance.hand, hand)
  }
}
