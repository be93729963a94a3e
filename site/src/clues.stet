// Clues about named objects.
//
// Every clue has one shape: it counts an object's throws of some kind. "The teapot never flew
// higher than three" says that 0 of its throws were above 3. So the solver has one rule for them
// all.
import ./act { Act, Flight, Hand, Height, beat_of, juggler_of }
import ./chart { Chart, belongs_to }
import ./props { Juggler, Prop }
import ./routes { flights_after, follow }

pub type Kind =
  | whatever
  | crossing
  | above(Height)
  | below(Height)
  | exactly(Height)
  | thrown_by(Juggler)
  | landing_on(beat: Int)
  | landing_in(Hand)
  | ending_with(Juggler)
  | ending_from(Height)

pub fn Kind.includes(self, act: Act, flight: Flight) -> Bool {
  landing = flight.landing()
  match self {
    :whatever => true
    :crossing => flight.throw.is_pass
    :above(height) => flight.throw.height > height
    :below(height) => flight.throw.height < height
    :exactly(height) => flight.throw.height == height
    :thrown_by(juggler) => juggler_of(flight.from) == juggler
    :landing_on(beat) => beat_of(landing) == beat
    :landing_in(hand) => landing == hand
    :ending_with(juggler) => act.is_finale(landing) and juggler_of(landing) == juggler
    :ending_from(height) => act.is_finale(landing) and flight.throw.height == height
  }
}

// Whether it speaks of where the prop arrived, rather than of how it was thrown.
pub fn Kind.is_about_a_catch(self) -> Bool {
  match self {
    :landing_on(_) | :landing_in(_) | :ending_with(_) | :ending_from(_) => true
    :whatever | :crossing | :above(_) | :below(_) | :exactly(_) | :thrown_by(_) => false
  }
}

pub data Clue { prop: Prop, kind: Kind, times: Int }

// Whether the clue is true of an object that's followed from this hand.
pub spec fn is_true_from(act: Act, chart: Chart, hand: Hand, clue: Clue) -> Bool {
  flights_after(chart, hand).count(flight => clue.kind.includes(act, flight)) == clue.times
}

// A clue about a prop that isn't in the act is false, whatever it says.
pub spec fn fits_clues(act: Act, chart: Chart, clues: [Clue]) -> Bool {
  every clue in clues {
    act.has(clue.prop) and every hand in 0..act.hands() {
      if act.entering(hand) == clue.prop { is_true_from(act, chart, hand, clue) }
    }
  }
}

pub fn tally(act: Act, kind: Kind, flights: [Flight]) -> Int {
  flights.count(flight => kind.includes(act, flight))
}

pub fn are_all_true(act: Act, chart: Chart, clues: [Clue]) -> Bool {
  claim result == fits_clues(act, chart, clues)

  for clue in clues {
    if not act.has(clue.prop) { return false }
    for hand in 0..act.hands() {
      if act.entering(hand) != clue.prop { continue }
      if tally(act, clue.kind, follow(chart, hand)) != clue.times { return false }
    }
  }

  true
}

pub type Standing = open | kept | broken

// How a clue stands on a chart that may be half filled, given its prop's throws so far. It's
// broken once its count is too high or its beat has passed, and otherwise waits for the finale.
pub fn Clue.standing(self, act: Act, flights: [Flight]) -> Standing {
  // A tick or a cross is right on every chart where the prop begins with these throws.
  claim every full: Chart {
    every start: Hand {
      if belongs_to(full, act)
          and flights.is_prefix_of(flights_after(full, start))
          and result != :open {
        (result == :kept) == is_true_from(act, full, start, self)
      }
    }
  }

  // Once the prop is home, it's one or the other.
  claim if flights.last() is some(last) and act.roles.get(last.landing()) == :keeps {
    result != :open
  }

  prove every full: Chart {
    every start: Hand {
      if flights.is_prefix_of(flights_after(full, start)) and flights.last() is some(last) {
        flights_after(full, start) == flights + flights_after(full, last.landing())
      }
    }
  } by {
    routes.routes_go_on(full, start, flights)
  }

  prove every full: Chart {
    every start: Hand {
      every flight in flights_after(full, start) { beat_of(flight.landing()) > beat_of(start) }
    }
  } by {
    routes.routes_go_forward(full, start)
  }

  count = tally(act, @kind, flights)
  last = flights.last() else return :open
  if count > @times { return :broken }
  if act.roles.get(last.landing()) == :keeps {
    return if count == @times { :kept } else { :broken }
  }

  is_too_late = match @kind {
    :landing_on(beat) => beat_of(last.landing()) >= beat
    :landing_in(hand) => beat_of(last.landing()) >= beat_of(hand)
    else => false
  }

  if count < @times and is_too_late { :broken } else { :open }
}
