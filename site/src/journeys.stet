// What becomes of each prop on a chart that may be half filled, or wrong.
import ./act { Act, Entrance, Flight, Hand }
import ./chart { Chart, fate }
import ./props { Prop }
import ./routes

pub type Ending =
  | bows   // It's held in the finale.
  | waits  // It has come to a cell that's still blank.
  | collides
  | falls

// A prop's throws, up to and including the first that goes wrong.
pub data Journey { entrance: Entrance, flights: List<Flight>, ending: Ending }

pub fn all(act: Act, throws: Chart) -> List<Journey> {
  act.entrances().map(entrance => trace_from(act, throws, entrance))
}

fn trace_from(act: Act, throws: Chart, entrance: Entrance) -> Journey {
  var journey = Journey { entrance, flights: [], ending: :collides }
  if chart.is_fed(throws, entrance.hand) { return journey }

  for flight in routes.follow(throws, entrance.hand) {
    journey.flights.push(flight)
    match fate(act, throws, flight) {
      :caught => continue
      :collides => return Journey { ..journey, ending: :collides }
      :falls => return Journey { ..journey, ending: :falls }
    }
  }

  Journey { ..journey, ending: if act.must_throw(journey.last_hand()) { :waits } else { :bows } }
}

pub fn Journey.last_hand(self) -> Hand {
  if @flights.last() is some(flight) { flight.landing() } else { @entrance.hand }
}

// Whether the prop is known to be safely in this hand.
fn Journey.reaches(self, hand: Hand) -> Bool {
  hand == @entrance.hand
    or @flights.any(flight => flight.from == hand)
    or (hand == @last_hand() and @ending is :bows | :waits)
}

pub fn prop_in(journeys: [Journey], hand: Hand) -> Prop? {
  journeys.first_where(journey => journey.reaches(hand))?.entrance.prop
}
