// The throws that have been written on a chart, and what becomes of them.
import ./act { Act, Flight, Hand, Throw }

// There's a cell for each hand of the act.
pub type Chart = List<Throw?>

pub fn blank(act: Act) -> Chart { List.filled(act.hands(), none) }

pub fn flight_from(chart: Chart, from: Hand) -> Flight? {
  some(some(throw)) = chart.get(from) else return none
  Flight { from, throw }
}

// Every throw that has been written, in order of time.
pub fn written_flights(chart: Chart) -> List<Flight> {
  claim every flight: Flight {
    result.has(flight) == (flight_from(chart, flight.from) == flight)
  }

  List.filled_by(chart.size, hand => flight_from(chart, hand)).filter_map(flight => flight)
}

// Whether these throws could have been written on this act's chart.
pub fn belongs_to(chart: Chart, act: Act) -> Bool {
  claim result
    == (chart.size == act.hands() and every from, cell in chart {
      if cell is some(throw) { act.must_throw(from) and throw.height <= act.highest }
    })

  chart.size == act.hands() and written_flights(chart).all(flight => act.has_room_for(flight))
}

pub fn lands_in(chart: Chart, from: Hand, hand: Hand) -> Bool {
  flight_from(chart, from) is some(flight) and flight.landing() == hand
}

// The rules of juggling. Clues aside, these are all that a finished chart has to obey.
pub spec fn is_juggleable(act: Act, chart: Chart) -> Bool {
  chart.size == act.hands()
    // A hand that has something throws it, and no other hand does.
    and (every from in 0..chart.size { (chart[from] is not none) == act.must_throw(from) })
    // Each throw comes down in a hand that's waiting for it.
    and (every from in 0..chart.size {
      if flight_from(chart, from) is some(flight) {
        act.has_room_for(flight) and act.must_catch(flight.landing())
      }
    })
    // No two come down in the same hand.
    and (every from in 0..chart.size {
      if flight_from(chart, from) is some(flight) {
        every other in 0..chart.size {
          other == from or not lands_in(chart, other, flight.landing())
        }
      }
    })
    // No hand waits in vain.
    and (every hand in 0..chart.size {
      if act.must_catch(hand) {
        any from in 0..chart.size { lands_in(chart, from, hand) }
      }
    })
}

// Whether `full` has every throw that's written in `partial`.
pub spec fn completes(full: Chart, partial: Chart) -> Bool {
  full.size == partial.size and every hand, cell in partial { cell is none or full[hand] == cell }
}

pub type Fate = caught | collides | falls

// What happens where a throw comes down. The page marks each throw by this.
pub fn fate(act: Act, chart: Chart, flight: Flight) -> Fate {
  spec hand = flight.landing()
  spec has_rival = any other in 0..chart.size {
    other != flight.from and lands_in(chart, other, hand)
  }

  claim (result == :collides)
    == (hand < act.hands() and (has_rival or act.entering(hand) is not none))
  claim (result == :caught) == (act.must_catch(hand) and not has_rival)

  landing = flight.landing()
  if landing >= act.hands() { return :falls }
  if act.entering(landing) is not none { return :collides }
  for other in 0..chart.size {
    if other != flight.from and lands_in(chart, other, landing) { return :collides }
  }

  if act.must_catch(landing) { :caught } else { :falls }
}

// Whether any throw comes down in this hand.
pub fn is_fed(chart: Chart, hand: Hand) -> Bool {
  claim result == any from in 0..chart.size { lands_in(chart, from, hand) }

  for from in 0..chart.size {
    if lands_in(chart, from, hand) { return true }
  }

  false
}

// Whether a collision happens in this hand.
pub fn is_crowded(act: Act, chart: Chart, hand: Hand) -> Bool {
  claim result
    == (hand < act.hands() and any one in 0..chart.size {
      lands_in(chart, one, hand)
        and (act.entering(hand) is not none
          or any other in 0..chart.size { other != one and lands_in(chart, other, hand) })
    })

  written_flights(chart)
    .any(flight => flight.landing() == hand and fate(act, chart, flight) == :collides)
}

// Whether the chart is full, and nothing in it goes wrong.
pub fn is_flawless(act: Act, chart: Chart) -> Bool {
  claim result == is_juggleable(act, chart)

  if chart.size != act.hands() { return false }
  for hand in 0..chart.size {
    if (chart[hand] is not none) != act.must_throw(hand) { return false }
    if act.must_catch(hand) and not is_fed(chart, hand) { return false }
    flight = flight_from(chart, hand) else continue
    if not act.has_room_for(flight) or fate(act, chart, flight) != :caught { return false }
  }

  true
}

// Whenever two throws come down in one hand, both are marked.
pub proof fn a_collision_marks_both(act: Act, chart: Chart, one: Hand, other: Hand, hand: Hand) {
  require one != other and hand < act.hands()
  require lands_in(chart, one, hand) and lands_in(chart, other, hand)

  claim flight_from(chart, one) is some(flight) and fate(act, chart, flight) == :collides
  claim flight_from(chart, other) is some(flight) and fate(act, chart, flight) == :collides
}
