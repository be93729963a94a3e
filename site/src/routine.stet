// Makes up a routine: who starts with what, what the crowd tosses in, and every throw.
import random { Rng }
import ./act { Act, Flight, Role, Throw, hand_at, is_well_formed }
import ./chart { Chart, flight_from, is_juggleable, lands_in }
import ./props { Juggler }
import ./venues { Venue }

pub type Routine { pub readonly act: Act, pub readonly chart: Chart }
  claim is_well_formed(@act) and is_juggleable(@act, @chart)

// Most tries are good, so this soon ends.
pub fn improvise(venue: Venue, edit rng: Rng) -> Routine {
  loop {
    routine = try_throws(cast(venue, edit rng), edit rng) else continue
    if is_lively(routine) { return routine }
  }
}

// An act in which props enter, and every other hand rests for now.
fn cast(venue: Venue, edit rng: Rng) -> Act {
  claim is_well_formed(result) and every role in result.roles { role is not (:relays | :keeps) }

  var roles = List.filled(venue.hands(), Role.rests)
  first_hands = [0, 1, rng.between(2, 3)]
  for i, prop in rng.sample(props.jugglers_props, venue.own) {
    roles[first_hands[i]] = :starts(prop)
  }

  // Nothing is tossed in on the first two beats or the last, and only one thing on any beat.
  beats = rng.sample(List.filled_by(venue.beats - 3, i => i + 2), venue.tossed)
  for i, prop in rng.sample(props.spectators_props, venue.tossed) {
    roles[hand_at(Juggler.all[rng.below(2)], beats[i])] = :receives(prop)
  }

  Act { beats: venue.beats, highest: venue.highest, roles }
}

// Throws each object to a hand that's still resting, and wakes that hand. Gives none if some
// object has nowhere to go.
fn try_throws(take bare: Act, edit rng: Rng) -> Routine? {
  proved require is_well_formed(bare)
    and every role in bare.roles { role is not (:relays | :keeps) }

  var act = bare, throws = chart.blank(act)
  for from in 0..act.hands() {
    invariant is_well_formed(act)
      and throws.size == act.hands()
      and act.hands() == (old bare).hands()
    invariant every hand, cell in throws {
      (cell is not none) == (hand < from and act.must_throw(hand))
    }

    invariant every hand in 0..throws.size {
      if flight_from(throws, hand) is some(flight) {
        act.has_room_for(flight)
          and act.must_catch(flight.landing())
          and every other in 0..throws.size {
            other == hand or not lands_in(throws, other, flight.landing())
          }
      }
    }

    // A hand is woken only by a throw to it, so none waits in vain.
    invariant every hand in 0..throws.size {
      if act.must_catch(hand) {
        any thrower in 0..throws.size { lands_in(throws, thrower, hand) }
      }
    }

    if not act.must_throw(from) { continue }
    flight = try rng.choice(flights_to_resting_hands(act, from))
    throws[from] = flight.throw
    act.roles[flight.landing()] = if act.is_finale(flight.landing()) { :keeps } else { :relays }
  }

  Routine { act, chart: throws }
}

fn flights_to_resting_hands(act: Act, from: Size) -> List<Flight> {
  claim every flight in result {
    flight.from == from
      and flight.throw.height <= act.highest
      and act.roles.get(flight.landing()) == :rests
  }

  act.throws()
    .map(throw => Flight { from, throw })
    .filter(flight => act.roles.get(flight.landing()) == :rests)
}

// A good routine has few rests, and a fair share of both passes and plain throws.
fn is_lively(routine: Routine) -> Bool {
  throws = routine.chart.filter_map(cell => cell)
  rests = routine.act.beats * 2 - throws.size
  passes = throws.count(throw => throw.is_pass)
  rests <= 1 + routine.act.beats / 3 and throws.size <= passes * 4 and passes * 2 <= throws.size
}
