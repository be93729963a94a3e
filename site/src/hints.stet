// Hints come from the same deduction that made the puzzle, so each one has a reason.
import ./act { Act, Entrance, Flight, Hand }
import ./chart { Chart, completes, flight_from }
import ./deduction { Step, is_justified, next_step }
import ./pencil { Note, Work }
import ./puzzle { Puzzle }
import ./props { Prop }
import ./route_finder { routes_for }
import ./routes { visits }
import ./wording { place }

pub type Hint = mistake(Flight) | wrong_note(Note) | forced(Step)

// A wrong throw is pointed out first, since nothing sound can be deduced from it.
pub fn hint_for(puzzle: Puzzle, work: Work) -> Hint? {
  require work.throws.size == puzzle.solution.size

  claim if result is some(:mistake(flight)) {
    work.throws[flight.from] == flight.throw and puzzle.solution[flight.from] != flight.throw
  }

  // Next comes the earliest wrong note that shows.
  claim if result is some(:wrong_note(_) | :forced(_)) { completes(puzzle.solution, work.throws) }
  claim if result is some(:wrong_note(note)) {
    work.notes.has(note) and not work.hides(note) and is_wrong(puzzle, note)
  }

  claim every note in work.notes {
    if is_wrong(puzzle, note) and not work.hides(note) {
      result is not some(:forced(_))
        and if result is some(:wrong_note(named)) { named.hand() <= note.hand() }
    }
  }

  claim if result is some(:forced(step)) {
    work.throws[step.flight.from] is none and puzzle.solution[step.flight.from] == step.flight.throw
  }

  // The reason that a hint gives is true, and there's a hint until the chart is solved.
  claim if result is some(:forced(step)) {
    is_justified(puzzle.act, puzzle.clues, work.throws, step)
  }

  claim (result is none) == (work.throws == puzzle.solution)

  for from, cell in work.throws {
    if cell is some(throw) and puzzle.solution[from] != throw {
      return :mistake(Flight { from, throw })
    }
  }

  if puzzle.is_solved_by(work.throws) { return none }
  wrong_notes = work.notes.filter(note => not work.hides(note) and contradicts(puzzle, note))
  if wrong_notes.min_by(note => (note.hand(), note is :holds(_, _))) is some(note) {
    return :wrong_note(note)
  }

  :forced(try easiest_step(puzzle, work.throws))
}

// It isn't given the notes. When it needs routes, it takes the prop that has the fewest to try.
fn easiest_step(puzzle: Puzzle, throws: Chart) -> Step? {
  step = try next_step(puzzle.act, puzzle.clues, throws)
  if step.reason is not :only_route(_) { return step }

  leads = puzzle.act.entrances().filter_map(entrance => lead_from(puzzle, throws, entrance))
  leads.min_by(lead => lead.route_count)?.step
}

data Lead { step: Step, route_count: Size }

// The earliest throw from a blank circle that all of this prop's routes share.
fn lead_from(puzzle: Puzzle, throws: Chart, entrance: Entrance) -> Lead? {
  fitting = routes_for(puzzle, Work { throws }, entrance)
  any_one = try fitting.first()
  flight = try any_one.first_where(flight => {
    throws[flight.from] is none and fitting.all(route => route.has(flight))
  })

  Lead { step: Step { flight, reason: :only_route(entrance.hand) }, route_count: fitting.size }
}

// A wrong note is a strike of the true throw, or a prop in a hand that it never visits.
pub spec fn is_wrong(puzzle: Puzzle, note: Note) -> Bool {
  match note {
    :strike(flight) => flight_from(puzzle.solution, flight.from) == flight
    :holds(hand, prop) => every start in 0..puzzle.act.hands() {
      if puzzle.act.entering(start) == prop { not visits(puzzle.solution, start, hand) }
    }
  }
}

fn contradicts(puzzle: Puzzle, note: Note) -> Bool {
  claim result == is_wrong(puzzle, note)

  match note {
    :strike(flight) => flight_from(puzzle.solution, flight.from) == flight
    :holds(hand, prop) => not puzzle.act.entrances().any(entrance => {
      route = routes.follow(puzzle.solution, entrance.hand)
      entrance.prop == prop
        and (entrance.hand == hand or route.any(flight => flight.landing() == hand))
    })
  }
}

// The chart after a second press, which is the same whether the pencil is on or off.
pub fn Hint.carried_out(self, work: Work) -> Work {
  match self {
    :mistake(flight) => work.with_cell(flight.from, none)
    :wrong_note(note) => work.without(note)
    :forced(step) => work.with_cell(step.flight.from, step.flight.throw)
  }
}

// The cell to look at.
pub fn Hint.hand(self) -> Hand {
  match self {
    :mistake(flight) => flight.from
    :wrong_note(note) => note.hand()
    :forced(step) => if step.reason == :only_thrower {
      step.flight.landing()
    } else {
      step.flight.from
    }
  }
}

// The prop whose routes are the reason, if they are.
pub fn Hint.prop(self, act: Act) -> Prop? {
  if self is :forced(step) and step.reason is :only_route(entrance) {
    return act.entering(entrance)
  }

  none
}

// This says where to look and why, and leaves the number to the player.
pub fn Hint.nudge(self, act: Act) -> Text {
  match self {
    :mistake(flight) => "{wording.throw_name(flight)} isn’t part of this act."
    :wrong_note(:strike(flight)) => "{wording.throw_name(flight)} shouldn’t be struck out."
    :wrong_note(:holds(hand, prop)) => "The {prop.name} never visits {place(hand)}."
    :forced(step) => match step.reason {
      :only_landing => "{place(@hand())} has just one free hand within reach."
      :only_thrower => "Just one throw can still reach {place(@hand())}."
      :only_route(entrance) => {
        prop = wording.thing(act.entering(entrance))
        "Try each route for {prop}. All that fit have the same throw from {place(@hand())}."
      }
    }
  }
}
