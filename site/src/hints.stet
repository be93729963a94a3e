// Hints come from the same deduction that made the puzzle, so each one has a reason.
import ./act { Act, Entrance, Flight, Hand, Throw }
import ./chart { Chart, completes, flight_from }
import ./deduction { Step, is_justified, next_step }
import ./pencil { Note, Work, is_wrong }
import ./puzzle { Puzzle }
import ./props { Prop }
import ./route_finder { routes_for }
import ./routes
import ./wording { place }

part proofs/hints

pub type Hint = mistake(Flight) | wrong_note(Note) | forced(Step)

// A wrong throw is pointed out first, since nothing sound can be deduced from it.
pub fn hint_for(puzzle: Puzzle, work: Work) -> Hint? {
  require work.throws.size == puzzle.solution.size

  claim if result is some(:mistake(flight)) {
    work.throws[flight.from] == flight.throw and puzzle.solution[flight.from] != flight.throw
  }

  // Next comes the earliest wrong note that shows.
  claim if result is some(:wrong_note(_) | :forced(_)) { completes(puzzle.solution, work.throws) }
  claim if result is some(:wrong_note(note)) {
    work.notes.has(note) and not work.hides(note) and is_wrong(puzzle, note)
  }

  claim every note in work.notes {
    if is_wrong(puzzle, note) and not work.hides(note) {
      result is not some(:forced(_))
        and if result is some(:wrong_note(named)) { named.hand() <= note.hand() }
    }
  }

  claim if result is some(:forced(step)) {
    work.throws[step.flight.from] is none and puzzle.solution[step.flight.from] == step.flight.throw
  }

  claim if result is some(:mistake(flight)) { flight.from < work.throws.size }
  claim if result is some(:forced(step)) { step.flight.from < work.throws.size }

  // The reason that a hint gives is true, and there's a hint until the chart is solved.
  claim if result is some(:forced(step)) {
    is_justified(puzzle.act, puzzle.clues, work.throws, step)
  }

  claim (result is none) == (work.throws == puzzle.solution)

  for from, cell in work.throws {
    if cell is some(throw) and puzzle.solution[from] != throw {
      return :mistake(Flight { from, throw })
    }
  }

  if puzzle.is_solved_by(work.throws) { return none }
  wrong_notes = work.notes.filter(note => not work.hides(note) and contradicts(puzzle, note))
  if wrong_notes.min_by(note => note.rank()) is some(note) { return :wrong_note(note) }

  :forced(try easiest_step(puzzle, work.throws))
}

// It isn't given the notes. When it needs routes, it takes the prop that has the fewest to try.
fn easiest_step(puzzle: Puzzle, throws: Chart) -> Step? {
  proved require completes(puzzle.solution, throws)

  claim (result is none) == (throws == puzzle.solution)
  claim if result is some(step) { is_sound(puzzle, throws, step) }

  // No prop whose routes force a throw has fewer, and none that's listed earlier has as few.
  claim if result is some(step) and step.reason is :only_route(hand) {
    any own in puzzle.act.entrances() {
      own.hand == hand and every other in puzzle.act.entrances() {
        if forces_a_throw(puzzle, throws, other) {
          (routes_for(puzzle, Work { throws }, own).size, own.hand)
            <= (routes_for(puzzle, Work { throws }, other).size, other.hand)
        }
      }
    }
  }

  step = try next_step(puzzle.act, puzzle.clues, throws)
  if step.reason is not :only_route(_) { return step }

  entrances = puzzle.act.entrances()
  var best: Lead? = none
  for at, entrance in entrances {
    invariant if best is some(lead) {
      is_sound(puzzle, throws, lead.step)
        and lead.step.reason == :only_route(lead.entrance.hand)
        and lead.route_count == routes_for(puzzle, Work { throws }, lead.entrance).size
        and entrances[..at].has(lead.entrance)
    }

    invariant every other in entrances[..at] {
      if forces_a_throw(puzzle, throws, other) {
        best is some(lead)
          and (lead.route_count, lead.entrance.hand)
            <= (routes_for(puzzle, Work { throws }, other).size, other.hand)
      }
    }

    lead = lead_from(puzzle, throws, entrance) else continue
    if best is some(rival) and rival.route_count <= lead.route_count { continue }
    best = lead
  }

  prove any entrance in entrances {
    step.reason == :only_route(entrance.hand) and forces_a_throw(puzzle, throws, entrance)
  }

  best?.step
}

// Whether the step fills a blank with the solution's throw, for a true reason.
spec fn is_sound(puzzle: Puzzle, throws: Chart, step: Step) -> Bool {
  throws.get(step.flight.from) is some(none)
    and flight_from(puzzle.solution, step.flight.from) == step.flight
    and is_justified(puzzle.act, puzzle.clues, throws, step)
}

spec fn forces_a_throw(puzzle: Puzzle, throws: Chart, entrance: Entrance) -> Bool {
  any flight: Flight {
    throws.get(flight.from) is some(none) and is_justified(puzzle.act, puzzle.clues, throws, Step {
      flight,
      reason: :only_route(entrance.hand),
    })
  }
}

data Lead { entrance: Entrance, step: Step, route_count: Size }

// The earliest throw from a blank circle that all of this prop's routes share.
fn lead_from(puzzle: Puzzle, throws: Chart, entrance: Entrance) -> Lead? {
  proved require completes(puzzle.solution, throws)
  proved require puzzle.act.entering(entrance.hand) == entrance.prop

  claim (result is not none) == forces_a_throw(puzzle, throws, entrance)
  claim if result is some(lead) {
    is_sound(puzzle, throws, lead.step)
      and lead.entrance == entrance
      and lead.step.reason == :only_route(entrance.hand)
      and lead.route_count == routes_for(puzzle, Work { throws }, entrance).size
  }

  proof route_finder.the_true_route_fits(puzzle, Work { throws }, entrance)
  proof route_finder.fitting_routes_are_open(puzzle, throws, entrance)
  proof routes.routes_are_unbroken(puzzle.solution, entrance.hand)
  fitting = routes_for(puzzle, Work { throws }, entrance)
  spec true_route = routes.follow(puzzle.solution, entrance.hand)
  prove fitting.has(true_route)
  prove every flight in true_route { flight_from(puzzle.solution, flight.from) == flight }
  prove every flight: Flight {
    is_justified(puzzle.act, puzzle.clues, throws, Step {
      flight,
      reason: :only_route(entrance.hand),
    }) == every route in fitting { route.has(flight) }
  }

  any_one = try fitting.first()
  flight = try any_one.first_where(flight => {
    throws[flight.from] is none and fitting.all(route => route.has(flight))
  })

  Lead {
    entrance,
    step: Step { flight, reason: :only_route(entrance.hand) },
    route_count: fitting.size,
  }
}

fn contradicts(puzzle: Puzzle, note: Note) -> Bool {
  claim result == is_wrong(puzzle, note)

  match note {
    :strike(flight) => flight_from(puzzle.solution, flight.from) == flight
    :holds(hand, prop) => not puzzle.act.entrances().any(entrance => {
      route = routes.follow(puzzle.solution, entrance.hand)
      entrance.prop == prop
        and (entrance.hand == hand or route.any(flight => flight.landing() == hand))
    })
  }
}

// The chart after a second press, which is the same whether the pencil is on or off.
pub fn Hint.carried_out(self, work: Work) -> Work {
  match self {
    :mistake(flight) => work.with_cell(flight.from, none)
    :wrong_note(note) => work.without(note)
    :forced(step) => work.with_cell(step.flight.from, step.flight.throw)
  }
}

// Following the hints solves the act, since each one leaves less to do, until there's none.
pub proof fn each_hint_gets_closer(puzzle: Puzzle, work: Work) {
  require work.throws.size == puzzle.solution.size

  claim if hint_for(puzzle, work) is some(hint) {
    after = hint.carried_out(work)
    after.throws.size == work.throws.size
      and 0 <= left_to_do(puzzle, after) < left_to_do(puzzle, work)
  }

  hint = hint_for(puzzle, work) else return
  match hint {
    :mistake(flight) => one_cell_counts_alone(puzzle.solution, work.throws, flight.from, none)
    :wrong_note(_) => {}
    :forced(step) =>
      one_cell_counts_alone(puzzle.solution, work.throws, step.flight.from, step.flight.throw)
  }
}

// Only a wrong note names a prop. A step knows its prop by the hand where it enters.
pub fn Hint.renamed(self, rename: fn(Note) -> Note) -> Hint {
  if self is :wrong_note(note) { :wrong_note(rename(note)) } else { self }
}

// The cell to look at.
pub fn Hint.hand(self) -> Hand {
  match self {
    :mistake(flight) => flight.from
    :wrong_note(note) => note.hand()
    :forced(step) => if step.reason == :only_thrower {
      step.flight.landing()
    } else {
      step.flight.from
    }
  }
}

// The prop whose routes are the reason, if they are.
pub fn Hint.prop(self, act: Act) -> Prop? {
  if self is :forced(step) and step.reason is :only_route(entrance) {
    return act.entering(entrance)
  }

  none
}

// This says where to look and why, and leaves the number to the player.
pub fn Hint.nudge(self, act: Act) -> Text {
  match self {
    :mistake(flight) => "{wording.throw_name(flight)} isn’t part of this act."
    :wrong_note(:strike(flight)) => "{wording.throw_name(flight)} shouldn’t be struck out."
    :wrong_note(:holds(hand, prop)) => "The {prop.name} never visits {place(hand)}."
    :forced(step) => match step.reason {
      :only_landing => "{place(@hand())} has just one free hand within reach."
      :only_thrower => "Just one throw can still reach {place(@hand())}."
      :only_route(entrance) => {
        prop = wording.thing(act.entering(entrance))
        "Try each route for {prop}. All that fit have the same throw from {place(@hand())}."
      }
    }
  }
}
