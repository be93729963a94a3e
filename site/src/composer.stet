// Turns a routine into a puzzle, by adding clues until only one chart can be deduced.
import random { Rng }
import ./act { Act, Entrance, Flight, Hand, beat_of, juggler_of }
import ./clues { Clue, Kind, fits_clues, is_true_from }
import ./deduction { deduce, has_a_step, is_deducible, leads_to, next_step }
import ./options
import ./props { Juggler, Prop }
import ./puzzle { Puzzle }
import ./routine { Routine }
import ./venues { Venue }
import ./chart { Chart, completes }
import ./routes { flights_after }

part proofs/composer

const drafts = 4

// Whether the chart could no longer be deduced without this clue.
pub spec fn is_needed(act: Act, given: [Clue], full: Chart, clue: Clue) -> Bool {
  not is_deducible(act, given.filter(other => other != clue), full)
}

pub spec fn has_no_spares(act: Act, given: [Clue], full: Chart) -> Bool {
  every clue in given { is_needed(act, given, full, clue) }
}

// Picks the neatest of a few drafts. The same seed always gives the same puzzle.
pub fn compose(venue: Venue, seed: Int) -> Puzzle {
  // The recursion is in `find_route`, which goes only as deep as the act has beats.
  claim never panics except ["deep recursion"]
  claim has_no_spares(result.act, result.clues, result.solution)

  var rng = random.stream(seed, Int(venue))
  var best = draft(venue, edit rng)
  for _ in 1..drafts {
    other = draft(venue, edit rng)
    if clutter(other) < clutter(best) { best = other }
  }

  best
}

// Few clues are good, so long as they mention what the audience threw.
fn clutter(made: Puzzle) -> Int {
  unmentioned = made.act.entrances().count(
    entrance => entrance.is_tossed and not made.clues.any(clue => clue.prop == entrance.prop)
  )
  made.clues.size + 3 * unmentioned
}

fn draft(venue: Venue, edit rng: Rng) -> Puzzle {
  claim has_no_spares(result.act, result.clues, result.solution)

  made = routine.improvise(venue, edit rng)
  needed = without_spares(made, enough_clues(made, edit rng))
  spec unsorted = needed
  given = needed.sorted_by(clue => -charm(clue))
  proof deduction.more_clues_spoil_nothing(made.act, unsorted, given, made.chart, made.chart)
  proof fewer_clues_are_still_needed(made, unsorted, given)
  Puzzle.of(made.act, given) else panic("the clues were chosen so that the chart can be deduced")
}

spec fn are_enough(made: Routine, given: [Clue]) -> Bool {
  fits_clues(made.act, made.chart, given) and is_deducible(made.act, given, made.chart)
}

// Adds a clue wherever deduction is stuck. One that gets it going again is best, and failing
// that, any clue about a prop that's still in doubt. Between them, a prop's clues give away every
// catch and count its throws, so they can't run out first.
fn enough_clues(made: Routine, edit rng: Rng) -> List<Clue> {
  claim are_enough(made, result)
  claim terminates

  var unused = in_drawn_order(true_clues(made), edit rng)
  var given = List<Clue>(), partial = chart.blank(made.act)
  loop {
    decreases unused.size
    invariant fits_clues(made.act, made.chart, given) and fits_clues(made.act, made.chart, unused)
    invariant completes(made.chart, partial) and leads_to(made.act, given, made.chart, partial)
    invariant can_tell_the_rest(made, partial, given, unused)

    spec earlier = partial
    partial = deduce(made.act, given, partial)
    prove completes(made.chart, partial) and completes(partial, earlier)
    prove can_tell_the_rest(made, partial, given, unused)
    if partial == made.chart { return given }

    in_doubt = props_in_doubt(made, partial)
    spec before = unused
    unused.retain(clue => in_doubt.has(clue.prop))
    prove every clue in before {
      if in_doubt.has(clue.prop) { unused.has(clue) }
    }

    prove can_tell_the_rest(made, partial, given, unused)
    proof a_clue_is_left(made, partial, given, unused)
    helpful = unused[..min(unused.size, clues_to_try)].find_where(
      clue => next_step(made.act, copy given + [clue], partial) is not none
    )
    spec fewer = given
    spec left = unused
    given.push(unused.remove(helpful else 0))
    prove every clue in left { given.has(clue) or unused.has(clue) }
    prove every clue in fewer { given.has(clue) }
    proof deduction.more_clues_spoil_nothing(made.act, fewer, given, made.chart, partial)
  }
}

// Trying more would favor the blunt clues, which give a throw away by themselves.
const clues_to_try = 4

fn props_in_doubt(made: Routine, partial: Chart) -> List<Prop> {
  claim every hand in 0..made.act.hands() {
    if made.act.entering(hand) is some(prop) and is_in_doubt(made, partial, hand) {
      result.has(prop)
    }
  }

  prove every hand in 0..made.act.hands() {
    if is_in_doubt(made, partial, hand) {
      flights_after(partial, hand) != flights_after(made.chart, hand)
    }
  } by {
    routes.routes_are_unbroken(partial, hand)
  }

  made.act.entrances()
    .filter(
      entrance => routes.follow(partial, entrance.hand) != routes.follow(made.chart, entrance.hand)
    )
    .map(entrance => entrance.prop)
}

// Drops each clue that the rest can do without, the dullest first.
fn without_spares(made: Routine, given: [Clue]) -> List<Clue> {
  proved require are_enough(made, given)

  claim are_enough(made, result) and has_no_spares(made.act, result, made.chart)

  var kept: List<Clue> = given
  spares = given.sorted_by(charm)
  for at, spare in spares {
    invariant every clue in kept {
      spares[at..].has(clue) or is_needed(made.act, kept, made.chart, clue)
    }

    // A clue goes only if the rest still give the chart.
    invariant are_enough(made, kept)

    rest = kept.filter(clue => clue != spare)
    proof fewer_clues_are_still_needed(made, kept, rest)
    if deduce(made.act, rest, chart.blank(made.act)) == made.chart { kept = rest }
  }

  kept
}

// Everything that might be said about the routine's props.
fn true_clues(made: Routine) -> List<Clue> {
  claim fits_clues(made.act, made.chart, result)
  claim every hand in 0..made.act.hands() {
    every clue: Clue {
      if gives_away(made, hand, clue) { result.has(clue) }
    }
  }

  var all = List<Clue>()
  entrances = made.act.entrances()
  for at, entrance in entrances {
    invariant every earlier in entrances[..at] {
      every clue: Clue {
        if gives_away(made, earlier.hand, clue) { all.has(clue) }
      }
    }

    all.append(true_clues_about(made, entrance))
  }

  all
}

fn true_clues_about(made: Routine, entrance: Entrance) -> List<Clue> {
  proved require made.act.entering(entrance.hand) == entrance.prop

  claim fits_clues(made.act, made.chart, result)
  claim every clue: Clue {
    if gives_away(made, entrance.hand, clue) { result.has(clue) }
  }

  flights = routes.follow(made.chart, entrance.hand)
  kinds_worth_counting(made.act, flights)
    .map(kind => Clue { prop: entrance.prop, kind, times: clues.tally(made.act, kind, flights) })
}

fn kinds_worth_counting(act: Act, flights: [Flight]) -> List<Kind> {
  claim flights.is_empty() or result.has(:whatever)
  claim every flight in flights { result.has(:landing_in(flight.landing())) }

  heights = flights.map(flight => flight.throw.height)
  last = flights.last() else return []
  var kinds: List<Kind> = [:whatever, :crossing, :ending_with(juggler_of(last.landing()))]
  if heights.max() is some(highest) and highest < act.highest { kinds.push(:above(highest)) }
  if heights.min() is some(lowest) and lowest > 1 { kinds.push(:below(lowest)) }
  if flights.size > 1 {
    kinds.push(:ending_from(last.throw.height))
    for juggler in Juggler.all { kinds.push(:thrown_by(juggler)) }
    for height in 1..=act.highest { kinds.push(:exactly(height)) }
  }

  for flight in flights {
    kinds.push(:landing_on(beat_of(flight.landing())))
    kinds.push(:landing_in(flight.landing()))
  }

  kinds
}

// How much we'd like a clue to be used. Those that describe a whole route are the most fun.
fn charm(clue: Clue) -> Int {
  match clue.kind {
    :crossing => 30
    :above(_) => 24
    :whatever | :below(_) => 14
    :ending_with(_) => 10
    :exactly(_) | :thrown_by(_) | :ending_from(_) => 4
    :landing_on(_) => 2
    :landing_in(_) => 1
  }
}

// Shuffles the clues, so that each one's chance of coming next is in proportion to its charm.
fn in_drawn_order(all: [Clue], edit rng: Rng) -> List<Clue> {
  claim every clue: Clue { result.has(clue) == all.has(clue) }

  var tickets = all.flat_map(clue => List.filled(charm(clue), clue))
  prove every clue in all { tickets.has(clue) }

  rng.shuffle(edit tickets)
  var drawn = List<Clue>()
  for at, clue in tickets {
    invariant every other: Clue { drawn.has(other) == tickets[..at].has(other) }

    if not drawn.has(clue) { drawn.push(clue) }
  }

  drawn
}
