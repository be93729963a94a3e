// Turns a routine into a puzzle, by adding clues until only one chart can be deduced.
import random { Rng }
import ./act { Act, Flight, beat_of, juggler_of }
import ./clues { Clue, Kind }
import ./deduction { deduce, next_step }
import ./props { Juggler, Prop }
import ./puzzle { Puzzle }
import ./routine { Routine }
import ./venues { Venue }
import ./chart
import ./routes

const drafts = 4

// Picks the neatest of a few drafts. The same seed always gives the same puzzle.
pub fn compose(venue: Venue, seed: Int) -> Puzzle {
  var rng = random.stream(seed, Int(venue))
  var best = draft(venue, edit rng)
  for _ in 1..drafts {
    other = draft(venue, edit rng)
    if clutter(other) < clutter(best) { best = other }
  }

  best
}

// Few clues are good, so long as they mention what the audience threw.
fn clutter(made: Puzzle) -> Int {
  unmentioned = made.act.entrances().count(
    entrance => entrance.is_tossed and not made.clues.any(clue => clue.prop == entrance.prop)
  )
  made.clues.size + 3 * unmentioned
}

fn draft(venue: Venue, edit rng: Rng) -> Puzzle {
  made = routine.improvise(venue, edit rng)
  given = without_spares(made, enough_clues(made, edit rng))
  Puzzle.of(made.act, given.sorted_by(clue => -charm(clue)))
    else panic("the clues were chosen so that the chart can be deduced")
}

// Adds a clue wherever deduction is stuck. One that gets it going again is best, and failing
// that, any clue about a prop that's still in doubt. Between them, a prop's clues give away every
// catch and count its throws, so they can't run out first.
fn enough_clues(made: Routine, edit rng: Rng) -> List<Clue> {
  var unused = in_drawn_order(true_clues(made), edit rng)
  var given = List<Clue>(), partial = chart.blank(made.act)
  loop {
    partial = deduce(made.act, given, partial)
    if partial == made.chart { return given }

    in_doubt = props_in_doubt(made, partial)
    unused.retain(clue => in_doubt.has(clue.prop))
    helpful = unused[..min(unused.size, clues_to_try)].find_where(
      clue => next_step(made.act, copy given + [clue], partial) is not none
    )
    given.push(unused.remove(helpful else 0))
  }
}

// Trying more would favor the blunt clues, which give a throw away by themselves.
const clues_to_try = 4

fn props_in_doubt(made: Routine, partial: chart.Chart) -> List<Prop> {
  made.act.entrances()
    .filter(
      entrance => routes.follow(partial, entrance.hand) != routes.follow(made.chart, entrance.hand)
    )
    .map(entrance => entrance.prop)
}

// Drops each clue that the rest can do without, the dullest first.
fn without_spares(made: Routine, given: [Clue]) -> List<Clue> {
  var kept: List<Clue> = given
  for spare in given.sorted_by(charm) {
    rest = kept.filter(clue => clue != spare)
    if deduce(made.act, rest, chart.blank(made.act)) == made.chart { kept = rest }
  }

  kept
}

// Everything that might be said about the routine's props.
fn true_clues(made: Routine) -> List<Clue> {
  made.act.entrances().flat_map(entrance => {
    flights = routes.follow(made.chart, entrance.hand)
    kinds_worth_counting(made.act, flights)
      .map(kind => Clue { prop: entrance.prop, kind, times: clues.tally(made.act, kind, flights) })
  })
}

fn kinds_worth_counting(act: Act, flights: [Flight]) -> List<Kind> {
  heights = flights.map(flight => flight.throw.height)
  last = flights.last() else return []
  var kinds: List<Kind> = [:whatever, :crossing, :ending_with(juggler_of(last.landing()))]
  if heights.max() is some(highest) and highest < act.highest { kinds.push(:above(highest)) }
  if heights.min() is some(lowest) and lowest > 1 { kinds.push(:below(lowest)) }
  if flights.size > 1 {
    kinds.push(:ending_from(last.throw.height))
    for juggler in Juggler.all { kinds.push(:thrown_by(juggler)) }
    for height in 1..=act.highest { kinds.push(:exactly(height)) }
  }

  for flight in flights {
    kinds.push(:landing_on(beat_of(flight.landing())))
    kinds.push(:landing_in(flight.landing()))
  }

  kinds
}

// How much we'd like a clue to be used. Those that describe a whole route are the most fun.
fn charm(clue: Clue) -> Int {
  match clue.kind {
    :crossing => 30
    :above(_) => 24
    :whatever | :below(_) => 14
    :ending_with(_) => 10
    :exactly(_) | :thrown_by(_) | :ending_from(_) => 4
    :landing_on(_) => 2
    :landing_in(_) => 1
  }
}

// Shuffles the clues, so that each one's chance of coming next is in proportion to its charm.
fn in_drawn_order(all: [Clue], edit rng: Rng) -> List<Clue> {
  var tickets = all.flat_map(clue => List.filled(charm(clue), clue))
  rng.shuffle(edit tickets)
  var drawn = List<Clue>()
  for clue in tickets {
    if not drawn.has(clue) { drawn.push(clue) }
  }

  drawn
}
