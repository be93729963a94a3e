import ./act { Throw }
import ./chart { Chart }
import ./samples
import ./billing { Billing }
import ./reader
import ./wording

// A plain model that shares no rules with the solver: it tries every way of giving each throw a
// hand of its own, and then walks each prop's route to count what the clues count.
fn count_charts(made: Puzzle, edit cells: Chart, edit is_taken: List<Bool>, from: Int) -> Int {
  roles = made.act.roles
  if from == roles.size {
    return if obeys_clues(made, cells) { 1 } else { 0 }
  }

  if roles[from] is :rests | :keeps {
    return count_charts(made, edit cells, edit is_taken, from + 1)
  }

  var found = 0
  for to in (from / 2 + 1) * 2..min(roles.size, (from / 2 + made.act.highest + 1) * 2) {
    if is_taken[to] or roles[to] is not (:relays | :keeps) { continue }
    cells[from] = Throw { height: to / 2 - from / 2, is_pass: to % 2 != from % 2 }
    is_taken[to] = true
    found += count_charts(made, edit cells, edit is_taken, from + 1)
    is_taken[to] = false
  }

  found
}

fn obeys_clues(made: Puzzle, cells: Chart) -> Bool {
  made.clues.all(clue => {
    start =
      made.act.roles.find_where(role => role == :starts(clue.prop) or role == :receives(clue.prop))
    var hand = start else panic("a clue names a prop that isn't in the act"), times = 0
    while cells[hand] is some(throw) {
      to = (hand / 2 + throw.height) * 2 + (hand + if throw.is_pass { 1 } else { 0 }) % 2
      if counts(clue.kind, hand, to, is_last: cells[to] is none) { times += 1 }
      hand = to
    }

    times == clue.times
  })
}

fn counts(kind: Kind, from: Int, to: Int, is_last: Bool = false) -> Bool {
  beats = to / 2 - from / 2
  match kind {
    :whatever => true
    :crossing => from % 2 != to % 2
    :above(height) => beats > height
    :below(height) => beats < height
    :exactly(height) => beats == height
    :thrown_by(juggler) => from % 2 == Int(juggler)
    :landing_on(beat) => to / 2 == beat
    :landing_in(hand) => to == hand
    :ending_with(juggler) => is_last and to % 2 == Int(juggler)
    :ending_from(height) => is_last and beats == height
  }
}

fn charts_that_fit(made: Puzzle) -> Int {
  var cells = chart.blank(made.act), is_taken = List.filled(made.act.hands(), false)
  count_charts(made, edit cells, edit is_taken, 0)
}

test "trying every chart finds just one that fits" {
  set_time_limit(120s)
  for seed in 1..=12 {
    expect charts_that_fit(compose(:street, seed)) == 1
    expect charts_that_fit(compose(:fair, seed)) == 1
  }

  expect charts_that_fit(compose(:hall, 1)) == 1
}

fn expect_sentences_to_give_the_chart(made: Puzzle) {
  expect reader.charts_that_fit(made.act, made.clues.map(wording.sentence)) == [made.solution]
}

test "the sentences of each act on the programme are true of its chart, and of no other" {
  set_time_limit(120s)
  for bill in billing.programme() {
    expect_sentences_to_give_the_chart(compose(bill.venue, bill.number))
  }
}

test "the sentences of any act are true of its chart, and of no other" (bill: Billing) {
  set_time_limit(120s)
  expect_sentences_to_give_the_chart(compose(bill.venue, bill.number))
}

test "any seed gives a puzzle" (seed: u32) {
  set_time_limit(120s)
  expect not compose(:street, seed).clues.is_empty()
}

test "each venue's acts have its props, each of them once" {
  set_time_limit(120s)
  for venue in Venue.all {
    for seed in 1..=3 {
      entrances = compose(venue, seed).act.entrances()
      expect Set.of(entrances.map(entrance => entrance.prop)).size == venue.own + venue.tossed
      expect entrances.size == venue.own + venue.tossed
      expect entrances.count(entrance => entrance.is_tossed) == venue.tossed
    }
  }
}

test "no puzzle is made while any clue is missing" {
  made = compose(:fair, 1)
  for spare in made.clues {
    expect Puzzle.of(made.act, made.clues.filter(clue => clue != spare)) is none
  }
}

test "no puzzle is made from clues that contradict each other" {
  made = compose(:street, 1)
  denial = Clue { ..made.clues[0], times: made.clues[0].times + 1 }
  expect Puzzle.of(made.act, made.clues + [denial]) is none
}

// Saved charts and shared addresses rely on this.
test "a seed goes on giving the same puzzle" {
  expect compose(:fair, 1).solution == samples.written("1 2 . 2 1p 1p . .", "4 . 4p . 3p 2 . .")
  expect compose(:circus, 1).solution
    == samples.written("1p 2p . . 2p . . 2p 4 1 . . .", "4p 4 5 5 5p 3p 5p 5 2 2 . . .")
}

const pinned: Str = embed "pinned_acts.txt"

// All that a player is given, and the answer.
fn transcript(bill: Billing) -> Text {
  made = compose(bill.venue, bill.number)
  var lines: List<Text> = ["{bill.id()}, with throws up to {made.act.highest}"]
  for juggler in Juggler.all {
    cells = List.filled_by(made.act.hands() / 2, beat => cell_text(made, beat * 2 + Int(juggler)))
    lines.push("{juggler.title}: {cells.join(", ")}")
  }

  (lines + made.clues.map(wording.sentence)).join("\n")
}

fn cell_text(made: Puzzle, hand: Int) -> Text {
  throw = made.solution[hand].map(wording.notation) else ""
  match made.act.roles[hand] {
    :starts(prop) => "{prop.name} {throw}"
    :receives(prop) => "tossed {prop.name} {throw}"
    :relays => throw
    :keeps => "holds"
    :rests => "rests"
  }
}

test "the programme and each venue's last act keep their props, rests, charts and clues" {
  set_time_limit(120s)
  bills = billing.programme() + Venue.all.map(venue => Billing { venue, number: 9999 })
  transcripts = pinned.trim().split_text("\n\n").list()
  expect transcripts.size == bills.size
  for i, bill in bills { expect transcript(bill) == transcripts[i] }
}

test "every act on the programme has clues of a readable length" {
  set_time_limit(120s)
  for bill in billing.programme() {
    expect 2 <= compose(bill.venue, bill.number).clues.size <= 18
  }
}
