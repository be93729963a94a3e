// The notes that a player pencils in beside the throws. No rule of the act reads them.
import json { Json }
import ./act { Act, Flight, Hand, Throw }
import ./chart { Chart, flight_from }
import ./props { Prop }
import ./puzzle { Puzzle }
import ./routes { visits }
import ./swaps { Swaps }

pub type Note =
  | strike(Flight)                 // This throw isn't the one.
  | holds(hand: Size, prop: Prop)  // This prop visits this hand.

pub Note is Json

pub fn Note.hand(self) -> Size {
  match self {
    :strike(flight) => flight.from
    :holds(hand, _) => hand
  }
}

// Notes are kept in this order, so that two charts that look the same are equal. It goes by time,
// with a hand's strikes before its prop.
pub fn Note.rank(self) -> (Size, Bool, Int, Bool) {
  match self {
    :strike(flight) => (flight.from, false, flight.throw.height, flight.throw.is_pass)
    :holds(hand, _) => (hand, true, 0, false)
  }
}

pub fn Note.has_a_place_in(self, act: Act) -> Bool {
  match self {
    :strike(flight) => act.has_room_for(flight)
    :holds(hand, prop) => act.must_catch(hand) and act.has(prop)
  }
}

pub fn Note.with_stand_in(self, swaps: Swaps) -> Note {
  if self is :holds(hand, prop) { :holds(hand, swaps.stand_in(prop)) } else { self }
}

pub fn Note.with_original(self, swaps: Swaps) -> Note {
  if self is :holds(hand, prop) { :holds(hand, swaps.original(prop)) } else { self }
}

// A hand has room for each strike once, and for one prop.
fn Note.takes_the_place_of(self, other: Note) -> Bool {
  self == other or (self is :holds(_, _) and other is :holds(_, _) and @hand() == other.hand())
}

// Whether these notes could have been taken on this act's chart.
pub fn belong_to(notes: [Note], act: Act) -> Bool {
  claim result == are_in_place(notes, act)

  for at, note in notes {
    if not note.has_a_place_in(act) { return false }
    if notes[..at].any(earlier => note.takes_the_place_of(earlier)) { return false }
  }

  true
}

pub spec fn are_in_place(notes: [Note], act: Act) -> Bool {
  every at, note in notes {
    note.has_a_place_in(act)
      and every earlier in 0..at { not note.takes_the_place_of(notes[earlier]) }
  }
}

// All that the player has put on one chart.
pub data Work { throws: Chart, notes: List<Note> = [] }

// A strike is hidden, and ignored, while its circle has a throw.
pub fn Work.hides(self, note: Note) -> Bool {
  note is :strike(flight) and flight_from(@throws, flight.from) is not none
}

pub fn Work.is_struck(self, flight: Flight) -> Bool {
  @notes.has(:strike(flight)) and not @hides(:strike(flight))
}

// A circle's strikes, with the plain throws before the passes, as on the pad.
pub fn Work.strikes_in(self, act: Act, from: Size) -> List<Throw> {
  act.throws().filter(throw => @is_struck(Flight { from, throw })).sorted_by(throw => throw.is_pass)
}

pub fn Work.pencilled_in(self, hand: Hand) -> Prop? {
  for note in @notes {
    if note is :holds(holder, prop) and holder == hand { return prop }
  }

  none
}

pub fn Work.can_take(self, act: Act, note: Note) -> Bool {
  note.has_a_place_in(act) and not @hides(note)
}

// Takes the note, or removes it if it's there already.
pub fn Work.toggled(self, act: Act, note: Note) -> Work {
  claim result.throws == @throws
  claim result.notes.has(note) == (@notes.has(note) != @can_take(act, note))

  // No other note comes or goes, apart from the prop that a second one replaces.
  claim every other: Note {
    if not note.takes_the_place_of(other) { result.notes.has(other) == @notes.has(other) }
  }

  // So what's saved is never turned down when it's read back.
  claim if are_in_place(@notes, act) { are_in_place(result.notes, act) }

  if not @can_take(act, note) { return self }
  var notes = @notes.filter(other => not note.takes_the_place_of(other))
  if not @notes.has(note) {
    notes.insert(notes.count(other => other.rank() < note.rank()), note)
  }

  Work { ..self, notes }
}

pub fn Work.without(self, note: Note) -> Work {
  claim result.throws == @throws
  claim every other: Note {
    result.notes.has(other) == (@notes.has(other) and other != note)
  }

  claim every act: Act {
    if are_in_place(@notes, act) { are_in_place(result.notes, act) }
  }

  claim if @notes.has(note) { result.notes.size < @notes.size }

  Work { ..self, notes: @notes.filter(other => other != note) }
}

pub fn Work.without_notes_in(self, hand: Hand) -> Work {
  claim result.throws == @throws
  claim every note: Note {
    result.notes.has(note) == (@notes.has(note) and note.hand() != hand)
  }

  claim every act: Act {
    if are_in_place(@notes, act) { are_in_place(result.notes, act) }
  }

  Work { ..self, notes: @notes.filter(note => note.hand() != hand) }
}

pub fn Work.with_cell(self, hand: Hand, cell: Throw?) -> Work {
  require hand < @throws.size

  claim result.throws == @throws.with_item_at(hand, cell) and result.notes == @notes

  var changed = self
  changed.throws[hand] = cell
  changed
}

pub fn Work.with_stand_ins(self, swaps: Swaps) -> Work {
  claim result.throws == @throws and result.notes.size == @notes.size
  claim every at, note in @notes {
    match note {
      :strike(_) => result.notes[at] == note
      :holds(hand, prop) => result.notes[at] == :holds(hand, swaps.stand_in(prop))
    }
  }

  Work { ..self, notes: @notes.map(note => note.with_stand_in(swaps)) }
}

pub fn Work.with_originals(self, swaps: Swaps) -> Work {
  claim result.with_stand_ins(swaps) == self

  Work { ..self, notes: @notes.map(note => note.with_original(swaps)) }
}

// Notes are taken with the stand-ins and saved with the originals. None is lost or turned down on
// the way there or back.
pub proof fn swaps_lose_no_note(work: Work, act: Act, swaps: Swaps) {
  claim work.with_stand_ins(swaps).with_originals(swaps) == work
  claim are_in_place(work.with_stand_ins(swaps).notes, act.with_stand_ins(swaps))
    == are_in_place(work.notes, act)

  prove every prop: Prop { swaps.original(swaps.stand_in(prop)) == prop }
  prove every prop: Prop {
    act.with_stand_ins(swaps).has(swaps.stand_in(prop)) == act.has(prop)
  }
}

// A wrong note is a strike of the true throw, or a prop in a hand that it never visits.
pub spec fn is_wrong(puzzle: Puzzle, note: Note) -> Bool {
  match note {
    :strike(flight) => flight_from(puzzle.solution, flight.from) == flight
    :holds(hand, prop) => every start in 0..puzzle.act.hands() {
      if puzzle.act.entering(start) == prop { not visits(puzzle.solution, start, hand) }
    }
  }
}
