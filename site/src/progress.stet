// What's kept in the browser between visits.
import json { Json }
import storage
import ./billing { Billing }
import ./chart { Chart }
import ./pencil { Note, Work }
import ./props { Prop }
import ./swaps { Swaps }

// Acts are named by their ids. Notes name the original props, so that a swap needn't touch them.
data Progress {
  charts: Map<Text, Chart> = Map(),
  notes: Map<Text, List<Note>> = Map(),
  lineups: Map<Text, List<Prop>> = Map(),
  solved: List<Text> = [],
  last_played: Text = "",
}

Progress is Json

live saved = storage.slot("progress", Progress {})

pub fn chart_of(bill: Billing) -> Chart? { @saved.value.charts.get(bill.id()) }

pub fn notes_of(bill: Billing) -> List<Note> { @saved.value.notes.get(bill.id()) else [] }

pub fn swaps_of(bill: Billing) -> Swaps? { Swaps.of(try @saved.value.lineups.get(bill.id())) }

pub fn was_solved(bill: Billing) -> Bool { @saved.value.solved.has(bill.id()) }

pub fn listed_solved() -> Int { billing.programme().count(bill => was_solved(bill)) }

pub fn was_begun(bill: Billing) -> Bool {
  not notes_of(bill).is_empty()
    or (chart_of(bill) is some(throws) and throws.any(cell => cell is not none))
}

pub fn last_played() -> Billing? { billing.parse(@saved.value.last_played) }

// An act stays solved even if it's started over.
pub fn save(bill: Billing, work: Work, is_solved: Bool) {
  id = bill.id()
  @saved.change(it => {
    it.charts[id] = copy work.throws
    it.notes[id] = copy work.notes
    it.last_played = copy id
    if is_solved and not it.solved.has(id) { it.solved.push(copy id) }
  })
}

pub fn save_swaps(bill: Billing, swaps: Swaps) {
  @saved.change(it => it.lineups[bill.id()] = copy swaps.lineup)
}
