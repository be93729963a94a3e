// What's kept in the browser between visits.
import json { Json }
import storage
import ./billing { Billing }
import ./chart { Chart }

// Acts are named by their ids.
data Progress { charts: Map<Text, Chart> = Map(), solved: List<Text> = [], last_played: Text = "" }
Progress is Json

live saved = storage.slot("progress", Progress {})

pub fn chart_of(bill: Billing) -> Chart? { @saved.value.charts.get(bill.id()) }

pub fn was_solved(bill: Billing) -> Bool { @saved.value.solved.has(bill.id()) }

pub fn listed_solved() -> Int { billing.programme().count(bill => was_solved(bill)) }

pub fn was_begun(bill: Billing) -> Bool {
  chart_of(bill) is some(throws) and throws.any(cell => cell is not none)
}

pub fn last_played() -> Billing? { billing.parse(@saved.value.last_played) }

// An act stays solved even if it's started over.
pub fn save(bill: Billing, throws: Chart, is_solved: Bool) {
  id = bill.id()
  @saved.change(it => {
    it.charts[id] = copy throws
    it.last_played = copy id
    if is_solved and not it.solved.has(id) { it.solved.push(copy id) }
  })
}
