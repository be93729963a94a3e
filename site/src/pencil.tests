import ./samples { small_act, strike }

fn noted(notes: [Note]) -> Work {
  var work = Work { throws: chart.blank(small_act()) }
  for note in notes { work = work.toggled(small_act(), note) }
  work
}

test "repeating a note removes it, and leaves the others" {
  work = noted([strike(3, "1p"), :holds(3, :hat), strike(3, "2"), strike(3, "1p")])
  expect work.notes == [strike(3, "2"), :holds(3, :hat)]
  expect noted([:holds(8, :hat), :holds(8, :hat)]).notes == []
}

test "a second prop replaces the first, in that hand alone" {
  work = noted([:holds(3, :hat), :holds(4, :hat), strike(3, "2"), :holds(3, :ball)])
  expect work.notes == [strike(3, "2"), :holds(3, :ball), :holds(4, :hat)]
  expect work.pencilled_in(3) == :ball and work.pencilled_in(6) is none
}

test "a prop can't be pencilled into an entrance or a rest, or from outside the act" {
  expect noted([:holds(0, :club), :holds(5, :hat), :holds(2, :hat), :holds(3, :fish)]).notes == []
  expect noted([:holds(12, :hat)]).notes == []
}

test "only a throw that could be written can be struck" {
  expect noted([strike(2, "1"), strike(8, "1"), strike(0, "4"), strike(12, "1")]).notes == []
}

test "a throw hides its circle's strikes, and takes no more, until it's erased" {
  work = noted([strike(3, "1p"), strike(3, "2")]).with_cell(3, Throw { height: 2 })
  expect work.strikes_in(small_act(), 3) == []
  expect work.toggled(small_act(), strike(3, "3")) == work
  expect work.with_cell(3, none).strikes_in(small_act(), 3)
    == [Throw { height: 2 }, Throw { height: 1, is_pass: true }]
}

test "a hand's notes are cleared together" {
  work = noted([strike(3, "1p"), :holds(3, :hat), :holds(4, :hat)])
  expect work.without_notes_in(3).notes == [:holds(4, :hat)]
}

test "notes that couldn't have been taken don't belong to the act" {
  expect belong_to([strike(3, "1"), strike(3, "2"), :holds(3, :hat), :holds(4, :hat)], small_act())
  expect not belong_to([strike(3, "1"), strike(3, "1")], small_act())
  expect not belong_to([:holds(3, :hat), :holds(3, :ball)], small_act())
  expect not belong_to([:holds(0, :ball)], small_act())
}

test "the same notes make the same chart, in whatever order they were taken" {
  notes = [Note.holds(4, :hat), strike(3, "2p"), :holds(3, :ball), strike(3, "2"), strike(3, "1p")]
  expect noted(notes) == noted(notes.reversed())
}
