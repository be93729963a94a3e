part of hints

// The most hints that could be needed, if every note had to be removed.
spec fn left_to_do(puzzle: Puzzle, work: Work) -> Int {
  work.notes.size + hints_for_cells(puzzle.solution, work.throws)
}

spec fn hints_for_cells(solution: [Throw?], throws: [Throw?]) -> Int {
  claim result >= 0

  if solution.is_empty() or throws.is_empty() { return 0 }
  hints_for_cell(solution[0], throws[0]) + hints_for_cells(solution[1..], throws[1..])
}

// A blank has to be written, and a wrong throw has to be erased first.
spec fn hints_for_cell(right: Throw?, cell: Throw?) -> Int {
  if cell == right { 0 } else if cell is none { 1 } else { 2 }
}

proof fn one_cell_counts_alone(solution: [Throw?], throws: [Throw?], hand: Hand, cell: Throw?) {
  require hand < throws.size and throws.size == solution.size
  decreases hand

  claim hints_for_cells(solution, throws.with_item_at(hand, cell))
      - hints_for_cells(solution, throws)
    == hints_for_cell(solution[hand], cell) - hints_for_cell(solution[hand], throws[hand])

  if hand > 0 {
    one_cell_counts_alone(solution[1..], throws[1..], hand - 1, cell)
  }
}
