// The steps that this tab can undo and redo. Taking, undoing or redoing one saves the chart that it
// leads to. Every Work here has the original props.
import extra/undo { History }
import ./billing { Billing }
import ./game
import ./pencil { Work }
import ./progress
import ./worksheet

const most_steps_per_act = 1000

// This tab's steps on one act, and the chart that they led to.
data Trail { steps: History<Work>, end: Work }

var trails = Map<Billing, Trail>()

// Once another tab has changed the chart, Undo would wipe out its work.
live steps = if @trails.get(game.bill) is some(trail) and trail.end == worksheet.with_originals {
  trail.steps
} else {
  History<Work>.new(max_steps: most_steps_per_act)
}

pub live can_undo = @steps.can_undo()
pub live can_redo = @steps.can_redo()

pub fn step_to(with_originals: Work) {
  var trail = trail_so_far()
  trail.steps.record(replace(edit trail.end, with_originals))
  save(trail)
}

// These two return false if there's no such step.
pub fn step_back() -> Bool {
  var trail = trail_so_far()
  if not trail.steps.undo(edit trail.end) { return false }
  save(trail)
  true
}

pub fn step_forward() -> Bool {
  var trail = trail_so_far()
  if not trail.steps.redo(edit trail.end) { return false }
  save(trail)
  true
}

fn trail_so_far() -> Trail { Trail { steps: @steps, end: worksheet.with_originals } }

fn save(take trail: Trail) {
  progress.save(game.bill, trail.end, game.puzzle.is_solved_by(trail.end.throws))
  @trails[game.bill] = trail
}
