// The puzzle that's being played, and the player's chart.
import ./chart { Chart }
import ./composer
import ./journeys

pub live puzzle = composer.compose(:hall, 1)
pub live act = @puzzle.act
pub live throws: Chart = @puzzle.solution
pub live all_journeys = journeys.all(@act, @throws)
