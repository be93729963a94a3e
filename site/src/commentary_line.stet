// The line under the chart, with the Hint button at its end.
import ./commentary
import ./game
import ./hint_button { HintButton }
import ./prompter

pub view CommentaryLine() {
  live remark = commentary.what_to_say(
    game.puzzle, game.throws, game.selected, prompter.hint, game.is_pencil_on,
  )

  <div class="commentary {@remark.tone.name}-remark">
    <p class="remark" role="status">{@remark.text}</p>
    if not game.is_solved { <HintButton/> }
  </div>
}
