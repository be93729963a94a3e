// The line under the chart, with the Hint button at its end.
import ./commentary
import ./cursor
import ./game
import ./hint_button { HintButton }
import ./prompter
import ./worksheet

pub view CommentaryLine() {
  live remark = commentary.what_to_say(
    game.puzzle, worksheet.throws, cursor.selected, prompter.hint, cursor.is_pencil_on,
  )

  <div class="commentary {@remark.tone.name}-remark">
    <p class="remark" role="status">{@remark.text}</p>
    if not worksheet.is_solved { <HintButton/> }
  </div>
}
