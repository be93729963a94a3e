// Asking for a hint, and bringing it into view. How that's done depends on what was pressed.
import icons { Icon }
import ./cursor
import ./game
import ./prompter
import ./steady

pub type Press =
  | shortcut       // H scrolls as far as it needs to, and takes the focus to the hinted hand.
  | key_on_button  // Enter or Space scrolls the same way, but leaves the focus for a second press.
  | pointer        // A click or a tap scrolls only as far as leaves the button where it is.

pub fn ask(press: Press) {
  match press {
    :shortcut => ask_and_scroll_freely(moves_focus: true)
    :key_on_button => ask_and_scroll_freely(moves_focus: false)
    :pointer => ask_and_hold_button_still()
  }
}

fn ask_and_scroll_freely(moves_focus: Bool) {
  sight = prompter.give_or_carry_out() else return
  if sight.has_list { Window.scroll_into_view("route-count") }
  cursor.go_to(sight.hand, moves_focus: moves_focus)
}

// The next click or tap may come at the same spot, so the button has to stay there, even if that
// leaves some of the hint out of view.
action ask_and_hold_button_still() {
  overlap if running

  await steady.keep_in_place("hint", () => {
    sight = prompter.give_or_carry_out() else return
    cursor.select(sight.hand)
    await next_draw()
    steady.scroll_sideways_to("cell-{sight.hand}", within: "chart")
    if sight.has_list {
      steady.scroll_page_to("route-count")

      // In a narrow window, a long remark can make the chart cover more than the list allows for.
      steady.scroll_page_to_uncover("routes", cover: "desk")
    }
  })
}

task restore_page_height {
  restart on game.bill

  steady.remove_added_height()
}

// Enter and Space make a click with a count of 0.
pub view HintButton() {
  <div class="hint-slot">
    <button
      id="hint"
      class="small"
      on.click={ask(if event.click_count == 0 { :key_on_button } else { :pointer })}
    >
      <Icon name={icons.lightbulb}/>
      match prompter.hint {
        none => "Hint"
        some(:mistake(_) | :wrong_note(_)) => "Erase it"
        some(:forced(_)) => "Show me"
      }
    </button>
  </div>
}
