// The Hint button.
import icons { Icon }
import ./prompter

// Enter and Space make a click with a count of 0.
pub view HintButton() {
  <div class="hint-slot">
    <button
      id="hint"
      class="small"
      on.click={if event.click_count == 0 { prompter.ask() } else { prompter.ask_in_place("hint") }}
    >
      <Icon name={icons.lightbulb}/>
      match prompter.hint {
        none => "Hint"
        some(:mistake(_) | :wrong_note(_)) => "Erase it"
        some(:forced(_)) => "Show me"
      }
    </button>
  </div>
}
