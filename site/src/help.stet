// How to play.
import icons { Icon }
import widgets/dialog
import widgets/shortcuts
import ./keys

// The smaller acts have room to show these beside the chart.
pub view Rules() {
  <ol>
    <li>
      <b>"Put a number in every circle. "</b>
      "It says how many beats pass before that object is thrown again. A 3 on beat 1 comes down on beat 4."
    </li>
    <li>
      <b>"A pass, like 3p, crosses over "</b>
      "to the other juggler. A plain throw stays in its row."
    </li>
    <li>
      <b>"Every dashed hand needs one catch. "</b>
      "Two things can’t land in one hand, and nothing may land on a rest. All that’s thrown ends up in a square of the finale."
    </li>
    <li><b>"Make the clues true. "</b>"Only one chart does, and you never have to guess."</li>
  </ol>
}

pub view Help(on.close) {
  <dialog.Dialog aria-label="How to play" on.close={on.close()}>
    <header>
      <h2>"How to play"</h2>
      <button class="ghost icon" aria-label="Close" on.click={on.close()}>
        <Icon name={icons.x}/>
      </button>
    </header>
    <Rules/>
    <h3>"Reading the clues"</h3>
    <p>
      "Clues count only the jugglers’ throws, and not the toss from the audience. How high a thing flew is its number, so a 2 and a 2p are both “a 2”. The last thing tossed in has the shortest way to go, and is often a good place to start."
    </p>
    <h3>"Writing a throw"</h3>
    <p>
      "Pick a circle and then a number, or drag from the circle to where the throw lands. With a keyboard, move with the arrows and type the number."
    </p>
    <shortcuts.Sheet commands={keys.commands}/>
  </dialog.Dialog>
}
