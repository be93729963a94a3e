// How to play.
import icons { Icon }
import widgets/dialog
import widgets/shortcuts
import ./keys

// The smaller acts have room to show these beside the chart.
pub view Rules() {
  <ol>
    <li>
      <b>"Put a number in every circle. "</b>
      "It says how many beats pass before that object is thrown again. A 3 on beat 1 comes down on beat 4."
    </li>
    <li>
      <b>"A pass, like 3p, crosses over "</b>
      "to the other juggler. A plain throw stays in its row."
    </li>
    <li>
      <b>"Every dashed hand needs one catch. "</b>
      "Two things can’t land in one hand, and nothing may land on a rest. All that’s thrown ends up in a square of the finale."
    </li>
    <li><b>"Make the clues true. "</b>"Only one chart does, and you never have to guess."</li>
  </ol>
}

pub view Help(on.close) {
  <dialog.Dialog aria-label="How to play" on.close={on.close()}>
    <header>
      <h2>"How to play"</h2>
      <button class="ghost icon" aria-label="Close" on.click={on.close()}>
        <Icon name={icons.x}/>
      </button>
    </header>
    <Rules/>
    <h3>"Reading the clues"</h3>
    <p>
      "Clues count only the jugglers’ throws, and not the toss from the audience. How high a thing flew is its number, so a 2 and a 2p are both “a 2”. The last thing tossed in has the shortest way to go, and is often a good place to start."
    </p>
    <h3>"Writing a throw"</h3>
    <p>
      "Pick a circle and then a number, or drag from the circle to where the throw lands. With a keyboard, move with the arrows and type the number."
    </p>
    <h3>"Taking notes"</h3>
    <p>
      "Turn on Pencil, and the numbers and dragging strike a throw out of a blank circle instead of writing it. To strike a pass by keyboard, type its number and then P. You can also pick a circle or a finale square, and pencil in the prop that you think visits it, which shows as an outline on a slip of paper."
    </p>
    <p>
      "Repeat a note to remove it. With Pencil on, Erase clears the selected hand’s notes. Writing a throw hides its circle’s strikes until it’s erased. Notes never cause a collision, or stop a win."
    </p>
    <h3>"Routes and hints"</h3>
    <p>
      "A prop’s Routes button counts its ways to the finale that fit its clues, your throws and your notes, and lists the first 30. “1p 2” is a 1p and then a 2. Pick a route to sketch it on the chart, which writes nothing. If none fits, a throw or a note is wrong."
    </p>
    <p>
      "Hint points out a wrong throw or a wrong note first. Otherwise it says where to look, and opens a list of routes if you need one. Press it again to have it carried out."
    </p>
    <h3>"Swapping a prop"</h3>
    <p>
      "Would you rather see a cake juggled? Press Swap beside a tossed prop’s clues, and pick what that spectator throws instead. If another spectator has it, the two trade. By keyboard, Tab to Swap, press Enter, and pick with the arrows and Enter."
    </p>
    <p>
      "The puzzle stays the same, and you keep your throws and notes. Your choice is saved with this act, and a friend who opens its address sees the original props. Undo and Start over leave a swap alone, so use Swap again to go back."
    </p>
    <shortcuts.Sheet commands={keys.commands}/>
  </dialog.Dialog>
}
