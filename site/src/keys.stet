// The keyboard.
import widgets/shortcuts { Command }
import ./act { Height, Throw }
import ./game
import ./layout { Direction }
import ./prompter
import ./show
import ./sketch

pub type Action =
  | write(Height)
  | toggle_pass
  | toggle_pencil
  | pencil_next_prop
  | erase
  | move(Direction)
  | follow
  | undo
  | redo
  | hint
  | play

pub live commands: List<Command<Action>> = [
  Command { id: :toggle_pass, label: "Make it a pass, or not", keys: "p" },
  Command { id: :toggle_pencil, label: "Pencil on or off", keys: "n" },
  Command { id: :pencil_next_prop, label: "Pencil in the next prop", keys: "o" },
  Command { id: :erase, label: "Erase", keys: "backspace" },
  Command { id: :follow, label: "Follow the throw", keys: "f" },
  Command { id: :hint, label: "Hint", keys: "h" },
  Command { id: :play, label: "Rehearse, or watch the act", keys: "r" },
  Command { id: :undo, label: "Undo", keys: "mod+z" },
  Command { id: :redo, label: "Redo", keys: "mod+shift+z" },
]

// The help says these in a sentence, and doesn't list them.
live plain_keys: List<Command<Action>> = [
  Command { id: :write(1), label: "Throw a 1", keys: "1" },
  Command { id: :write(2), label: "Throw a 2", keys: "2" },
  Command { id: :write(3), label: "Throw a 3", keys: "3" },
  Command { id: :write(4), label: "Throw a 4", keys: "4" },
  Command { id: :write(5), label: "Throw a 5", keys: "5" },
  Command { id: :erase, label: "Erase", keys: "delete" },
  Command { id: :move(:left), label: "Move left", keys: "left" },
  Command { id: :move(:right), label: "Move right", keys: "right" },
  Command { id: :move(:up), label: "Move up", keys: "up" },
  Command { id: :move(:down), label: "Move down", keys: "down" },
]

var listener = shortcuts.Listener()

pub fn press(event: KeyEvent) {
  if event.key == "Escape" { sketch.cancel() }
  chosen = @listener.press(event, @commands + @plain_keys) else return

  // A key that's held down may walk on, but mustn't ask for hint after hint, or flick to and fro.
  if event.repeat and chosen is not (:move(_) | :follow | :undo | :redo) { return }
  match chosen {
    :write(height) => game.enter_selected(Throw { height })
    :toggle_pass => game.toggle_pass()
    :toggle_pencil => game.switch_pencil(not game.is_pencil_on, moves_focus: true)
    :pencil_next_prop => game.pencil_next_prop()
    :erase => game.erase()
    :move(direction) => game.move(direction)
    :follow => game.follow()
    :hint => prompter.ask(moves_focus: true)
    :play => show.toggle()
    :undo => game.undo_step()
    :redo => game.redo_step()
  }
}
